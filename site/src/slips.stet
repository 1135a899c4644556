// Puts a climb's mistakes into words. Ledges are numbered in the order that she should tap them.
import ./alignment { Step }
import ./cliff
import ./climb { Climb }
import ./route { long_leap }

// One sentence for each mistake.
pub fn describe(climb: Climb) -> List<Text> {
  var sentences = List<Text>(), done = 0
  for step in climb.steps() {
    if sentence_for(step, done + 1, hazard_before(climb, done)) is some(sentence) {
      sentences.push(sentence)
    }

    done += step.asked().size
  }

  sentences
}

fn sentence_for(step: Step, number: Int, hazard: Str) -> Text? {
  match step {
    :kept(_) => none
    :skipped(_) => "You skipped ledge {number}{hazard}."
    :swapped(_, _) => "You swapped ledges {number} and {number + 1}{hazard}."
    :mistook(_, _) => "You took another ledge for {number}{hazard}."
    :added(_) if number == 1 => "You added a ledge before 1."
    :added(_) => "You added a ledge after {number - 1}{hazard}."
  }
}

// What was hard, if anything, about the hop to the wanted ledge at this place.
fn hazard_before(climb: Climb, at: Int) -> Str {
  wanted = climb.wanted()
  if not (0 < at < wanted.size) { return "" }

  hop = cliff.line_between(wanted[at - 1], wanted[at])
  if climb.route.hops().any(other => hop.crosses(other)) { return ", at a crossing" }
  if hop.length() >= long_leap { ", on a long leap" } else { "" }
}

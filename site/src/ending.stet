// Ends an outing or a trial early, once she has said yes.
import widgets/dialog
import ./game
import ./giving_way
import ./logging
import ./phases
import ./progress { Overtaken }
import ./screens
import ./venture { VentureKind }

// The number of the venture that she was last asked about. Her yes can end no other.
var in_question: Int? = none

// That venture is gone, so a yes will end nothing.
pub fn withdraw_question() { @in_question = none }

pub action ask_to_end() {
  skip if running

  phases.interrupt(:dialog)
  current = copy game.progress.venture else return
  @in_question = game.progress.venture_number
  if await dialog.confirm(
    "End this {current.kind().name}?",
    detail: cost_of_ending(current.kind(), not current.rounds().is_empty()),
    accept: "End it",
    decline: "Keep climbing",
  ) {
    end() catch Overtaken(_) { giving_way.tell_her(current.kind()) }
  }
}

table cost_of_ending(kind: VentureKind, has_whole_round: Bool) -> Str {
  :outing | false => "You haven't finished a round, so there will be no route card."
  :outing | true  => "Your route card will cover the rounds that you've finished."
  :trial  | false => "You haven't finished a pair, so there will be no card."
  :trial  | true  => "There will be no verdict. Your card will cover the pairs that you've finished."
}

fn end() {
  // This withdraws the question if another tab has overruled this one, and it hadn't yet heard.
  game.stored.catch_up()
  number = copy @in_question else fail Overtaken {}

  now = Clock.now()
  ended = game.stored.change(it => it.end(number, now))
  logging.log_finished()
  if ended is some(entry) { screens.open(:card(entry)) } else { screens.open_first_screen() }
}

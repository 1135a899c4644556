import random
import test_tabs { css }
import ./climb { Direction }
import ./logbook { Entry }
import ./outing { Outing }
import ./helpers/reader { headline_shown }
import ./helpers/samples { entry_with, play }
import ./helpers/saves { open_logbook, stored_list }

with test_tabs

test "each conclusion is put in its own words, over the signs that it rests on" {
  ((tidy, tangled, leaping), title, reason, signs) = each(
    (
      (7, 5, 5),
      "Crossings and long leaps both throw you",
      "on tangled and on leaping",
      ["Strong sign", "Strong sign", "Weak sign"],
    ),
    (
      (7, 5, 7),
      "Crossings make you fall",
      "crossed itself",
      ["Strong sign", "Strong sign", "No sign"],
    ),
    ((7, 7, 5), "Long leaps make you fall", "leapt far", ["Strong sign", "No sign", "Weak sign"]),
    (
      (6, 6, 6),
      "Length makes you fall",
      "as the routes grew",
      ["Strong sign", "No sign", "No sign"],
    ),
    (
      (11, 11, 11),
      "Nothing made you fall",
      "without a single mistake",
      ["No sign", "No sign", "No sign"],
    ),
    ((11, 11, 9), "It's too close to call", "any one cause", ["No sign", "No sign", "No sign"]),
  )
  tab = open_logbook(stored_list([entry_with(1, tidy, tangled, leaping)]))

  expect headline_shown(tab) == title and tab.has_text(css(".headline p"), reason)
  expect tab.texts(css(".badge")).join(", ") == signs.join(", ")
}

test "the caveat points to the trial of just the shapes that have a weak sign" {
  ((tidy, tangled, leaping), advice) = each(
    ((7, 6, 7), "put crossings on trial"),
    ((7, 7, 5), "put long leaps on trial"),
    ((7, 5, 5), "put long leaps on trial"),
    ((7, 6, 5), "put crossings or long leaps on trial"),
    ((9, 9, 9), "climb again"),
  )
  tab = open_logbook(stored_list([entry_with(1, tidy, tangled, leaping)]))
  if each(false, true) { tab.click(css("tbody button")) }

  expect tab.has_text(css(".headline"), "That could still be luck, so {advice} to be surer.")
  expect tab.texts(css(".offer button")) == ["Put crossings on trial", "Put long leaps on trial"]
}

test "a copy of an unsure card says that it's unsure" {
  tab = open_logbook(stored_list([entry_with(1, 7, 6, 7)]))
  tab.click(css("tbody button"))
  tab.click("Copy as text")

  expect (tab.copied() else "").lines()[0]
    == "Follow the Ibex: Crossings make you fall. That could still be luck."
}

test "a copy of any card has its headline, and is as sure as it is" {
  set_time_limit(2m)
  (tidy, tangled, leaping) = (each(4, 7, 11), each(5, 7, 11), each(5, 11))
  tab = open_logbook(stored_list([entry_with(1, tidy, tangled, leaping)]))
  tab.click(css("tbody button"))
  tab.click("Copy as text")

  copied = tab.copied() else ""
  expect copied.contains(headline_shown(tab))
  expect copied.contains("luck") == tab.has_text(css(".headline"), "luck")
}

// She gives up after so many routes, and falls from just one of them, if she gets that far.
fn given_up(routes: Int, fall_at: Int) -> Entry {
  var rng = random.new(1)
  var outing = Outing(edit rng)
  for at in 0..routes {
    wanted = outing.underway?.next_climb()?.wanted() else panic("one fall doesn't end an outing")
    outing.record(wanted[if at == fall_at { 1 } else { 0 }..].list(), edit rng)
  }

  outing.stop_early()
  Entry { ended: Clock.now(), outing }
}

test "wherever she gives up, she's told that nothing made her fall only if nothing did" {
  routes = each(3..=6)
  fall_at = each(0..=routes)
  is_praise_due = fall_at == routes
  tab = open_logbook(stored_list([given_up(routes, fall_at)]))
  expect (headline_shown(tab) == "Nothing made you fall") == is_praise_due

  tab.click(css("tbody button"))
  expect (headline_shown(tab) == "Nothing made you fall") == is_praise_due

  tab.click("Copy as text")
  expect (tab.copied() else "").contains("Nothing made you fall") == is_praise_due
}

// How many ledges an erratic climber leaves off this route, which is how many mistakes she makes.
// The seed's lowest three bits say which kinds of route she's weak on.
fn erratic(seed: Size, kind: Kind, direction: Direction, length: Int) -> Int {
  var rng = random.new(((seed * 3 + Int(kind)) * 2 + Int(direction)) * 11 + length)
  is_weakness = (seed >> Int(kind)) % 2 == 1
  if rng.below(10) < (if is_weakness { 7 } else { 2 }) { 1 + rng.below(3) } else { 0 }
}

test "an erratic climber's figures add up, and her headline agrees with her signs" {
  set_time_limit(2m)
  seed = each(0..40)
  outing = play(seed: seed, (kind, stage) => erratic(seed, kind, stage.direction, stage.length))
  stages = outing.rounds.map(round => round.stage())
  tab = open_logbook(stored_list([Entry { ended: Clock.now(), outing }]))
  is_on_card = each(false, true)
  if is_on_card { tab.click(css("tbody button")) }

  cut = (4 + (stages.map(stage => Int(stage.length)).max() else 4)) / 2
  var bars = List<Text>(), comparisons = List<Text>()
  for (label, is_longer) in [("Up to", false), ("Over", true)] {
    side = stages.filter(stage => (stage.length > cut) == is_longer)
    falls = side.count(stage => erratic(seed, :tidy, stage.direction, stage.length) > 0)
    bars.push("{label} {cut} {falls} of {side.size}")
  }

  for kind in [Kind.tangled, :leaping] {
    pairs = stages
      .filter(stage => kind == :tangled or stage.direction == :up)
      .map(stage => [Kind.tidy, kind].map(it => erratic(seed, it, stage.direction, stage.length)))
    (worse, better) = (pairs.count(it => it[1] > it[0]), pairs.count(it => it[1] < it[0]))
    bars += ["Tidy {pairs.sum(it => it[0])}", "{kind.label} {pairs.sum(it => it[1])}"]
    comparisons.push("{kind.label} went worse in {worse}, better in {better}.")
  }

  expect tab.texts(css(".bar")) == bars
  expect tab.texts(css(".bar + p")) == comparisons

  [length, crossings, leaps] = tab.texts(css(".badge"))
      .map(it => it == "Weak sign" or it == "Strong sign")
    else panic("there are three suspects")
  told = tab.texts(css(".headline")).join("")
  expect headline_shown(tab).contains("Crossings") == crossings
  expect headline_shown(tab).contains("ong leaps") == leaps
  expect headline_shown(tab).contains("Length") == (length and not crossings and not leaps)
  expect told.contains("Length plays its part too.") == (length and (crossings or leaps))
}

// Chooses the route that she climbs next, and puts an attempt at it on the screen.
import random
import ./attempt { Attempt }
import ./climb { Climb }
import ./game
import ./outing { Outing }
import ./progress { Overtaken }
import ./screens
import ./setter
import ./shape { Shape }
import ./sound

pub fn start_practice() {
  var rng = random.new(game.new_seed())
  climb = Climb { route: setter.set_practice(edit rng), direction: screens.direction }
  open_attempt(Attempt { purpose: :practice, climb })
}

// If another tab has started something meanwhile, she stays where she is, and is offered that.
pub fn start_trial(suspect: Shape, followed: Outing) {
  seed = game.new_seed()
  game.stored.change(it => it.start_trial(suspect, followed, seed)) catch Overtaken(_) { return }
  start_next_route()
}

// Starts the route that's due, on a new outing if nothing is underway. If a route was left
// unanswered, she's first told that the round starts over, unless she just has been.
pub fn start_next_route(was_told: Bool = false) {
  seed = game.new_seed()
  starts_over = game.stored.change(it => it.carry_on(seed))
  var next = Attempt.due_in(game.progress) else panic("carrying on leaves a route due")
  if starts_over and not was_told { next.phase = :starting_over(:leaving) }
  open_attempt(next)
}

fn open_attempt(take next: Attempt) {
  sound.prepare()
  screens.open(:attempt(next))
}

pub live is_turning_around = screens.direction == :up and game.underway?.direction == :down

// She's told to go backward before her first route down.
pub fn turn_around_or_start_next_route() {
  if @is_turning_around { screens.open(:turnaround) } else { start_next_route() }
}

// On the welcome screen, the ibex shows what it does.
import random
import ./game
import ./ibex
import ./pacing
import ./screens
import ./setter

pub live is_running = screens.screen == :welcome

task show_off {
  run while @is_running
  restart on pacing.chosen

  var rng = random.new(game.new_seed())
  loop {
    await ibex.get_ready()
    await ibex.stroll(setter.set_trio(5, edit rng).tangled, pacing.chosen, is_heard: false)
    await sleep(3s)
  }
}

// The title, and the buttons along the top of the page.
import icons { Icon }
import ./ending
import ./game
import ./help { Help }
import ./pacing
import ./phases
import ./screens
import ./sound

pub view Header() {
  var shows_help = false

  fn open_help() {
    phases.interrupt(:dialog)
    @shows_help = true
  }

  <header>
    <h1>"Follow the Ibex"</h1>
    if game.venture_kind is some(venture) {
      <button class="ghost" aria-label="End {venture.name}" on.click={ending.ask_to_end()}>
        <Icon name={icons.flag}/><span class="wide-only">"End {venture.name}"</span>
      </button>
    }
    if screens.attempt is none and screens.screen != :logbook {
      <button class="ghost" aria-label="Logbook" on.click={screens.open(:logbook)}>
        <Icon name={icons.book_open}/><span class="wide-only">"Logbook"</span>
      </button>
    }
    <button class="ghost" aria-label="How it works" on.click={open_help()}>
      <Icon name={icons.circle_question_mark}/><span class="wide-only">"How it works"</span>
    </button>
    <PaceButton/>
    <button
      class="ghost icon"
      aria-label={if sound.is_on { "Turn sound off" } else { "Turn sound on" }}
      on.click={sound.toggle()}
    >
      <Icon name={if sound.is_on { icons.volume_2 } else { icons.volume_x }}/>
    </button>
  </header>
  if @shows_help { <Help on.close={@shows_help = false}/> }
}

// A list to choose from would open over the cliff, and take the arrow keys from the ledges.
view PaceButton() {
  <div class="pace-control">
    <button
      class="ghost pace-button"
      aria-label="Pace: {pacing.chosen.label}"
      title="Change the ibex's pace"
      on.click={pacing.choose_next()}
    >
      <small>"Pace "</small>{pacing.chosen.label}
    </button>
    <div aria-live="polite">
      if phases.held_pace is some(held)
          and held != pacing.chosen
          and game.venture_kind is some(venture) {
        <p class="pace-note">"This {venture.part} stays {held.label}"</p>
      }
    </div>
  </div>
}

// The buttons beside the gauges.
import browser
import icons { Icon }
import widgets/toasts

import ./saved
import ./session
import ./setlist

pub view Actions() {
  if session.place.offers_other_tunes() {
    <TuneButtons/>
  } else if session.player == :old_hand {
    <button on.click={session.stop_watching()}><Icon name={icons.square}/>"Stop watching"</button>
  } else {
    match session.place {
      :practice(_, :own_lap(:paused)) => <ChalkButton/>
      :practice(_, :own_lap(:playing)) => <StopPractisingButton/>
      else => {}
    }
    <button disabled={not session.is_playing} on.click={session.pause()}>
      <Icon name={icons.pause}/>"Pause"
    </button>
  }
}

view StopPractisingButton() {
  <button on.click={session.stop()}>
    <Icon name={icons.square}/>
    <span class="wordy">"Stop practising"</span>
  </button>
}

view ChalkButton() {
  <button
    aria-pressed={saved.shows_chalk}
    data-tip="Draw the old hand’s route for you to follow"
    on.click={saved.toggle_chalk()}
  >
    <Icon name={icons.route}/>
    <span class="wordy">"Chalk marks"</span>
  </button>
}

view TuneButtons() {
  <ChalkButton/>
  <button
    aria-pressed={setlist.chosen.is_twice_through}
    data-tip="Play the tune twice, as one dance"
    on.click={setlist.toggle_twice_through()}
  >
    <Icon name={icons.repeat}/>
    <span class="wordy">"Twice through"</span>
  </button>
  <button on.click={setlist.choose_new_tune()}>
    <Icon name={icons.dices}/>
    <span class="wordy">"New tune"</span>
  </button>
  <button
    class="icon"
    aria-label="Copy a link to this tune"
    data-tip="Copy a link to this tune"
    on.click={await copy_link()}
  >
    <Icon name={icons.link}/>
  </button>
}

fn copy_link() {
  link = "{window.location.origin}{window.location.pathname}{setlist.chosen.query()}"
  if await Clipboard.write(link) {
    toasts.show("Copied. That link plays this same tune.", kind: :success)
  } else {
    toasts.show("This browser wouldn’t copy it. The link is {link}", kind: :error)
  }
}

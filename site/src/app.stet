// A game in which the player pushes and pulls an accordion that's also a cellar's pump.
import browser
import icons { Icon }
import widgets/tabs
import widgets/toasts
import widgets/tooltips

import ./cards { Card }
import ./controls { Surface }
import ./gauges { Gauges }
import ./legend { Legend }
import ./masthead { Masthead }
import ./roll { Roll }
import ./scene { Scene }
import ./session
import ./speaker { Speaker }
import ./synth { Synth }

with Speaker = Synth {}

view Page() {
  <main
    class="game dark is-{session.phase.name}"
    on.keydown={controls.key_down(event)}
    on.keyup={controls.key_up(event)}
  >
    <Masthead/>
    <tabs.Panel id="dances" class="dance">
      <Surface class="stage"><Scene/></Surface>
      <Card/>
      <Gauges><Actions/></Gauges>
      <Surface class="score"><Roll/></Surface>
      <Surface class="foot"><Legend/></Surface>
    </tabs.Panel>
    <toasts.ToastList/>
    <tooltips.Tooltips/>
  </main>
}

view Actions() {
  if session.phase is :playing | :ending {
    <button disabled={session.phase == :ending} on.click={session.pause()}>
      <Icon name={icons.pause}/>"Pause"
    </button>
  } else {
    <button on.click={session.choose_new_tune()}>
      <Icon name={icons.dices}/><span class="wordy">"New tune"</span>
    </button>
    <button
      class="icon"
      aria-label="Copy a link to this tune"
      data-tip="Copy a link to this tune"
      on.click={await copy_link()}
    >
      <Icon name={icons.link}/>
    </button>
  }
}

fn copy_link() {
  gig = session.current
  link =
    "{window.location.origin}{window.location.pathname}?dance={gig.dance.name}&tune={gig.number}"
  if await Clipboard.write(link) {
    toasts.show("Copied. That link plays this same tune.", kind: :success)
  } else {
    toasts.show("This browser wouldn’t copy it. The link is {link}", kind: :error)
  }
}

// A game in which the player pushes and pulls an accordion that's also a cellar's pump.
import widgets/tabs
import widgets/toasts
import widgets/tooltips

import ./actions { Actions }
import ./band
import ./cards { Card }
import ./controls
import ./fingers { Fingers }
import ./gauges { Gauges }
import ./grips { Surface }
import ./laps { LastLap }
import ./legend { Legend }
import ./masthead { Masthead }
import ./review { Review }
import ./roll { Roll }
import ./scene { Scene }
import ./session
import ./speaker { Speaker }
import ./synth { Synth }
import ./touches

with Speaker = Synth {}

// Only the band sounds a reed, so no other part of the page can ask for a pitch that's off the
// chart.
claim never uses Speaker.press except [band.follow, band.hush]

view Page() {
  <main
    class="game dark"
    class.is-playing={session.is_playing}
    class.is-ending={session.place is :ending(_)}
    on.mount={
      grips.listen_to_window()
      touches.ignore_stale_taps()
    }
    on.keydown={controls.key_down(event)}
    on.keyup={controls.key_up(event)}
  >
    <Masthead/>
    <tabs.Panel id="dances" class="dance">
      <Surface class="stage"><Scene/><LastLap/></Surface>
      <Card/>
      <Surface class="strip"><Gauges><Actions/></Gauges></Surface>
      <Surface class="score">
        if session.place.shows_review() {
          <Review/>
        } else {
          <Fingers/>
          <Roll/>
        }
      </Surface>
      <Surface class="foot"><Legend/></Surface>
    </tabs.Panel>
    <toasts.ToastList/>
    // A tooltip takes Escape for itself, and during a dance that key has to pause.
    if not session.is_playing { <tooltips.Tooltips/> }
  </main>
}

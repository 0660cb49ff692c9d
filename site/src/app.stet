// A game in which the player pushes and pulls an accordion that's also a cellar's pump.
import ./controls { Surface }
import ./roll { Roll }
import ./scene { Scene }
import ./session
import ./speaker { Speaker }
import ./synth { Synth }

with Speaker = Synth {}

view Page() {
  <main
    class="game dark is-{session.phase.name}"
    on.keydown={controls.key_down(event)}
    on.keyup={controls.key_up(event)}
  >
    <header><h1>"The Bilge Accordion"</h1></header>
    <Surface class="stage"><Scene/></Surface>
    <div class="bar">
      <h2>{session.current.title}</h2>
      match session.phase {
        :ready | :over => <button class="primary" autofocus on.click={session.start()}>
          "Play"
        </button>
        :playing => <button on.click={session.pause()}>"Pause"</button>
        :paused => <button class="primary" autofocus on.click={session.resume()}>"Carry on"</button>
      }
    </div>
    <Surface class="score"><Roll/></Surface>
  </main>
}

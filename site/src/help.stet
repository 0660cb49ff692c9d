// The rules, in full.
import widgets/dialog

import ./crowd { notes_to_return }
import ./grips
import ./keyboard { Keyboard }

pub view Help(on.close) {
  // The page doesn't hear a key that's pressed in a dialog, and it may still be held afterward.
  <dialog.Dialog
    class="help"
    aria-label="How to play"
    on.close={on.close()}
    on.keydown={grips.hold_key(event)}
  >
    <h2 tabindex="-1" autofocus>"How to play"</h2>
    <p>
      "Hold Space, the down arrow, the mouse or a finger to "
      <b class="push">"push"</b>
      " the bellows shut. Let go to "
      <b class="pull">"pull"</b>
      " them open. Escape pauses."
    </p>
    <h3>"Keep the tune"</h3>
    <p>
      "Every key has two notes, and the fingers find the right one if your direction has it. "
      <b class="push">"D and F♯"</b>
      " need a push, "
      <b class="pull">"G and C♯"</b>
      " need a pull, and "
      <b>"E, A and B"</b>
      " go either way."
    </p>
    <div class="chart"><Keyboard/></div>
    <p>
      "A note counts if it’s right for more than half of its length. Each one that isn’t sends a dancer home, and {notes_to_return} right notes in a row bring one back."
    </p>
    <h3>"Lift the water"</h3>
    <p>
      "A stroke spends its first three eighth notes filling the pipe. After that it pumps harder the longer it lasts, and any turn lets the water fall back. On the dotted line, the drop is where the water starts, and the cross is where the air runs out."
    </p>
    <p>
      "Bellows that are fully shut or fully open make no sound and pump nothing. If the flood reaches the accordion, or the last dancer leaves, the dance is over."
    </p>
    <p>
      "Every tune is checked first, so there’s always a way through without a wrong note or a gasp. The old hand will show you."
    </p>
    <h3>"Twice through"</h3>
    <p>
      "Switch on Twice through, the looping arrows beside New tune, to go round the tune again without a break. The bellows, the flood and the dancers carry on, so save some air for the join. It’s one dance: notes and pints count over both times, and the bar numbers run on."
    </p>
    <p>
      "The switch stays on for other tunes, and goes into the link. A few tunes can’t be got through twice, even by the old hand. Those play once, and the opening card says so."
    </p>
    <h3>"Practise"</h3>
    <p>
      "Choose Practise, on the opening card or after a result, to play a few bars over and over at 100%, 75% or 50% speed. The bars are numbered on the roll. Each lap starts as the old hand reaches that bar, often in the middle of a stroke. The count-in shows which way it’s going, so keep to that to carry it on, or turn to start a new one."
    </p>
    <p>
      "A lap can’t be lost, and earns no stars. After each you’ll see your right notes, and your pints beside the old hand’s. Pause to change the bars, the speed or the chalk marks, or to watch the old hand play a lap. The laps go on until you press Stop practising."
    </p>
    <footer><button class="primary" on.click={on.close()}>"Got it"</button></footer>
  </dialog.Dialog>
}

// A reminder of the controls. On a phone it grows into a pad for the thumb.
import ./session

pub view Legend() {
  <ul class="legend">
    <li class="push" class.active={session.is_playing and session.direction == :push}>
      <b>"▼ Push"</b>
      <span class="keyboard">"hold Space or the mouse"</span>
      <span class="touch">"hold here"</span>
    </li>
    <li class="pull" class.active={session.is_playing and session.direction == :pull}>
      <b>"▲ Pull"</b>
      <span>"let go"</span>
    </li>
    <li class="either"><b>"◯ Either"</b><span>"turn where you like"</span></li>
  </ul>
}

// How the latest lap went. It lies over the picture, so that the roll keeps its place and its size.
import ./bellows { pints_in_words }
import ./practice { Score }
import ./session

pub view LastLap() {
  <div class="last-lap" role="status">
    if session.practice?.last_lap is some(score) { <Figures score={score}/> }
  </div>
}

view Figures(score: Score) {
  <p>
    <span>
      <b>
        if score.lap is some(lap) { "Lap {lap}: " } else { "Old hand: " }
      </b>
      "{score.right_notes} of {score.notes} notes"
    </span>
    " "
    <span>
      {pints_in_words(score.pints)}
      if score.lap is not none { ", old hand {score.old_hands_pints}" }
    </span>
  </p>
}

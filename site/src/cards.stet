// The card that's shown whenever the music has stopped.
import icons { Icon }

import ./bellows { pints }
import ./chooser { Chooser }
import ./performance { Ending }
import ./place { Stage }
import ./practice { Practice }
import ./session
import ./setlist
import ./stars { Star }
import ./touches

pub view Card() {
  match session.place {
    :welcome => <Welcome/>
    :dance(_, :paused) | :practice(_, :old_hands_lap(:paused, _)) => <Paused/>
    :result(:you) => if session.performance.ending() is some(ending) { <Result ending={ending}/> }
    :result(:old_hand) => <Lesson/>
    :practice(practice, stage) if stage is :choosing(_) | :own_lap(:paused) => {
      <PracticeCard practice={practice} stage={stage}/>
    }
    :dance(_, :playing) | :ending(_) | :practice(_, _) => {}
  }
}

view Notice(children: view(), ...section) {
  <section class="notice" ... on.mount={touches.note_new_card()}>children()</section>
}

view Welcome() {
  <Notice class="welcome">
    <h2>"The tide is in, and the dance must go on"</h2>
    <p role="status" class.once-only={setlist.is_once_only}>
      if setlist.is_once_only {
        "This tune plays only once, as even the old hand can’t get through it twice. New tune finds one that goes twice."
      } else {
        "Your accordion is also the cellar’s pump. It fingers the tune by itself, and you work the bellows."
      }
    </p>
    <ul>
      <li>
        <b class="push">"Hold"</b>
        " Space or the screen to push, and "
        <b class="pull">"let go"</b>
        " to pull."
      </li>
      <li><b>"Hollow notes"</b> " sound either way, so change direction there."</li>
      <li><b class="water">"Long strokes"</b> " lift the water, but don’t run out of air."</li>
    </ul>
    <footer>
      <button class="primary" autofocus on.click={session.start_dance()}>
        <Icon name={icons.play}/>"Play"
      </button>
      <PractiseButton/>
      <WatchButton/>
    </footer>
  </Notice>
}

view Paused() {
  <Notice>
    <h2>"Taking a breather"</h2>
    <p>"Even the sea is waiting. You’ll be counted back in."</p>
    <footer><PauseButtons/></footer>
  </Notice>
}

view PauseButtons() {
  <button class="primary" autofocus on.click={session.resume()}>"Carry on"</button>
  <button on.click={session.start_over()}>"Start over"</button>
}

view WatchButton() {
  <button on.click={session.start_dance(by: :old_hand)}>"Watch the old hand"</button>
}

view PractiseButton() {
  <button on.click={session.offer_practice()}>"Practise"</button>
}

view PracticeCard(practice: Practice, stage: Stage) {
  live is_paused = stage is :own_lap(:paused)

  <Notice class="practice" aria-label="Practice">
    <h2>
      if @is_paused {
        "Taking a breather in lap {practice.lap}"
      } else {
        "A few bars, over and over"
      }
    </h2>
    <Chooser
      bars={practice.passage.bars}
      speed={practice.speed}
      on.choose={session.set_up_practice(value.0, value.1, stage)}
    />
    <footer>
      if @is_paused {
        <PauseButtons/>
      } else {
        <button class="primary" autofocus on.click={session.start_lap(practice)}>
          "Start practising"
        </button>
      }
      <button on.click={session.watch_lap(practice, stage)}>"Watch the old hand"</button>
      <button on.click={session.stop()}>"Stop practising"</button>
    </footer>
  </Notice>
}

view Lesson() {
  <Notice>
    <h2>"That’s how it’s done"</h2>
    <p>
      "Switch on the chalk marks to have that route drawn for you. The old hand keeps clear of the limits, so a bolder player may pump more."
    </p>
    <footer>
      <button class="primary" autofocus on.click={session.start_dance()}>"Your turn"</button>
    </footer>
  </Notice>
}

table headline(ending: Ending, star_count: Int) -> Str {
  :flooded  | _ => "The water reached the reeds"
  :deserted | _ => "The last dancer went home"
  :finished | 3 => "They’ll talk of it for years"
  :finished | 2 => "A fine dance"
  :finished | _ => "Damp, but done"
}

table advice(ending: Ending) -> Str {
  :flooded  => "Short strokes lift nothing. Ride the hollow notes further before you turn."
  :deserted => "Look ahead, and use the hollow notes to make room for the colored ones."
  :finished => ""
}

view Result(ending: Ending) {
  live earned = stars.earned(session.current, session.performance)

  <Notice aria-label="Result">
    <h2 role="status">{headline(ending, @earned.size)}</h2>
    if ending == :finished {
      <ul class="goals">
        for star in Star.all { <Goal star={star} is_earned={@earned.has(star)}/> }
      </ul>
    } else {
      <p>{advice(ending)}</p>
    }
    <footer>
      if ending == :finished and session.current.dance.next() is some(next) {
        <button class="primary" autofocus on.click={setlist.choose_dance(next)}>
          "On to the {next.name}"
        </button>
        <button on.click={session.start_dance()}>"Play it again"</button>
      } else {
        <button class="primary" autofocus on.click={session.start_dance()}>"Play it again"</button>
        <WatchButton/>
      }
      <PractiseButton/>
    </footer>
  </Notice>
}

view Goal(star: Star, is_earned: Bool) {
  live gig = session.current

  <li class.earned={is_earned}>
    <span
      class="star"
      role="img"
      aria-label={if is_earned { "Star earned" } else { "Star missed" }}
    >
      <Icon name={icons.star}/>
    </span>
    <div>
      match star {
        :finish => {
          <b>"Played to the end"</b>
          <small>
            "with {session.performance.crowd.dancers.with_noun("dancer", "dancers")} on the floor"
          </small>
        }
        :melody => {
          <b>"{session.performance.right_notes()} of {@gig.notes.size} notes right"</b>
          <small>"{stars.notes_needed(@gig)} earns the star"</small>
        }
        :water => {
          <b>"{pints(session.performance.pumped)} pints pumped"</b>
          <small>"{stars.pints_needed(@gig)} earns the star"</small>
        }
      }
    </div>
  </li>
}

// The strip between the picture and the roll, with the tune's name and the running figures.
import ./bellows { pints }
import ./cellar { brim }
import ./crowd { full_floor }
import ./gig { Gig }
import ./practice { Practice }
import ./session

pub view Gauges(children: view()) {
  live flood_percent = session.performance.depth * 100 / brim
  live dancers = session.performance.crowd.dancers
  live progress = session.performance.tick * 100 / session.performance.tune.ticks()

  <section
    class="gauges"
    class.has-tune-buttons={session.place.offers_other_tunes()}
    aria-label="How it’s going"
  >
    <hgroup>
      <h2>{session.current.title}</h2>
      <p>{subtitle()}</p>
    </hgroup>
    <dl>
      <Gauge name="Flood" reading="{@flood_percent}%" is_urgent={@flood_percent >= 80}/>
      <Gauge name="Dancers" reading="{@dancers} of {full_floor}" is_urgent={@dancers <= 3}/>
      <Gauge name="Pints out" reading="{pints(session.performance.pumped)}"/>
      <Gauge
        name="Right notes"
        reading="{session.performance.right_notes()} of {session.performance.verdicts.size}"
      />
    </dl>
    // A press on a button mustn't work the bellows too.
    <div class="actions" on.pointerdown={event.stop_propagation()}>children()</div>
    <div class="progress" style.width="{@progress}%"></div>
  </section>
}

fn subtitle() -> Text {
  match session.place {
    :practice(practice, :own_lap(_)) => lap_subtitle("Lap {practice.lap}", practice)
    :practice(practice, :old_hands_lap(_, _)) => lap_subtitle("The old hand", practice)
    else => tune_subtitle(session.current)
  }
}

fn lap_subtitle(whose: Str, practice: Practice) -> Text {
  "{whose}, {practice.passage.bars.in_words()} at {practice.speed.percent}%"
}

fn tune_subtitle(gig: Gig) -> Text { "{gig.dance.title} no. {gig.number}, in {gig.mode.title}" }

view Gauge(name: Str, reading: Str, is_urgent: Bool = false) {
  <div class.urgent={is_urgent}><dt>{name}</dt><dd>{reading}</dd></div>
}

// The whole tune at a glance once it's over, with the player's strokes above the old hand's.
import ./bellows { capacity, pints, pints_in_words, ticks_per_step }
import ./performance { Performance }
import ./session
import ./track

pub view Review() {
  <div class="review">
    if session.player == :you { <Strokes name="You" performance={session.performance}/> }
    <Strokes name="The old hand" performance={session.current.old_hand}/>
    <BarNumbers/>
  </div>
}

view BarNumbers() {
  <ol class="bar-numbers" class.three-digits={session.current.bar_count() >= 100} aria-label="Bars">
    for bar in 1..=session.current.bar_count() {
      <li class.chosen={session.practice is not none and session.includes_bar(bar)}>
        <span>"{bar}"</span>
      </li>
    }
  </ol>
}

// The drawing's units are ticks across and air down, stretched to fit.
view Strokes(name: Str, performance: Performance) {
  live summary = "{pints_in_words(pints(performance.pumped))} in {performance.strokes.size.with_noun("stroke", "strokes")}"

  <figure>
    <figcaption><b>{name}</b><span>{@summary}</span></figcaption>
    <svg
      viewBox="0 0 {performance.tune.ticks()} {capacity}"
      preserveAspectRatio="none"
      role="img"
      aria-label="{name}: {@summary}"
    >
      for i, verdict in performance.verdicts key i {
        if verdict == :right { continue }
        note = session.current.notes[i]
        <rect
          class="slip"
          x={note.start * ticks_per_step}
          width={note.length * ticks_per_step}
          height={capacity}
        />
      }
      for bar in 1..session.current.bar_count() {
        <path class="barline" d="M {bar * session.current.dance.bar_ticks()} 0 V {capacity}"/>
      }
      for i, leg in performance.strokes.flat_map(track.legs) key i {
        <path
          class={leg.stage.name}
          d="M {leg.from.tick} {capacity - leg.from.air} L {leg.to.tick} {capacity - leg.to.air}"
        />
      }
    </svg>
  </figure>
}

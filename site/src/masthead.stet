// The top of the page, with the night's dances.
import widgets/tabs

import ./dance { Dance }
import ./saved
import ./session

pub view Masthead() {
  <header class="masthead">
    <h1>"The Bilge Accordion"</h1>
    <tabs.Tabs
      id="dances"
      class="dances"
      aria-label="Dances"
      items={Dance.all}
      selected={session.current.dance}
      on.select={session.choose(value)}
    >
      view label(dance) { <DanceLabel dance={dance}/> }
    </tabs.Tabs>
  </header>
}

view DanceLabel(dance: Dance) {
  live stars = saved.best_stars(dance)

  <span>{dance.title}</span>
  <span class="stars" role="img" aria-label="{@stars} of 3 stars">
    <b>{"★".repeat(@stars)}</b>
    {"★".repeat(3 - @stars)}
  </span>
}

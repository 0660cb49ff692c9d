// The top of the page, with the night's dances.
import icons { Icon }
import widgets/tabs

import ./dance { Dance }
import ./help { Help }
import ./saved
import ./session
import ./setlist

pub view Masthead() {
  <header class="masthead">
    <h1>"The Bilge Accordion"</h1>
    <tabs.Tabs
      id="dances"
      class="dances"
      aria-label="Dances"
      items={Dance.all}
      selected={session.current.dance}
      on.select={setlist.choose_dance(value)}
    >
      view label(dance) { <DanceLabel dance={dance}/> }
    </tabs.Tabs>
    <Tools/>
  </header>
}

view Tools() {
  var shows_help = false

  fn open_help() {
    session.pause()
    @shows_help = true
  }

  <div class="tools">
    <button
      class="ghost icon"
      aria-label="Mute"
      data-tip="Mute"
      aria-pressed={saved.is_muted}
      on.click={saved.toggle_mute()}
    >
      <Icon name={if saved.is_muted { icons.volume_x } else { icons.volume_2 }}/>
    </button>
    <button class="ghost" on.click={open_help()}>
      <Icon name={icons.book_open}/>
      <span class="wordy">"How to play"</span>
    </button>
  </div>
  if @shows_help { <Help on.close={@shows_help = false}/> }
}

view DanceLabel(dance: Dance) {
  live stars = saved.best_stars(dance)

  <span>{dance.title}</span>
  <span class="stars" role="img" aria-label="{@stars} of 3 stars">
    <b>{"★".repeat(@stars)}</b>
    {"☆".repeat(3 - @stars)}
  </span>
}

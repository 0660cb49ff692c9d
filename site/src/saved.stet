// What the browser keeps between visits.
import json { Json }
import storage

import ./dance { Dance }

type StarCount = Int where 0 <= it <= 3

// The most stars that each dance has earned at one go, by the dance's name.
data Record { stars: Map<Text, StarCount> = Map() }
Record is Json

data Preferences { shows_chalk: Bool = false, is_muted: Bool = false }
Preferences is Json

live preferences = storage.slot("bilge-accordion.preferences", Preferences {})
live record = storage.slot("bilge-accordion.record", Record {})

pub live shows_chalk = @preferences.value.shows_chalk
pub live is_muted = @preferences.value.is_muted

pub fn toggle_mute() { @preferences.change(it => it.is_muted = not it.is_muted) }

pub fn toggle_chalk() {
  @preferences.change(it => it.shows_chalk = not it.shows_chalk)
}

pub fn best_stars(dance: Dance) -> Int { @record.value.stars.get(dance.name) else 0 }

pub fn note_stars(dance: Dance, count: StarCount) {
  @record.change(it => it.stars[dance.name] = max(count, it.stars.get(dance.name) else 0))
}

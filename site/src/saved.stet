// What the browser keeps between visits.
import json { Json }
import storage

import ./dance { Dance }

type StarCount = Int where 0 <= it <= 3

// The most stars that each dance has earned at one go, by the dance's name.
data Record { stars: Map<Text, StarCount> = Map() }
Record is Json

live record = storage.slot("bilge-accordion.record", Record {})

pub fn best_stars(dance: Dance) -> Int { @record.value.stars.get(dance.name) else 0 }

pub fn note_stars(dance: Dance, count: StarCount) {
  @record.change(it => it.stars[dance.name] = max(count, it.stars.get(dance.name) else 0))
}

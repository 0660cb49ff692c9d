// The accordion's fixed key chart, and the fingers that read it.
//
// It's a row-and-a-half box in D. Pushing gives D E F♯ A B, and pulling gives E G A B C♯, so E, A
// and B can be played either way. Those are the notes on which a player can turn the bellows.

pub type Direction = push | pull

pub table Direction.reversed(self) -> Direction {
  :push => :pull
  :pull => :push
}

// The notes of the right hand, up the scale. Pitches are counted in semitones, as MIDI does.
pub table Pitch | midi: Int | letter: Str {
  c_sharp4      | 61        | "C♯"
  d4            | 62        | "D"
  e4            | 64        | "E"
  f_sharp4      | 66        | "F♯"
  g4            | 67        | "G"
  a4            | 69        | "A"
  b4            | 71        | "B"
  c_sharp5      | 73        | "C♯"
  d5            | 74        | "D"
  e5            | 76        | "E"
  f_sharp5      | 78        | "F♯"
  g5            | 79        | "G"
  a5            | 81        | "A"
  b5            | 83        | "B"
  c_sharp6      | 85        | "C♯"
  d6            | 86        | "D"
}

pub type Row = outer | inner

// A key's place is how far along its row it is, in half keys, since the rows are staggered.
pub table Key | row: Row | place: Int | push: Pitch | pull: Pitch {
  outer1      | :outer   | 0          | :d4         | :e4
  outer2      | :outer   | 2          | :f_sharp4   | :g4
  outer3      | :outer   | 4          | :a4         | :b4
  outer4      | :outer   | 6          | :d5         | :c_sharp5
  outer5      | :outer   | 8          | :f_sharp5   | :e5
  outer6      | :outer   | 10         | :a5         | :g5
  outer7      | :outer   | 12         | :d6         | :b5
  inner1      | :inner   | 3          | :e4         | :c_sharp4
  inner2      | :inner   | 5          | :b4         | :a4
  inner3      | :inner   | 7          | :e5         | :a5
  inner4      | :inner   | 9          | :b5         | :c_sharp6
}

// Every key changes its note with the bellows, and every note is on some key.
claim every key: Key { key.push != key.pull }
claim every pitch: Pitch { offers(:push, pitch) or offers(:pull, pitch) }

pub fn Key.pitch(self, direction: Direction) -> Pitch {
  // Other claims read the chart through this, so they couldn't tell if it read the wrong column.
  claim result == if direction == :push { @push } else { @pull }

  match direction {
    :push => @push
    :pull => @pull
  }
}

pub fn offers(direction: Direction, pitch: Pitch) -> Bool {
  claim result == any key: Key { key.pitch(direction) == pitch }

  key_for(pitch, direction) is not none
}

// The direction that a note needs, or none if either will do.
pub fn needed_direction(pitch: Pitch) -> Direction? {
  claim every direction: Direction {
    offers(direction, pitch) == (result is none or result == direction)
  }

  if not offers(:pull, pitch) { return Direction.push }
  if not offers(:push, pitch) { return Direction.pull }
  none
}

// The key that the fingers press for a note. If this direction doesn't offer the note, they press
// the key that has it the other way, and that key's other reed sounds.
pub fn finger(wanted: Pitch, direction: Direction) -> Key {
  claim (result.pitch(direction) == wanted) == offers(direction, wanted)
  claim result.push == wanted or result.pull == wanted

  key_for(wanted, direction)
    else key_for(wanted, direction.reversed())
    else panic("every note is on some key")
}

fn key_for(pitch: Pitch, direction: Direction) -> Key? {
  Key.all.first_where(key => key.pitch(direction) == pitch)
}

// The left hand's chords. Each has a low bass reed, and three reeds that sound together.
pub table Chord | symbol: Str | bass: Int | root: Int | third: Int | fifth: Int {
  d_major       | "D"         | 38        | 50        | 54         | 57
  a_major       | "A"         | 45        | 57        | 49         | 52
  e_minor       | "Em"        | 40        | 52        | 55         | 59
  b_minor       | "Bm"        | 47        | 59        | 50         | 54
}

pub fn Chord.reeds(self) -> List<Int> { [@root, @third, @fifth] }

// Whether the chord has this note, in any octave.
pub fn Chord.has(self, pitch: Pitch) -> Bool { @reeds().any(reed => reed % 12 == pitch.midi % 12) }

// The left hand's keys change with the bellows too.
pub table BassKey | push: Chord | pull: Chord {
  first           | :d_major    | :a_major
  second          | :d_major    | :e_minor
  third           | :b_minor    | :a_major
}

pub fn BassKey.chord(self, direction: Direction) -> Chord {
  claim result == if direction == :push { @push } else { @pull }

  match direction {
    :push => @push
    :pull => @pull
  }
}

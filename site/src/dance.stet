// The night's dances, from the easiest to the hardest.
import ./bellows { ticks_per_step }

// A melody is built from cells, each of which stays on one chord.
// - `tick_micros` is how long a tick lasts.
// - `beat`, `cell` and `bar` are lengths in steps, and `counts` is the beats in the count-in.
// - `easing` is the percentage of chord changes that are led by a note that goes either way.
// - `demand` is the percentage of the best route's water that it takes to stay ahead of the sea.
pub table Dance | title: Str | tick_micros: Int | beat: Int | cell: Int | bar: Int | counts: Int
    | easing: Int | demand: Int {
  waltz | "Waltz" | 4500 | 2 | 6 | 6 | 3 | 100 | 50
  march | "March" | 4500 | 2 | 4 | 8 | 4 | 100 | 60
  polka | "Polka" | 3900 | 2 | 4 | 4 | 4 | 85  | 68
  jig   | "Jig"   | 3600 | 3 | 3 | 6 | 4 | 70  | 72
  reel  | "Reel"  | 3100 | 2 | 4 | 8 | 4 | 55  | 82
}

// The ways to fill a cell. Each digit is a note's length in steps.
pub table Dance.rhythms(self) -> List<Text> {
  :waltz => ["222", "222", "42", "312", "2112", "2211"]
  :march => ["22", "22", "31", "211", "211", "112"]
  :polka => ["211", "112", "112", "1111", "1111", "22"]
  :jig   => ["111", "111", "111", "21"]
  :reel  => ["1111", "1111", "1111", "211"]
}

// The order in which the tune's two parts are played.
pub table Dance.form(self) -> Text {
  :waltz => "AB"
  :march => "ABA"
  else   => "AABB"
}

pub fn Dance.next(self) -> Dance? { Dance.all.get(Int(self) + 1) }

pub fn Dance.count_in_steps(self) -> Int { @counts * @beat }

pub fn Dance.bar_ticks(self) -> Int { @bar * ticks_per_step }

// What the left hand plays on a step.
pub type LeftHand = bass | chord | rest

pub table Dance.oom_pah(self) -> List<LeftHand> {
  :waltz => [:bass, :bass, :chord, :rest, :chord, :rest]
  :march => [:bass, :bass, :chord, :rest]
  :polka => [:bass, :chord]
  :jig   => [:bass, :bass, :chord]
  :reel  => [:bass, :rest, :chord, :rest]
}

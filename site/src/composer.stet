// Makes up dance tunes. Each has two parts, and each part goes call, answer, call, ending.
import random { Rng }

import ./chart { Direction, Pitch, needed_direction, offers }
import ./dance { Dance }
import ./mode { Mode }
import ./planner
import ./tune { Step, Tune }

// A phrase is four cells, each on the home chord (H) or the away chord (A).
const calls: List<Text> = ["HHAA", "HHAA", "HHHA", "HAAH", "HAAA"]
const answers: List<Text> = ["HHAA", "HAAA", "HHHA", "AHAA", "AHHA"]
const endings: List<Text> = ["HAAH", "AAAH", "HHAH", "AHAH"]

// How the melody rises and falls over a phrase, in notes of the scale.
const contours: List<[Int; 4]> = [[-2, 1, 2, 0], [2, 0, -2, -1], [-2, -1, 1, 2], [1, 2, 0, -2]]

// How likely a move is, by how many notes of the scale it spans.
const move_weights = [0.5, 6.0, 4.0, 1.5, 0.5, 0.15]

// The second part lies higher than the first, as it does in most dance tunes.
const first_register = Pitch.b4
const second_register = Pitch.f_sharp5

const most_drafts = 2000

// Writes melodies until one has a playable route.
pub fn compose(dance: Dance, mode: Mode, edit rng: Rng) -> Tune {
  for _ in 0..most_drafts {
    var composer = Composer { dance, mode, rng: random.new(rng.next()), last: mode.tonic }
    steps = composer.melody()
    route = planner.best_route(steps) else continue
    if Tune.checked(steps, route) is some(tune) { return tune }
  }

  panic("none of {most_drafts} drafts could be played")
}

type Composer { dance: Dance, mode: Mode, rng: Rng, last: Pitch }

// Where a note falls, which decides the pitches that it may have.
data Place { direction: Direction, aim: Int, is_strong: Bool, is_pivot: Bool }

fn Composer.melody(edit self) -> List<Step> {
  first = @part(first_register)
  second = @part(second_register)
  @dance.form().bytes.flat_map(letter => if letter == 'A' { first } else { second })
}

fn Composer.part(edit self, register: Pitch) -> List<Step> {
  // The phrases of a part share a rhythm, which is much of what makes it sound like one tune.
  rhythms = List.filled_by(4, _ => pick(edit @rng, @dance.rhythms()))
  call = @phrase(pick(edit @rng, calls), rhythms, register)
  answer = @phrase(pick(edit @rng, answers), rhythms[..3] + [long_note(@dance.cell)], register)
  @last = call[call.size - 1].pitch
  call + answer + call + @ending(rhythms, register)
}

// A rhythm on which to draw breath, with a short note at its end that leads on.
fn long_note(cell: Int) -> Text {
  if cell > 4 { "{cell - 2}2" } else { "{cell - 1}1" }
}

fn Composer.ending(edit self, rhythms: [Text], register: Pitch) -> List<Step> {
  lead_up = @phrase(pick(edit @rng, endings), rhythms[..3], @mode.tonic)
  tonic = Pitch.all
      .filter(pitch => pitch.letter == @mode.tonic.letter)
      .min_by(pitch => distance(pitch, @last) * 2 + distance(pitch, register))
    else @mode.tonic
  @last = tonic
  lead_up + held(tonic, @dance.cell)
}

// Writes a cell for each rhythm.
fn Composer.phrase(edit self, chords: Str, rhythms: [Text], register: Pitch) -> List<Step> {
  contour = pick(edit @rng, contours)
  var steps = List<Step>()
  for i, rhythm in rhythms {
    direction = if chords[i] == 'H' { @mode.home } else { @mode.home.reversed() }
    may_turn = chords.bytes.get(i + 1) != chords[i]
    is_eased = may_turn and @rng.below(100) < @dance.easing
    for j, digit in rhythm.bytes {
      is_pivot = is_eased and j == rhythm.size - 1
      place = Place { direction, aim: Int(register) + contour[i], is_strong: j == 0, is_pivot }
      @last = @next_pitch(place)
      steps.extend(held(@last, Int(digit - '0')))
    }
  }

  steps
}

fn Composer.next_pitch(edit self, place: Place) -> Pitch {
  weights = Pitch.all.map(pitch => @weight(pitch, place))
  Pitch.all[@rng.weighted(weights) else panic("every place suits some pitch")]
}

fn Composer.weight(self, pitch: Pitch, place: Place) -> F64 {
  is_in_chord = @mode.bass_key.chord(place.direction).has(pitch)
  is_free = needed_direction(pitch) is none
  if not offers(place.direction, pitch) { return 0.0 }
  if (place.is_strong and not is_in_chord) or (place.is_pivot and not is_free) { return 0.0 }

  move = move_weights.get(distance(pitch, @last)) else 0.02
  stray = F64(Int(pitch) - place.aim)

  // Most of the scale goes either way, so the rest is favored, or there'd be little to play.
  flavor = (if is_in_chord { 1.5 } else { 1.0 }) * (if is_free { 1.0 } else { 1.7 })
  move * flavor / (1.0 + stray * stray / 4.0)
}

fn distance(a: Pitch, b: Pitch) -> Int { (Int(a) - Int(b)).abs() }

fn held(pitch: Pitch, length: Int) -> List<Step> {
  List.filled_by(length, i => Step { pitch, is_tied: i < length - 1 })
}

pub fn pick<T: Copy>(edit rng: Rng, choices: [T]) -> T { choices[rng.below(choices.size)] }

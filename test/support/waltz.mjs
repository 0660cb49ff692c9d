// Waltz no. 2, and how to play it. Times are in seconds after Play.

export const address = "/?dance=waltz&tune=2"

// The old hand's route, with an arrow for each step. A push is written "v", and a pull "^".
export const route =
  "vv^^^^^^^^vv^^vv^^vvvvvvvvvvvv^^^^^^^^^^vvvvvvvvvv^^^^^^^^^^^^vv^^vvvvvvvvvvvv^^^^^vvvvv" +
  "^^^^^^^^^^^^vvvvvvvvv^^^^^vvvv^^^^^^^^vvvvvvvvvv^^vvvv^^^^^^^^vvvvvv^^^^^vvvvvvv" +
  "^^^^^^^^^^^^vvvvvvvvvvvv"

// When a step of any waltz begins. The count-in takes six.
export const at = step => (6 + step) * 0.27

// The move that sets the bellows going this way, just after this time.
export function turn(arrow, time) {
  return { at: time + 0.001, [arrow === "v" ? "keydown" : "keyup"]: " " }
}

// The moves that play a step for each arrow.
export const strokes = arrows => [...arrows].map((arrow, step) => turn(arrow, at(step)))

// Returns a function that draws a whole number below its limit. It's Park and Miller's generator,
// and always starts from the same seed, so that a failure repeats.
export function dice() {
  let seed = 20270109
  return limit => (seed = (seed * 48271) % 2147483647) % limit
}

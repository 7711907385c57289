// Returns a function that gives a whole number below its limit. A seed always gives the same ones.
// It uses nothing outside itself, so it can run in the page too.
export function randomFrom(seed) {
  return limit => (seed = seed * 48271 % 2147483647) % limit
}

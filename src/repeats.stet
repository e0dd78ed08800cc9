// Finds the probes at the start of a batch that its series has already had.

import ./line { Point }

// Returns the size of the longest run that ends the earlier points and begins the later ones.
//
// Many points may have the same times, so trying each size could take quadratic time. This is
// Knuth, Morris and Pratt's way. A list's *border* is a shorter run that both begins and ends it.
fn longest_run(earlier: [Point], later: [Point]) -> Size {
  most = min(earlier.size, later.size)
  times = (later[..most] + earlier.last_items(most)).map(point => (point.time, point.delay))

  // Item n is the size of the longest border of the first n times.
  var borders: List<Size> = [0, 0]
  for at in 1..times.size {
    var size = borders[at]
    while size > 0 and times[size] != times[at] { size = borders[size] }
    borders.push(size + Int(times[size] == times[at]))
  }

  var size = borders[times.size]
  while size > most { size = borders[size] }
  size
}

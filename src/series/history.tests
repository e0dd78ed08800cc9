import ../traces { drifting, second }

fn sample() -> History {
  History { options: Options {}, forward: Past { points: drifting(40, _ => 0) } }
}

test "a history reads back as it was saved" { expect History.of(sample().saved()) == sample() }

test "a history that's cut short, lengthened or changed in any byte is refused" {
  saved = sample().saved()
  expect History.of(saved + [u8(0)]) is none
  for at in 0..saved.size {
    expect History.of(saved[..at]) is none
    for flip in [u8(1), 0x80, 0xff] {
      var changed = copy saved
      changed[at] ^= flip
      expect History.of(changed) is none
    }
  }
}

test "a batch follows on unless both of its first times are an hour late, or a round trip early" {
  (sent, received, follows) = each(
    (second, second, true),
    (hour, hour + 1, true),
    (hour + 1, hour, true),
    (hour + 1, hour + 1, false),
    (-second, -second - 1, true),
    (-second - 1, -second, true),
    (-second - 1, -second - 1, false),
    (2 * hour, -2 * hour, true),
  )

  past = sample().forward
  last = past.points[39]
  next = [Point { index: 0, time: last.time + sent, delay: last.delay + received - sent }]
  expect sample().leads_to(next, [], Options {}) == follows
  expect History { options: Options {}, backward: past }.leads_to([], next, Options {}) == follows
  expect sample().leads_to([], next, Options {})
  expect not sample().leads_to(next, [], Options { window: 33 })
}

test "only the latest points are kept" {
  points = drifting(1000, _ => 0)
  kept = latest(points, Options {})
  expect kept.size == 384 and kept[0] == Point { ..points[616], index: 0 }
  expect latest(points, Options { window: Int.max_value() }) == points
}

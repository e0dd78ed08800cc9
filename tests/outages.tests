// Clocks that step while nothing arrives in one direction of a series.

import ./formulas { step }
import ./series { Series, Side, nothing, standing }
import /src/traces { ms }

// Returns what the shifts that are listed before a probe add up to.
fn Side.shifted(self, to: Int) -> Int {
  @entries.filter(each => each.at < to).sum(each => each.shift)
}

test "a reset that comes while the idle direction is lost is listed both ways when that returns" {
  var series = Series.of(standing, nothing, i => step(i, 730, 128 * ms), nothing)
  series.backward.lose(700, 1000)
  series.run()
  series.expect_right_from(1140)
  for (side, shift) in [(series.forward, 128 * ms), (series.backward, -128 * ms)] {
    [listed] = side.steps() else panic("there isn't one step")
    expect listed.at < 1140 and listed.cause != :route_change and (listed.shift - shift).abs() <= ms
  }
}

test "resets that come while the busy direction is lost are removed from it, and its queue kept" {
  (back, first, second) = each(
    (1500, (900, 50 * ms), (1200, 70 * ms)),
    (1500, (900, -50 * ms), (1200, -70 * ms)),
    (900, (730, -128 * ms), (730, 0)),
  )

  var series = Series.of(
    standing,
    nothing,
    i => step(i, first.0, first.1) + step(i, second.0, second.1),
    nothing,
  )
  series.forward.lose(700, back)
  series.run()
  series.expect_right_from(back + 120)
  expect (series.forward.shifted(back + 120) - first.1 - second.1).abs() <= ms
  expect (series.backward.shifted(back + 120) + first.1 + second.1).abs() <= ms
  expect series.forward.steps().all(each => each.cause != :route_change)
}

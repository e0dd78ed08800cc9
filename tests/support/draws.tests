// The random choices that several files of tests make.

import random
import ./network { Part }
import /undrift { lost }
import /src/options { Options }
import /src/traces { ms, second, wait }

pub fn any_sign(edit rng: random.Rng) -> Int { rng.below(2) * 2 - 1 }

pub fn any_clock(edit rng: random.Rng) -> Part {
  if rng.chance(0.5) { :near_clock } else { :far_clock }
}

pub fn any_route(edit rng: random.Rng) -> Part {
  if rng.chance(0.5) { :forward_route } else { :backward_route }
}

// A bulk transfer's queue, which only ever builds gradually. It may never empty, and may be noisy.
pub fn any_transfer(edit rng: random.Rng, count: Size) -> List<Int> {
  (depth, period) = (rng.between(4 * ms, 60 * ms), rng.between(16, 400))
  (base, phase) = (if rng.chance(0.5) { 0 } else { rng.below(20 * ms) }, rng.below(period))
  noise = if rng.chance(0.5) { 0 } else { rng.below(depth / 16) }
  var shape = rng.below(4), level = rng.below(depth)
  List.filled_by(count, i => {
    at = (i + phase) % period
    level = (level + rng.between(-depth, depth) / 20).clamp(0, depth)
    base + wait(edit rng, noise) + match shape {
      0 => depth * at / period                       // It empties at once.
      1 => depth * (2 * at - period).abs() / period  // It drains as it filled.
      2 => if i < period { depth * i / period } else { min(2 * depth * at / period, depth) }
      else => level  // It wanders.
    }
  })
}

// Each option is at an end of its range, or else is ordinary.
pub fn any_extreme_options(edit rng: random.Rng) -> Options {
  Options {
    min_step: [0, ms, Int.max_value()][rng.below(3)],
    match_tolerance: [0, ms, Int.max_value()][rng.below(3)],
    max_round_trip: [0, second, Int.max_value()][rng.below(3)],
    window: [8, 8, 13, 32, Int.max_value()][rng.below(5)],
    max_drift_ppm: [0, 1_000, 1_000_000][rng.below(3)],
  }
}

// Returns one direction's send and receive times. They're drawn from every scale up to 2^bits, in
// runs that make windows, steps and ties.
pub fn hostile(edit rng: random.Rng, bits: Int) -> (List<Int>, List<Int>) {
  var sent = List<Int>(), received = List<Int>()
  for _ in 0..rng.below(8) {
    (start, offset) = (any_scale(edit rng, bits), any_scale(edit rng, bits))
    (gap, noise) = (any_scale(edit rng, 30), any_scale(edit rng, 24).abs())
    for i in 0..rng.below(40) {
      sent.push(start +% i * gap)
      received.push(
        if rng.chance(0.1) { lost } else { start +% offset +% (i * gap + rng.below(noise + 1)) }
      )
    }
  }

  (sent, received)
}

fn any_scale(edit rng: random.Rng, bits: Int) -> Int {
  Int.wrap(rng.next()) >> (63 - if rng.chance(0.5) { bits } else { rng.below(bits) })
}

// Returns the times of probes that come straight back. Those make a level round trip, so that slews
// are looked for too.
pub fn echoed(sent: [Int], received: [Int]) -> (List<Int>, List<Int>) {
  (copy received, List.filled_by(sent.size, i => if received[i] == lost { lost } else { sent[i] }))
}

// Returns hostile times forward and backward. Half of the time, the backward ones are echoes.
pub fn hostile_pair(
  edit rng: random.Rng,
  bits: Int,
) -> (List<Int>, List<Int>, List<Int>, List<Int>) {
  (sent, received) = hostile(edit rng, bits)
  (their_sent, their_received) = if rng.chance(0.5) {
    echoed(sent, received)
  } else {
    hostile(edit rng, bits)
  }

  (sent, received, their_sent, their_received)
}

import random

// Follows changes that each keep these shares. Returns what's kept of the first water, and what's
// left of the build-up.
fn follow(keeps: [F64], rise: F64) -> (F64, F64) {
  var kept = 1.0, left = 0.0
  for index, share in keeps {
    kept *= share
    left = if index == 0 { 0.0 } else { (left + rise) * share }
  }

  (kept, left)
}

const six_changes = Pacing { changes: 6, rise: 2, large_keeps: 0.7, small_keeps: 0.99 }

test "what any changes leave is within every pair of bounds" {
  var rng = random.new(10)
  for _ in 0..1_000 {
    (kept, left) = follow(List.filled_by(6, _ => 0.7 + 0.29 * rng.float()), 2)
    for large in 0..6 {
      (least, most) = six_changes.bounds(large)
      expect least.at(kept) <= left <= most.at(kept)
    }
  }
}

test "the bounds are met by large changes that come last, and that come first" {
  large = each(0..6)
  large_first = List.filled(large, 0.7) + [0.8] + List.filled(5 - large, 0.99)
  (kept, highest) = follow(large_first, 2)
  (_, lowest) = follow(large_first.reversed(), 2)

  (least, most) = six_changes.bounds(large)
  expect six_changes.large_changes(kept) == large
  expect (least.at(kept) - lowest).abs() < 1e-9 and (most.at(kept) - highest).abs() < 1e-9
}

import ./samples { dawn }

// 100 kg of leaf, whose target is 55 kg. Each reading is its minute and its grams.
fn minutes_to_ready(weights: [(Int, Grams)]) -> Int? {
  readings = weights.map(((minute, grams)) => Reading { at: dawn + minute * 1m, grams })
  (try estimate(readings, 100_000, Recipe {}, dawn) - dawn) / 1m
}

test "until there's a trend, the estimate is the middle of the recipe's range" {
  expect minutes_to_ready([]) == 900
  expect minutes_to_ready([(0, 100_000), (29, 90_000)]) == 900
}

test "the estimate allows for withering slowing down" {
  // The 78 kg of water halves in 10 hours, so 33 kg is left after 600 * log2(78 / 33) minutes.
  expect minutes_to_ready([(0, 100_000), (600, 61_000)]) == 745
}

test "a noisy scale gives an estimate within half an hour, from five hours out" (noise: [u8; 40]) {
  weights = List.filled_by(40, index => {
    minute = index * 15
    water = 78_000.0 * (33.0 / 78.0).pow(F64(minute) / 900.0)
    (minute, Grams(22_000 + water.to_int_clamped(0, 78_000) + Int(noise[index]) - 128))
  })

  expect minutes_to_ready(weights) is some(minute) and 870 <= minute <= 930
}

test "the estimate follows a change in the weather" {
  slow: List<(Int, Grams)> = [(0, 100_000), (120, 96_000), (240, 92_000), (360, 88_000)]
  expect minutes_to_ready(slow) is some(minute) and minute > 1_500
  expect minutes_to_ready(slow + [(480, 76_000), (600, 66_000)]) is some(later) and later < 900
}

test "leaf that isn't drying has no estimate" {
  expect minutes_to_ready([(0, 90_000), (60, 90_000), (120, 90_000)]) is none
  expect minutes_to_ready([(0, 90_000), (60, 91_000)]) is none
  expect minutes_to_ready([(0, 90_000), (60, 89_999)]) is none
  expect minutes_to_ready([(120, 98_000), (360, 94_000)]) is none  // This would take 58 hours.
}

test "no estimate is before the recipe's shortest wither" {
  expect minutes_to_ready([(0, 100_000), (60, 60_000)]) == 600
}

test "readings that aren't plausible, or were replaced, change nothing wherever they are" (
  steps: List<(u8, u8, Bool)>,
) {
  var counted = List<Reading>(), kept = List<Reading>(), at = dawn
  for (wait, loss, is_replaced) in steps {
    at += (1 + Int(wait)) * 1m
    reading = Reading { at, grams: 80_000 - 200 * Int(loss) }
    counted.push(reading)
    kept.push(Reading { at, grams: if is_replaced { 50_000 } else { 22_000 } })
    kept.extend([reading, Reading { at, grams: 110_001 }, Reading { at: at + 1m, grams: 22_000 }])
  }

  expect last_reading(kept, 100_000) == counted.last()
  expect has_reached_target(kept, 100_000, Recipe {})
    == (counted.size >= 2 and counted.last_items(2).all(reading => reading.grams <= 55_000))
  expect estimate(kept, 100_000, Recipe {}, dawn) == estimate(counted, 100_000, Recipe {}, dawn)
}

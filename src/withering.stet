// Follows a trough's falling weight, and predicts when it will reach its target.
import ./layout { Recipe, dry_matter_percent }
import ./units { Grams, LotGrams, minutes }

pub data Reading { at: Moment, grams: Grams }

// The air changes through the day, so only recent readings say how fast leaf is drying.
const trend_window = 3h

// Over a shorter time, the scale's noise would be most of the trend.
const shortest_trend = 30m

// Leaf that would take longer than this has stopped withering, and isn't given a time.
const furthest_estimate = 48h

// A scale that gives no reading for longer than this may be dead.
pub const silence_minutes = 120

// A weight outside of these is the scale's fault. Leaf can't lose more than its water, and damp
// air adds only a little.
pub fn is_plausible(grams: Grams, fresh_grams: LotGrams) -> Bool {
  fresh_grams * dry_matter_percent < grams * 100 <= fresh_grams * 110
}

// A lot keeps its readings when its fresh weight is corrected. Those that aren't plausible at the
// new weight are ignored, and of any others in one minute, only the last counts.
pub fn last_reading(readings: [Reading], fresh_grams: LotGrams) -> Reading? {
  claim (result is none)
    == every reading in readings { not is_plausible(reading.grams, fresh_grams) }
  claim if result is some(found) {
    any position, reading in readings {
      reading == found and every later in position..readings.size {
        (22 * fresh_grams < 100 * readings[later].grams <= 110 * fresh_grams) == (later == position)
      }
    }
  }

  readings.last_where(reading => is_plausible(reading.grams, fresh_grams))
}

// It takes two readings in a row, so that one knock on the scale can't send wet leaf to a roller.
pub fn has_reached_target(readings: [Reading], fresh_grams: LotGrams, recipe: Recipe) -> Bool {
  last = last_reading(readings, fresh_grams) else return false
  before = readings.last_where(reading => {
    reading.at != last.at and is_plausible(reading.grams, fresh_grams)
  }) else return false

  max(before.grams, last.grams) * 100 <= fresh_grams * recipe.wither_percent
}

// Returns when leaf that began to wither at `start` should be ready, or none if it isn't drying.
pub fn estimate(
  readings: [Reading],
  fresh_grams: LotGrams,
  recipe: Recipe,
  start: Moment,
) -> Moment? {
  earliest = start + minutes(recipe.wither_min_minutes)
  if has_reached_target(readings, fresh_grams, recipe) { return earliest }

  recent = recent_readings(readings, fresh_grams)
  if recent.is_empty() or recent[recent.size - 1].at - recent[0].at < shortest_trend {
    return start + minutes((recipe.wither_min_minutes + recipe.wither_max_minutes) / 2)
  }

  max(earliest, try extrapolate(recent, fresh_grams, recipe))
}

// Returns the readings in the trend's window, and the one before them, in case they're sparse.
fn recent_readings(readings: [Reading], fresh_grams: LotGrams) -> List<Reading> {
  latest = last_reading(readings, fresh_grams) else return []
  first = readings.find_last_where(reading => {
    reading.at <= latest.at - trend_window and is_plausible(reading.grams, fresh_grams)
  }) else 0

  var recent = List<Reading>()
  recent.reserve(readings.size - first)
  for reading in readings[first..] {
    if not is_plausible(reading.grams, fresh_grams) { continue }
    if recent.last()?.at == reading.at { _ = recent.pop() }
    recent.push(reading)
  }

  recent
}

// Leaf loses a steady share of the water that it still has, so the logarithm of that water falls
// in a straight line. This fits the line by least squares, and follows it down to the target.
fn extrapolate(readings: [Reading], fresh_grams: LotGrams, recipe: Recipe) -> Moment? {
  latest = readings[readings.size - 1].at
  points = readings.map(reading => {
    (F64((reading.at - latest) / 1m), log_water(reading.grams * 100, fresh_grams))
  })

  mean_minute = points.sum(point => point.0) / F64(points.size)
  mean_water = points.sum(point => point.1) / F64(points.size)
  slope = points.sum(point => (point.0 - mean_minute) * (point.1 - mean_water))
    / points.sum(point => (point.0 - mean_minute).powi(2))
  if slope >= 0.0 { return none }

  target_water = log_water(fresh_grams * recipe.wither_percent, fresh_grams)
  minutes_left = max(mean_minute + (target_water - mean_water) / slope, 0.0)
  latest + (try minutes_left.round().to_int(0, furthest_estimate / 1m)) * 1m
}

fn log_water(centigrams: Int, fresh_grams: LotGrams) -> F64 {
  F64(centigrams - fresh_grams * dry_matter_percent).ln()
}

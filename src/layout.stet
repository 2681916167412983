// What the factory has, and how it makes tea. The operator writes this as a JSON file.
import json { Json }
import ./units { Grams, Minutes, Name }

// Fresh leaf is about this much solid matter, in percent. The rest is water.
pub const dry_matter_percent = 22

pub type StageMinutes = Minutes where it >= 1
pub type WitherPercent = Int where 30 <= it <= 95

pub data Recipe {
  queue_minutes: Minutes = 120,             // the longest that a basket should wait for a trough
  fill_minutes: StageMinutes = 90,          // how long a trough stays open for more baskets
  wither_percent: WitherPercent = 55,       // leaf is ready at this share of its fresh weight
  wither_tolerance_percent: Tolerance = 3,  // how far from that share it may be when it's rolled
  wither_min_minutes: Minutes = 600,
  wither_max_minutes: StageMinutes = 1200,
  ready_minutes: Minutes = 90,  // the longest that withered leaf should wait for a roller
  roll_minutes: StageMinutes = 30,
  rest_minutes: StageMinutes = 120,
  dry_minutes: StageMinutes = 25,
  tolerance_minutes: Minutes = 10,  // how far rolling, the rest and drying may be from their times
} where wither_min_minutes <= wither_max_minutes, "wither_min_minutes is above wither_max_minutes"

pub type Tolerance = Int where 0 <= it <= 100
pub type Names = List<Name> where it.size > 0, "needs at least one name"

pub data Layout {
  troughs: Names,
  trough_grams: Grams,  // the most fresh leaf that makes one lot
  rollers: Names,
  dryers: Names,
  recipe: Recipe = Recipe {},
}

pub Layout is Json

pub data BadLayout { reason: Text }

pub fn parse(source: [u8]) -> Layout {
  layout = json.decode_strict<Layout>(source) catch e { fail BadLayout { reason: "{e}" } }
  var seen = Set<Text>()
  for name in layout.troughs + layout.rollers + layout.dryers {
    if not seen.add(name) { fail BadLayout { reason: "{name} is named twice" } }
  }

  layout
}

pub fn Layout.has_machine(self, name: Name) -> Bool { @rollers.has(name) or @dryers.has(name) }

// How a lot has strayed from its recipe. This is worked out from the lot's own times and weights
// whenever it's needed, so there's no mark that a step could forget to set.
import json { Json }
import ./layout { Recipe }
import ./lots { Lot, Stage }
import ./units { Grams, Name, show_grams, show_minutes }

pub type Deviation =
  | too_short(Miss)
  | too_long(Miss)
  | off_target(WitherMiss)
  | ready_by_hand
  | clock_jumped
  | overloaded

pub data Miss { stage: Stage, minutes: Int, limit_minutes: Int }
pub data WitherMiss { grams: Grams, target_grams: Int }

pub Deviation is Json { tag = :member("kind") }

// The fewest and the most minutes that a stage may take.
fn allowed_minutes(stage: Stage, recipe: Recipe) -> (Int, Int)? {
  slack = recipe.tolerance_minutes
  match stage {
    :queued => (0, recipe.queue_minutes)
    :withering => (recipe.wither_min_minutes, recipe.wither_max_minutes)
    :ready => (0, recipe.ready_minutes)
    :rolling => (recipe.roll_minutes - slack, recipe.roll_minutes + slack)
    :resting => (recipe.rest_minutes, recipe.rest_minutes + slack)
    :drying => (recipe.dry_minutes - slack, recipe.dry_minutes + slack)
    :filling | :finished => none
  }
}

// A stage that's still going on is marked as soon as it has taken too long.
fn of_stage(lot: Lot, stage: Stage, now: Moment) -> Deviation? {
  (fewest, most) = try allowed_minutes(stage, lot.recipe)
  began = try lot.began.get(Int(stage))
  ended = lot.began.get(Int(stage) + 1)
  minutes = ((ended else now) - began) / 1m
  if minutes > most {
    return :too_long(Miss { stage, minutes, limit_minutes: most })
  }

  if ended is none or minutes >= fewest { return none }
  :too_short(Miss { stage, minutes, limit_minutes: fewest })
}

// After a relabelling, a basket that has waited too long can join a lot whose first didn't.
fn of_later_wait(lot: Lot, now: Moment) -> Deviation? {
  (minutes, most) = (lot.later_wait / 1m, lot.recipe.queue_minutes)
  if minutes <= most or of_stage(lot, :queued, now) is some(:too_long(_)) { return none }
  :too_long(Miss { stage: :queued, minutes, limit_minutes: most })
}

pub fn of_timing(lot: Lot, now: Moment) -> List<Deviation> {
  var found = Stage.all.filter_map(stage => of_stage(lot, stage, now))
  if of_later_wait(lot, now) is some(mark) { found.insert(0, mark) }
  if lot.has_doubtful_times { found.push(:clock_jumped) }
  found
}

fn of_withering(lot: Lot) -> List<Deviation> {
  var found = List<Deviation>()
  if lot.is_ready_by_hand { found.push(:ready_by_hand) }
  if not lot.is_in_trough() and lot.last_reading() is some(last) {
    target_centigrams = lot.fresh_grams * lot.recipe.wither_percent
    error_centigrams = (last.grams * 100 - target_centigrams).abs()
    if error_centigrams > lot.fresh_grams * lot.recipe.wither_tolerance_percent {
      found.push(:off_target(WitherMiss {
        grams: last.grams,
        target_grams: target_centigrams / 100,
      }))
    }
  }

  if lot.is_overloaded { found.push(:overloaded) }
  found
}

spec fn is_overrun(stage: Stage, minutes: Int, lot: Lot) -> Bool {
  recipe = lot.recipe
  match stage {
    :queued => minutes > recipe.queue_minutes or lot.later_wait / 1m > recipe.queue_minutes
    :withering => minutes > recipe.wither_max_minutes
    :ready => minutes > recipe.ready_minutes
    :rolling => minutes - recipe.roll_minutes > recipe.tolerance_minutes
    :resting => minutes - recipe.rest_minutes > recipe.tolerance_minutes
    :drying => minutes - recipe.dry_minutes > recipe.tolerance_minutes
    :filling | :finished => false
  }
}

spec fn is_cut_short(stage: Stage, minutes: Int, recipe: Recipe) -> Bool {
  match stage {
    :queued | :ready => minutes < 0
    :withering => minutes < recipe.wither_min_minutes
    :rolling => recipe.roll_minutes - minutes > recipe.tolerance_minutes
    :resting => minutes < recipe.rest_minutes
    :drying => recipe.dry_minutes - minutes > recipe.tolerance_minutes
    :filling | :finished => false
  }
}

// The marks name just the stages that have taken too long by now, or that ended too soon.
pub spec fn names_each_miss(marks: [Deviation], lot: Lot, now: Moment) -> Bool {
  every stage: Stage {
    if lot.began.get(Int(stage)) is some(began) {
      spec ended = lot.began.get(Int(stage) + 1)
      spec minutes = ((ended else now) - began) / 1m
      marks.any(mark => mark is :too_long(miss) and miss.stage == stage)
          == is_overrun(stage, minutes, lot)
        and marks.any(mark => mark is :too_short(miss) and miss.stage == stage)
          == (ended is not none and is_cut_short(stage, minutes, lot.recipe))
    } else {
      not marks.any(mark => mark is :too_long(miss) | :too_short(miss) and miss.stage == stage)
    }
  }
}

pub fn all(lot: Lot, now: Moment) -> List<Deviation> {
  // A lot is marked from the minute that it misses its timing, and not just in its record.
  claim names_each_miss(result, lot, now)
  claim result.has(:clock_jumped) == lot.has_doubtful_times
  claim result.has(:overloaded) == lot.is_overloaded

  of_timing(lot, now) + of_withering(lot)
}

// Correcting or withdrawing a basket never takes a timing mark away.
pub proof fn marks_outlast_a_new_weight(
  lot: Lot,
  was: Lot,
  position: Size,
  grams: Grams,
  trough_grams: Grams,
  now: Moment,
) {
  require lot.is_reweighed(was, position, grams, trough_grams, now)
    or lot.is_withdrawn_from(was, position, trough_grams, now)
  claim every mark in of_timing(was, now) { of_timing(lot, now).has(mark) }
}

// Nor does relabelling one.
pub proof fn marks_outlast_a_relabelling(
  lot: Lot,
  was: Lot,
  plot: Name,
  closes: Bool,
  now: Moment,
) {
  require lot.is_relabelled(was, plot, closes, now)
  claim every mark in of_timing(was, now) { of_timing(lot, now).has(mark) }
}

// The words stay the same while an overrun grows, so they also tell one deviation from another.
pub fn Deviation.describe(self) -> Text {
  match self {
    :too_short(miss) => "{miss.stage.name} for under {show_minutes(miss.limit_minutes)}"
    :too_long(miss) => "{miss.stage.name} for over {show_minutes(miss.limit_minutes)}"
    :off_target(miss) => "withered to {show_grams(miss.grams)}, not {show_grams(miss.target_grams)}"
    :ready_by_hand => "called ready by hand"
    :clock_jumped => "the clock jumped, so its times may be wrong"
    :overloaded => "overloaded"
  }
}

// A basket of fresh leaf, and the changes that put one right.
import ./units { Grams, Name }

pub data Basket { ticket: Name, plot: Name, grams: Grams, arrived: Moment }

// A change to either a basket's weight or its plot. `new_grams` is 0 if it was withdrawn.
pub data Correction {
  ticket: Name,
  at: Moment,
  old_grams: Grams? = none,
  new_grams: Int? = none,
  old_plot: Name? = none,
  new_plot: Name? = none,
}

pub fn Basket.correction(self, new_grams: Int, now: Moment) -> Correction {
  Correction { ticket: @ticket, at: now, old_grams: @grams, new_grams }
}

pub fn Basket.relabelling(self, new_plot: Name, now: Moment) -> Correction {
  Correction { ticket: @ticket, at: now, old_plot: @plot, new_plot }
}

// A basket of fresh leaf, and the changes that put one right.
import bytes { Bytes }
import ./units { Grams, Name }

pub data Basket { ticket: Name, plot: Name, grams: Grams, arrived: Moment }

pub type Change =
  | reweighed(old_grams: Grams, new_grams: Grams)
  | relabelled(old_plot: Name, new_plot: Name)
  | withdrawn(old_grams: Grams)

pub data Correction { ticket: Name, at: Moment, change: Change }

pub Correction is Bytes {
  version = 2
  fn upgrade(take old: FlatCorrection) -> Correction { old.unflatten() }
}

pub fn Basket.correction(self, change: Change, now: Moment) -> Correction {
  Correction { ticket: @ticket, at: now, change }
}

// A basket that's waiting for a trough, with the changes made to it there. They join its lot too.
pub data Queued { basket: Basket, corrections: List<Correction> = [] }

// It's `was`, except that it has this weight, and that the change is listed.
pub spec fn Queued.is_reweighed(self, was: Queued, grams: Grams, now: Moment) -> Bool {
  before = was.basket
  @basket == Basket { ..before, grams }
    and lists_change(
      @corrections,
      was.corrections,
      before.ticket,
      :reweighed(before.grams, grams),
      now,
    )
}

// It's `was`, except that it's of this plot, and that the change is listed.
pub spec fn Queued.is_relabelled(self, was: Queued, plot: Name, now: Moment) -> Bool {
  before = was.basket
  @basket == Basket { ..before, plot }
    and lists_change(
      @corrections,
      was.corrections,
      before.ticket,
      :relabelled(before.plot, plot),
      now,
    )
}

pub fn Queued.correct(edit self, grams: Grams, now: Moment) {
  @corrections.push(@basket.correction(:reweighed(@basket.grams, grams), now))
  @basket.grams = grams
}

pub fn Queued.relabel(edit self, plot: Name, now: Moment) {
  @corrections.push(@basket.correction(:relabelled(@basket.plot, plot), now))
  @basket.plot = plot
}

// The list has one more entry, which says that this ticket's basket had this change now.
pub spec fn lists_change(
  list: [Correction],
  earlier: [Correction],
  ticket: Name,
  change: Change,
  now: Moment,
) -> Bool {
  list.last() is some(last)
    and list == earlier + [last]
    and (last.ticket, last.at, last.change) == (ticket, now, change)
}

// They're the same items, except perhaps for the one at this position.
pub spec fn differs_only_at<T: Exact + Equal>(items: [T], earlier: [T], position: Size) -> Bool {
  position < items.size
    and items.size == earlier.size
    and every index, was in earlier { index == position or items[index] == was }
}

// A Correction as a record lists it, and as version 1 of the state saved it. It has either both
// weights or both plots, and a withdrawn basket's new weight is 0.
pub data FlatCorrection {
  ticket: Name,
  at: Moment,
  old_grams: Grams? = none,
  new_grams: Int? = none,
  old_plot: Name? = none,
  new_plot: Name? = none,
}
  where match (old_grams, new_grams, old_plot, new_plot) {
    (some(_), some(grams), none, none) => grams == 0 or Grams.of(grams) is not none
    (none, none, some(_), some(_)) => true
    else => false
  }

pub FlatCorrection is Bytes

pub fn Correction.flatten(self) -> FlatCorrection {
  claim result.unflatten() == self
  claim (result.ticket, result.at) == (@ticket, @at) and match @change {
    :reweighed(was, grams) => result.old_grams == was and result.new_grams == grams
    :relabelled(was, plot) => result.old_plot == was and result.new_plot == plot
    :withdrawn(was) => result.old_grams == was and result.new_grams == 0
  }

  (ticket, at) = (@ticket, @at)
  match @change {
    :reweighed(old_grams, new_grams) => FlatCorrection { ticket, at, old_grams, new_grams }
    :relabelled(old_plot, new_plot) => FlatCorrection { ticket, at, old_plot, new_plot }
    :withdrawn(old_grams) => FlatCorrection { ticket, at, old_grams, new_grams: 0 }
  }
}

fn FlatCorrection.unflatten(self) -> Correction {
  change: Change = match (@old_grams, @new_grams, @old_plot, @new_plot) {
    (some(old_grams), some(0), _, _) => :withdrawn(old_grams)
    (some(old_grams), some(new_grams), _, _) => :reweighed(old_grams, new_grams)
    (_, _, some(old_plot), some(new_plot)) => :relabelled(old_plot, new_plot)
    else => panic("it has both weights or both plots")
  }

  Correction { ticket: @ticket, at: @at, change }
}

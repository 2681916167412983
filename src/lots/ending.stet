// A lot that has ended, whether or not it made tea.
part of lots

pub type Ending = finished | discarded(reason: Name) | cancelled

// A lot that has left the factory, just as it was then. If it didn't finish, its last stage is the
// one that was cut off.
pub type Ended { pub readonly lot: Lot, pub readonly at: Moment, pub readonly ending: Ending }
  claim (@ending is :finished) == (@lot.stage is :finished)
  claim if @ending is :finished { @lot.began.last() == @at }

pub Ended is Bytes

pub fn Ended.finished(take lot: Lot) -> Ended {
  proved require lot.stage is :finished

  Ended { at: lot.since(), lot, ending: :finished }
}

pub fn Ended.cut_off(take lot: Lot, at: Moment, ending: Ending) -> Ended {
  proved require lot.stage is not :finished and ending is not :finished

  Ended { lot, at, ending }
}

// The times that a lot has been promised on the machines.
import ./units { Name, show_day_time }

// A machine is taken from `from`, and is free again at `until`.
pub data Slot { machine: Name, from: Moment, until: Moment }

// A roller and a dryer are only ever booked together.
pub data Booking { roll: Slot, dry: Slot }

pub fn Slot.clashes_with(self, other: Slot) -> Bool {
  @machine == other.machine and @from < other.until and other.from < @until
}

pub fn Slot.show(self, now: Moment) -> Text { "{@machine} at {show_day_time(@from, now)}" }

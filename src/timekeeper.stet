// Keeps the factory's time. That's the system's, except that leaf goes on resting when the clock is
// set back. So the time then runs on ahead of the clock, until that catches up or the leaf is gone.

// If a clock has made up more than this while the worker was down, it was put right.
const longest_kept_lead = 24h

pub type Timekeeper { time: Moment, read_at: MonotonicTime }

// Carries on from a time that was saved when it was `lead` ahead of the clock. Nothing shows if the
// clock has been put right since, so this prefers to count too much, which gets a lot marked.
pub fn resume(saved: Moment, lead: Duration, clock: Moment, steady: MonotonicTime) -> Timekeeper {
  claim result.time >= saved

  was_put_right = lead > longest_kept_lead and clock >= saved
  Timekeeper { time: if was_put_right { clock } else { max(saved, clock + lead) }, read_at: steady }
}

pub fn Timekeeper.read(
  edit self,
  clock: Moment,
  steady: MonotonicTime,
  is_at_rest: Bool,
) -> Moment {
  // While there's leaf, all the time that has really passed is counted.
  claim @time == result and @read_at == steady
  claim is_at_rest or result >= old @time + (steady - old @read_at)

  // Any more than that only brings it up to the clock.
  claim result >= clock
  claim result == clock or result <= old @time + (steady - old @read_at)

  @time = if is_at_rest { clock } else { max(clock, @time + (steady - @read_at)) }
  @read_at = steady
  @time
}

// Keeps the factory's time. That's the system's, except that leaf goes on resting when the clock is
// set back. So the time then runs on ahead of the clock, until that catches up or the leaf is gone.

// If a clock has made up more than this while the worker was down, it was put right.
const longest_kept_lead = 24h

// Times are kept in whole minutes, so a smaller change of the clock is lost in their rounding.
const smallest_jump = 30s

pub type Timekeeper {
  time: Moment,
  read_at: MonotonicTime,
  // Whether its last step may not be the time that really passed.
  pub readonly has_jumped: Bool,
}

// Carries on from a time that was saved when it was `lead` ahead of the clock. Nothing shows if the
// clock has been put right since, or how long the worker was down if it has gone back since.
pub fn resume(saved: Moment, lead: Duration, clock: Moment, steady: MonotonicTime) -> Timekeeper {
  claim result.time >= saved
  claim result.has_jumped or result.time - clock < 30s

  was_put_right = lead > longest_kept_lead and clock >= saved
  Timekeeper {
    time: if was_put_right { clock } else { max(saved, clock + lead) },
    read_at: steady,
    has_jumped: lead >= smallest_jump or clock + lead < saved,
  }
}

pub fn Timekeeper.read(
  edit self,
  clock: Moment,
  steady: MonotonicTime,
  is_at_rest: Bool,
) -> Moment {
  // While there's leaf, all the time that has really passed is counted.
  claim @time == result and @read_at == steady
  claim is_at_rest or result >= old @time + (steady - old @read_at)

  // Any more than that only brings it up to the clock.
  claim result >= clock
  claim result == clock or result <= old @time + (steady - old @read_at)

  // The steady clock stops while the computer sleeps, so either may be right when they differ.
  claim @has_jumped == (result - (old @time + (steady - old @read_at)) >= 30s)

  steady_time = @time + (steady - @read_at)
  @time = if is_at_rest { clock } else { max(clock, steady_time) }
  @has_jumped = @time - steady_time >= smallest_jump
  @read_at = steady
  @time
}

import ./samples { dawn }

// `clock` is how far the system's clock is past the saved time.
fn time_down(lead: Duration, clock: Duration) -> Duration {
  resume(dawn, lead, dawn + clock, MonotonicTime.distant_past()).time - dawn
}

test time_down {
  0h, 3h     => 3h
  0h, -3h    => 0h
  24h, -23h  => 1h
  24h, 1h    => 25h
  25h, -24h  => 1h
  25h, 1h    => 1h
  25h, -100h => 0h
}

// The names, weights and times that every other module uses.
import zone

// A trough, a machine, a trial plot or a basket's ticket.
pub type Name = Text where is_name(it), "has to be letters, digits, '-', '_', '.' or '/'"

pub fn is_name(text: Str) -> Bool {
  not text.is_empty()
    and text.bytes.all(byte => byte.is_letter() or byte.is_digit() or byte is '-' | '_' | '.' | '/')
}

// These ranges are far beyond any factory's, and only keep nonsense out of the arithmetic.
pub type Grams = Int where 1 <= it <= 1_000_000_000
pub type Minutes = Int where 0 <= it <= 1_000_000

// Corrections can take a lot over any trough's load. This is ten million of the heaviest baskets.
pub type LotGrams = Int where 0 <= it <= 10_000_000_000_000_000

// Sri Lanka keeps this offset from UTC all year.
pub const estate_offset = 330m

pub fn minutes(count: Minutes) -> Duration { count * 1m }

pub fn show_time(at: Moment) -> Text { zone.format("%F %R", at + estate_offset) }

// A weekday only names a time that's within a few days of now, so any other gets its date.
pub fn show_day_time(at: Moment, now: Moment) -> Text {
  if (at - now).abs() <= 72h { zone.format("%a %R", at + estate_offset) } else { show_time(at) }
}

pub fn show_minutes(count: Int) -> Text {
  if count < 60 { "{count}m" } else { "{count / 60}h{(count % 60).zero_pad(2)}m" }
}

pub fn show_grams(grams: Int) -> Text { "{grams.with_commas()} g" }

expect show_time(Moment.epoch()) == "1970-01-01 05:30"
expect show_day_time(Moment.epoch() + 19h, Moment.epoch()) == "Fri 00:30"
expect show_minutes(59) == "59m" and show_minutes(65) == "1h05m"
expect show_grams(12_500) == "12,500 g"
expect is_name("TRI-2025/4") and not is_name("") and not is_name("a b") and not is_name("a\n")

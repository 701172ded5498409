// When a message was sent. A Moment alone would put some messages out of order, since it stops at
// microseconds and has no leap seconds.
import time

pub const examples = "2027-01-04T09:30:00Z or 2027-01-04T10:30:00+01:00"
const nanos_per_second = 1_000_000_000

// `nanos` have passed since `second` began. A leap second makes the one before it twice as long.
pub data Instant { second: Moment, nanos: Int = 0 }
Instant is Ordered

pub fn Instant.parse(text: Str) -> Instant? {
  stamp = time.Timestamp.parse(text) catch _ { return none }
  (seconds, nanos) = stamp.to_parts()

  // A Timestamp takes 23:59:60 for the second after it.
  leap = if text["yyyy-mm-ddThh:mm:".size..].starts_with("60") { 1 } else { 0 }
  Instant { second: Moment.from_seconds(seconds - leap), nanos: nanos + leap * nanos_per_second }
}

// This goes by the clock, so a leap second between the two adds nothing.
pub fn Instant.is_later_by_more_than(self, wait: Duration, earlier: Instant) -> Bool {
  (@second - earlier.second, @nanos) > (wait, earlier.nanos)
}

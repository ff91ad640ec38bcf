// A machine's own clock, which is read in nanoseconds. Its rate may change at any true millisecond.
import ./timing { largest_drift, ns_per_ms }

// How fast a clock runs, in parts per million. A slow one is negative.
pub type ClockError = Int where -largest_drift <= it <= largest_drift

// The offset is what it would have shown at time 0, if it had always run at its present rate.
pub data Crystal { error: ClockError, offset: Int = 0 }

pub spec fn Crystal.shows(self, time: Int) -> Int { @offset + time * (ns_per_ms + @error) }

// How much it has yet to gain at this time, before it shows this reading.
pub spec fn Crystal.left_until(self, reading: Int, time: Int) -> Int { reading - @shows(time) }

pub spec fn Crystal.first_shows(self, reading: Int, time: Int) -> Bool {
  @shows(time - 1) < reading <= @shows(time)
}

pub fn Crystal.read(self, now: Int) -> Int { @offset + now * (ns_per_ms + @error) }

// The true time at which it reaches this reading, at its present rate.
pub fn Crystal.time_of(self, reading: Int) -> Int {
  claim @first_shows(reading, result)

  (reading - @offset).ceil_div(ns_per_ms + @error)
}

pub fn Crystal.set_error(edit self, error: ClockError, now: Int) {
  // It doesn't jump.
  claim @error == error and @shows(now) == (old self).shows(now)

  @offset += now * (@error - error)
  @error = error
}

// While it keeps one rate, it gains no less than the slowest clock and no more than the fastest.
pub proof fn keeps_pace(clock: Crystal, drift: Int, from: Int, to: Int) {
  require clock.error.abs() <= drift and from <= to
  claim (to - from) * (ns_per_ms - drift)
    <= clock.shows(to) - clock.shows(from)
    <= (to - from) * (ns_per_ms + drift)
}

// Reads the times and numbers in a scenario's lines.
import time
import ./crystal { ClockError }
import ./disks { DiskId }
import ./network { Latency, Percent }
import ./timing { Drift, Period, Span, largest_drift }

// What is wrong with a line, whose number is added later.
pub data Mistake { message: Text }

fn expected(what: Str, found: Str) -> Mistake {
  Mistake { message: "expected {what}, but found `{found}`" }
}

pub fn span(word: Str) -> Span {
  duration = time.parse_duration(word) else fail expected("a time such as 1.5s", word)

  // Parsing rounds down to a microsecond, so stray nanoseconds only show in the time's negative.
  negative = time.parse_duration("-{word.trim_prefix("+").trim_prefix("-")}")
  if duration.micros() % 1000 != 0 or negative?.micros() != -duration.micros().abs() {
    fail expected("whole milliseconds", word)
  }

  Span.of(duration.ms()) else fail expected("a time from 0s to 10y", word)
}

pub fn period(word: Str) -> Period {
  Period.of(span(word)) else fail expected("at least 1ms", word)
}

pub fn latency(least: Span, most: Span) -> Latency {
  if least > most {
    fail Mistake { message: "the least latency is above the most" }
  }

  Latency { least, most }
}

fn number_of(unit: Str, word: Str, low: Int, high: Int) -> Int {
  claim if succeeds { low <= result <= high }

  if word.strip_suffix(unit) is some(digits) and digits.to_int() is some(n) and low <= n <= high {
    return n
  }

  fail expected("{low}{unit} to {high}{unit}", word)
}

pub fn drift(word: Str) -> Drift { number_of("ppm", word, 0, largest_drift) }

pub fn clock_error(word: Str) -> ClockError {
  number_of("ppm", word, -largest_drift, largest_drift)
}

pub fn percent(word: Str) -> Percent { number_of("%", word, 0, 100) }

// People number the disks from 1.
pub fn disk(word: Str) -> DiskId { number_of("", word, 1, 3) - 1 }

// Reads the times and numbers in a scenario's lines.
import time
import ./crystal { ClockError }
import ./disks { DiskId }
import ./network { Latency, Percent }
import ./timing { Drift, Period, Span, largest_drift }

// What is wrong with a line, whose number is added later.
pub data Mistake { message: Text }

fn expected(what: Str, found: Str) -> Mistake {
  Mistake { message: "expected {what}, but found `{found}`" }
}

type TimeWord = valid(Span) | not_a_time | too_fine | out_of_range

fn read_time(word: Str) -> TimeWord {
  duration = time.parse_duration(word) else return :not_a_time

  // Parsing rounds down to a microsecond, so stray nanoseconds only show in the time's negative.
  negative = time.parse_duration("-{word.trim_prefix("+").trim_prefix("-")}")
  if duration.micros() % 1000 != 0 or negative?.micros() != -duration.micros().abs() {
    return :too_fine
  }

  :valid(Span.of(duration.ms()) else return :out_of_range)
}

pub fn is_span(word: Str) -> Bool { read_time(word) is :valid(_) }

pub fn span(word: Str) -> Span {
  match read_time(word) {
    :valid(milliseconds) => milliseconds
    :not_a_time => fail expected("a time such as 1.5s", word)
    :too_fine => fail expected("whole milliseconds", word)
    :out_of_range => fail expected("a time from 0s to 10y", word)
  }
}

pub fn period(word: Str) -> Period {
  Period.of(span(word)) else fail expected("at least 1ms", word)
}

pub fn latency(least: Span, most: Span) -> Latency {
  if least > most {
    fail Mistake { message: "the least latency is above the most" }
  }

  Latency { least, most }
}

fn read_number(unit: Str, word: Str, low: Int, high: Int) -> Int? {
  digits = try word.strip_suffix(unit)
  number = try digits.to_int()
  if low <= number <= high { number } else { none }
}

fn number_of(unit: Str, word: Str, low: Int, high: Int) -> Int {
  claim if succeeds { low <= result <= high }

  read_number(unit, word, low, high) else fail expected("{low}{unit} to {high}{unit}", word)
}

pub fn drift(word: Str) -> Drift { number_of("ppm", word, 0, largest_drift) }

pub fn clock_error(word: Str) -> ClockError {
  number_of("ppm", word, -largest_drift, largest_drift)
}

pub fn is_percent(word: Str) -> Bool { read_number("%", word, 0, 100) is not none }

pub fn percent(word: Str) -> Percent { number_of("%", word, 0, 100) }

// People number the disks from 1.
pub fn disk(word: Str) -> DiskId { number_of("", word, 1, 3) - 1 }

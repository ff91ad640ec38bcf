// Reads a scenario from its text, which README.md describes.
import ./crystal { ClockError }
import ./disks { ServerId }
import ./forms { Line, link_words }
import ./network { Latency, Links }
import ./scenario { Cue, Fault, FaultKind, Request, Scenario }
import ./timing { Limits, Pace, Period, Settings, Span }
import ./values { Mistake, clock_error, disk, drift, latency, percent, period, span }

pub data Invalid { message: Text }

type Draft {
  names: List<Text> = [],
  clocks: List<ClockError> = [],
  limits: Limits = Limits {},
  pace: Pace = Pace {},
  takeover_wait: Span? = none,
  standby_watchdog: Period? = none,
  latency: Latency = Latency {},
  boot_time: Span = 30_000,
  length: Period? = none,
  cues: List<Cue> = [],
  given: Set<Text> = Set(),
}

// Fails with Invalid, or with WaitTooShort if the settings are well formed but unsafe.
pub fn parse(text: Str) -> Scenario {
  var draft = Draft {}, words = List<Str>()
  for index, line in text.lines() {
    words.clear()
    for word in line.cut('#').0.words() { words.push(word) }
    if words.is_empty() { continue }
    draft.read_line(words) catch mistake {
      fail Invalid { message: "line {index + 1}: {mistake.message}" }
    }
  }

  draft.finish()
}

fn Draft.finish(self) -> Scenario {
  if @names.is_empty() { fail Invalid { message: "there is no `servers` line" } }
  length = @length else fail Invalid { message: "there is no `run` line" }
  for id, error in @clocks {
    if error.abs() > @limits.drift {
      fail Invalid { message: "{@names[id]}'s clock is outside the drift of {@limits.drift}ppm" }
    }
  }

  if @standby_watchdog is some(timeout) and timeout < @limits.watchdog {
    fail Invalid { message: "`standby-watchdog` is shorter than `watchdog`" }
  }

  Scenario {
    names: @names,
    clocks: @clocks,
    settings: Settings(@limits, @pace, @takeover_wait, @standby_watchdog),
    latency: @latency,
    boot_time: @boot_time,
    length,
    cues: @cues,
  }
}

fn Draft.read_line(edit self, words: [Str]) {
  line = Line(words, @names)
  operands = line.operands()
  match line.form {
    :servers => @name_servers(operands)
    :clock => @clocks[@server(operands[0])] = clock_error(operands[1])
    :run => @length = period(operands[0])
    :watchdog => @limits.watchdog = period(operands[0])
    :standby_watchdog => @standby_watchdog = period(operands[0]) catch mistake {
      fail Mistake { message: "in `standby-watchdog`, {mistake.message}" }
    }
    :reset_delay => @limits.reset_delay = span(operands[0])
    :drift => @limits.drift = drift(operands[0])
    :takeover_wait => @takeover_wait = span(operands[0])
    :check_every => @pace.check_every = period(operands[0])
    :silence => @pace.silence = period(operands[0])
    :boot_time => @boot_time = span(operands[0])
    :latency => @latency = latency(span(operands[0]), span(operands[1]))
    :hand_over =>
      @cues.push(:request(Request { at: span(line.at()), server: @server(operands[0]) }))
    :stall => @add_fault(line, :stall(@server(operands[0])))
    :power_off => @add_fault(line, :power_cut(@server(operands[0])))
    :cut => @add_fault(line, :trouble(@links(operands), :lose(100)))
    :lose => @add_fault(line, :trouble(@links(operands[1..]), :lose(percent(operands[0]))))
    :repeat => @add_fault(line, :trouble(@links(operands[1..]), :repeat(percent(operands[0]))))
    :delay => @add_fault(line, :trouble(@links(operands[1..]), :delay(span(operands[0]))))
  }

  if line.form.is_setting() { @note_given(line) }
}

fn Draft.add_fault(edit self, line: Line, kind: FaultKind) {
  @cues.push(:fault(Fault { at: span(line.at()), lasts: period(line.lasts()), kind }))
}

// Each setting may be given once, and `clock` once for each server.
fn Draft.note_given(edit self, line: Line) {
  keyword = line.form.keyword
  setting = if line.form is :clock { "{keyword} {line.operands()[0]}" } else { "{keyword}" }
  if @given.has(setting) { fail Mistake { message: "`{setting}` is given twice" } }
  @given.add(setting)
}

fn Draft.name_servers(edit self, names: [Str]) {
  if Set.of(names.map(name => "{name}")).size < names.size {
    fail Mistake { message: "two servers have the same name" }
  }

  @names = names.map(name => "{name}")
  @clocks = List.filled(names.size, 0)
}

fn Draft.server(self, name: Str) -> ServerId {
  @names.find_where(known => known == name)
    else fail Mistake { message: "`{name}` isn't in a `servers` line above" }
}

fn Draft.links(self, words: [Str]) -> Links {
  found = link_words(words, @names) else panic("the line has its form")
  Links { server: found.server.map(name => @server(name)), disk: found.disk.map(disk) }
}

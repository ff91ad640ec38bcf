// Reads a scenario from its text, which README.md describes.
import time
import ./crystal { ClockError }
import ./disks { ServerId }
import ./network { Effect, Latency, Links }
import ./scenario { Cue, Fault, FaultKind, Request, Scenario }
import ./timing { Limits, Pace, Period, Settings, Span }
import ./values { Mistake, clock_error, disk, drift, latency, percent, period, span }

pub data Invalid { message: Text }

type Draft {
  names: List<Text> = [],
  clocks: List<ClockError> = [],
  limits: Limits = Limits {},
  pace: Pace = Pace {},
  takeover_wait: Span? = none,
  standby_watchdog: Period? = none,
  latency: Latency = Latency {},
  boot_time: Span = 30_000,
  length: Period? = none,
  cues: List<Cue> = [],
  given: Set<Text> = Set(),
}

// Fails with Invalid, or with WaitTooShort if the settings are well formed but unsafe.
pub fn parse(text: Str) -> Scenario {
  var draft = Draft {}
  for index, line in text.lines() {
    words = line.cut('#').0.words().list()
    if words.is_empty() { continue }
    draft.read_line(words) catch mistake {
      fail Invalid { message: "line {index + 1}: {mistake.message}" }
    }
  }

  draft.finish()
}

fn Draft.finish(self) -> Scenario {
  if @names.is_empty() { fail Invalid { message: "there is no `servers` line" } }
  length = @length else fail Invalid { message: "there is no `run` line" }
  for id, error in @clocks {
    if error.abs() > @limits.drift {
      fail Invalid { message: "{@names[id]}'s clock is outside the drift of {@limits.drift}ppm" }
    }
  }

  if @standby_watchdog is some(timeout) and timeout < @limits.watchdog {
    fail Invalid { message: "`standby-watchdog` is shorter than `watchdog`" }
  }

  Scenario {
    names: @names,
    clocks: @clocks,
    settings: Settings(@limits, @pace, @takeover_wait, @standby_watchdog),
    latency: @latency,
    boot_time: @boot_time,
    length,
    cues: @cues,
  }
}

fn Draft.read_line(edit self, words: [Str]) {
  match words {
    ["at", at, "for", lasts, ..] => {
      kind = @fault_kind(words[4..]) else fail misshapen(words)
      @cues.push(:fault(Fault { at: span(at), lasts: period(lasts), kind }))
      return
    }
    ["at", at, "hand-over", name] => {
      @cues.push(:request(Request { at: span(at), server: @server(name) }))
      return
    }
    ["servers", _, _, ..] => @name_servers(words[1..])
    ["clock", name, error] => @clocks[@server(name)] = clock_error(error)
    ["run", word] => @length = period(word)
    ["watchdog", word] => @limits.watchdog = period(word)
    ["standby-watchdog", word] => @standby_watchdog = period(word) catch mistake {
      fail Mistake { message: "in `standby-watchdog`, {mistake.message}" }
    }
    ["reset-delay", word] => @limits.reset_delay = span(word)
    ["drift", word] => @limits.drift = drift(word)
    ["takeover-wait", word] => @takeover_wait = span(word)
    ["check-every", word] => @pace.check_every = period(word)
    ["silence", word] => @pace.silence = period(word)
    ["boot-time", word] => @boot_time = span(word)
    ["latency", least, most] => @latency = latency(span(least), span(most))
    else => fail misshapen(words)
  }

  setting = if words is ["clock", name, _] { "clock {name}" } else { "{words[0]}" }
  if @given.has(setting) { fail Mistake { message: "`{setting}` is given twice" } }
  @given.add(setting)
}

// What to say of a line that has no known form. If it names a setting or a fault, it's told how
// that is written.
fn misshapen(words: [Str]) -> Mistake {
  first = words[0]
  is_timed = first is "at" | "for" or time.parse_duration(first) is not none
  form = if is_timed {
    words.filter_map(fault_form).first()
  } else {
    setting_form(first) else fault_form(first)
  }

  message = match words {
    _ if form is some(known) => "expected {known}"
    ["at", _, "for", _, _, ..] => "`{words[4..].join(" ")}` isn't a fault"
    ["at", ..] => "expected `at TIME for TIME FAULT`"
    else => "`{words.join(" ")}` isn't a setting or a fault"
  }

  Mistake { message }
}

fn setting_form(word: Str) -> Text? {
  match word {
    "servers" => "`servers NAME NAME...`, since there have to be at least two servers"
    "run" | "watchdog" | "standby-watchdog" | "reset-delay" | "takeover-wait" | "check-every"
      | "silence" | "boot-time" => "`{word} TIME`"
    "drift" => "`drift Nppm`"
    "latency" => "`latency TIME TIME`"
    "clock" => "`clock SERVER Nppm`"
    else => none
  }
}

fn fault_form(word: Str) -> Text? {
  links = "LINKS`, where LINKS is nothing, `SERVER`, `disk N` or `SERVER disk N`"
  match word {
    "hand-over" => "`at TIME hand-over SERVER`"
    "stall" | "power-off" => "`at TIME for TIME {word} SERVER`"
    "cut" => "`at TIME for TIME cut {links}"
    "lose" | "repeat" => "`at TIME for TIME {word} N% {links}"
    "delay" => "`at TIME for TIME delay TIME {links}"
    else => none
  }
}

fn Draft.name_servers(edit self, names: [Str]) {
  if Set.of(names.map(name => "{name}")).size < names.size {
    fail Mistake { message: "two servers have the same name" }
  }

  @names = names.map(name => "{name}")
  @clocks = List.filled(names.size, 0)
}

fn Draft.server(self, name: Str) -> ServerId {
  @names.find_where(known => known == name)
    else fail Mistake { message: "`{name}` isn't in a `servers` line above" }
}

// Returns none if the words don't have the form of any fault.
fn Draft.fault_kind(self, words: [Str]) -> FaultKind? {
  match words {
    ["stall", name] => :stall(@server(name))
    ["power-off", name] => :power_cut(@server(name))
    ["cut", ..] => :trouble(try @links(words[1..]), :lose(100))
    ["lose" | "repeat" | "delay", amount, ..] => {
      effect = effect_of(words[0], amount) catch mistake {
        // The amount isn't to blame if it was left out, or other words are out of place.
        if amount == "disk" or @names.has(amount) or @links(words[2..]) is none { return none }
        fail mistake
      }

      :trouble(try @links(words[2..]), effect)
    }
    else => none
  }
}

fn effect_of(fault: Str, amount: Str) -> Effect {
  match fault {
    "lose" => :lose(percent(amount))
    "repeat" => :repeat(percent(amount))
    else => :delay(span(amount))
  }
}

fn Draft.links(self, words: [Str]) -> Links? {
  match words {
    [] => Links {}
    [name] if name != "disk" or @names.has(name) => Links { server: @server(name) }
    ["disk", number] => Links { disk: disk(number) }
    [name, "disk", number] => Links { server: @server(name), disk: disk(number) }
    else => none
  }
}

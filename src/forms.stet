// The forms of a scenario's lines. One table decides both which lines are accepted, and what a line
// with words missing or left over is told.
import time
import ./values { Mistake, is_percent, is_span }

// The timed lines come first, since a long scenario is mostly those.
pub table Form     | opening: Opening | keyword: Str       | operands: [Operand] {
  hand_over        | :at              | "hand-over"        | [:server]
  stall            | :at_for          | "stall"            | [:server]
  power_off        | :at_for          | "power-off"        | [:server]
  cut              | :at_for          | "cut"              | [:links]
  lose             | :at_for          | "lose"             | [:share, :links]
  repeat           | :at_for          | "repeat"           | [:share, :links]
  delay            | :at_for          | "delay"            | [:extra_time, :links]
  servers          | :nothing         | "servers"          | [:names]
  clock            | :nothing         | "clock"            | [:server, :ppm]
  run              | :nothing         | "run"              | [:time]
  watchdog         | :nothing         | "watchdog"         | [:time]
  standby_watchdog | :nothing         | "standby-watchdog" | [:time]
  reset_delay      | :nothing         | "reset-delay"      | [:time]
  drift            | :nothing         | "drift"            | [:ppm]
  takeover_wait    | :nothing         | "takeover-wait"    | [:time]
  check_every      | :nothing         | "check-every"      | [:time]
  silence          | :nothing         | "silence"          | [:time]
  boot_time        | :nothing         | "boot-time"        | [:time]
  latency          | :nothing         | "latency"          | [:time, :time]
}

// The words before the keyword.
pub table Opening | word_count: Size | shown: Str {
  nothing         | 0                | ""
  at              | 2                | "at TIME "
  at_for          | 4                | "at TIME for TIME "
}

// `names` and `links` take the rest of the line, and each of the others is one word.
pub table Operand | shown: Str     | note: Str = "" {
  time            | "TIME"
  ppm             | "Nppm"
  server          | "SERVER"
  share           | "N%"
  extra_time      | "TIME"
  names           | "NAME NAME..." | ", since there have to be at least two servers"
  links           | "LINKS"        | about_links
}

const about_links = ", where LINKS is nothing, `SERVER`, `disk N` or `SERVER disk N`"

// A line that has this form. Its values have yet to be read, and may be wrong.
pub type Line { pub readonly form: Form, words: [Str] }

// `servers` has the names that the scenario has given so far.
pub fn Line.new(words: [Str], servers: [Text]) -> Line {
  from words

  opening: Opening = match words {
    ["at", _, "for", _, ..] => :at_for
    ["at", _, ..] => :at
    else => :nothing
  }

  keyword = words.get(opening.word_count) else fail misshapen(words)
  form = form_named(keyword) else fail misshapen(words)
  line = Line { form, words }
  if form.opening != opening or not line.has_operands(servers) { fail misshapen(words) }
  line
}

// The time after `at`.
pub fn Line.at(self) -> Str { @words[1] }

// The time after `for`.
pub fn Line.lasts(self) -> Str { @words[3] }

// The words after the keyword.
pub fn Line.operands(self) -> [Str] { @words[@form.opening.word_count + 1..] }

fn form_named(keyword: Str) -> Form? { try Form.all.first_where(form => form.keyword == keyword) }

fn Line.has_operands(self, servers: [Text]) -> Bool {
  words = @operands()
  for at, operand in @form.operands {
    match operand {
      :names => return words.size >= at + 2
      :links => return link_words(words[at..], servers) is not none
      :time | :ppm | :server | :share | :extra_time => if at == words.size
          or operand.is_left_out(words[at], servers) {
        return false
      }
    }
  }

  words.size == @form.operands.size
}

// An amount was left out if LINKS begins in its place, as in `lose north`. But a server may be
// named like an amount, and then the word is taken for the amount.
fn Operand.is_left_out(self, word: Str, servers: [Text]) -> Bool {
  match self {
    :share => begins_links(word, servers) and not is_percent(word)
    :extra_time => begins_links(word, servers) and not is_span(word)
    :time | :ppm | :server | :names | :links => false
  }
}

fn begins_links(word: Str, servers: [Text]) -> Bool { word == "disk" or servers.has(word) }

pub data LinkWords { server: Str? = none, disk: Str? = none }

// Returns none if the words don't have the form of LINKS.
pub fn link_words(words: [Str], servers: [Text]) -> LinkWords? {
  match words {
    [] => LinkWords {}
    [server] if server != "disk" or servers.has(server) => LinkWords { server }
    ["disk", disk] => LinkWords { disk }
    [server, "disk", disk] => LinkWords { server, disk }
    else => none
  }
}

// What to say of a line that has no known form.
fn misshapen(words: [Str]) -> Mistake {
  message = match words {
    _ if intended_form(words) is some(form) => "expected {form.description()}"
    ["at", _, "for", _, _, ..] => "`{words[4..].join(" ")}` isn't a fault"
    ["at", ..] => "expected `at TIME for TIME FAULT`"
    else => "`{words.join(" ")}` isn't a setting or a fault"
  }

  Mistake { message }
}

// A line that begins with any part of an opening may have its keyword anywhere.
fn intended_form(words: [Str]) -> Form? {
  first = words[0]
  is_timed = first is "at" | "for" or time.parse_duration(first) is not none
  if not is_timed { return form_named(first) }
  try words.filter_map(form_named).first_where(form => not form.is_setting())
}

pub fn Form.is_setting(self) -> Bool { @opening is :nothing }

fn Form.description(self) -> Text {
  operands = @operands.map(operand => operand.shown).join(" ")
  notes = @operands.map(operand => operand.note).join("")
  "`{@opening.shown}{@keyword} {operands}`{notes}"
}

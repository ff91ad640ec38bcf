import ./forms { Form }
import ./testing/storms { Storm, file_of }
import ./timing { WaitTooShort }

const start = "servers north south\nrun 1m\n"

test "every setting is read" {
  text = """
    # A comment, and then a blank line.

    servers north south east  # Another comment.
    run 1h30m
    clock south -40ppm
    clock east +50ppm
    watchdog 2s
    standby-watchdog 3s
    reset-delay 250ms
    drift 50ppm
    takeover-wait 4.5s
    check-every 400ms
    silence 1.2s
    boot-time 0s
    latency 2ms 9ms
    """
  limits = Limits { watchdog: 2000, reset_delay: 250, drift: 50 }
  scenario = parse(text)
  expect scenario.names == ["north", "south", "east"] and scenario.clocks == [0, -40, 50]
  expect scenario.settings.limits == limits and scenario.settings.takeover_wait == 4500
  expect scenario.settings.standby_watchdog == 3000
  expect scenario.settings.pace == Pace { check_every: 400, silence: 1200 }
  expect scenario.latency == Latency { least: 2, most: 9 }
  expect scenario.boot_time == 0 and scenario.length == 5_400_000
}

test "the standby-watchdog defaults to the scenario's watchdog, and can only be given once" {
  expect parse("{start}watchdog 8s").settings.standby_watchdog == 8000
  expect complaint("{start}standby-watchdog 1m\nstandby-watchdog 1m")
    == "line 4: `standby-watchdog` is given twice"
}

fn kind_of(fault: Str) -> FaultKind {
  [:fault(read)] = parse("{start}at 2s for 3s {fault}").cues else panic("there is one fault")
  expect read.at == 2000 and read.lasts == 3000
  read.kind
}

test "every fault is read" {
  expect kind_of("stall south") == :stall(1)
  expect kind_of("power-off north") == :power_cut(0)
  expect kind_of("cut") == :trouble(Links {}, :lose(100))
  expect kind_of("lose 30% south") == :trouble(Links { server: 1 }, :lose(30))
  expect kind_of("repeat 5% disk 3") == :trouble(Links { disk: 2 }, :repeat(5))
  expect kind_of("delay 2s north disk 1") == :trouble(Links { server: 0, disk: 0 }, :delay(2000))
}

test "a server may be named like a disk or an amount" {
  cues = parse("servers disk 2s\nrun 1m\nat 0s for 1s cut disk\nat 0s for 1s delay 2s 2s").cues
  [:fault(cut), :fault(delay)] = cues else panic("there are two faults")
  expect [cut.kind, delay.kind]
    == [:trouble(Links { server: 0 }, :lose(100)), :trouble(Links { server: 1 }, :delay(2000))]
}

test "a request for a handover is read, and keeps its place among the faults" {
  expect parse("{start}at 2s hand-over south\nat 2s for 3s stall south").cues == [
    :request(Request { at: 2000, server: 1 }),
    :fault(Fault { at: 2000, kind: :stall(1), lasts: 3000 }),
  ]
}

test "a short wait is refused, even if the limits come after it" {
  expect parse("{start}takeover-wait 12s\ndrift 0ppm\nwatchdog 6s") fails WaitTooShort {
    wait: 12_000,
    worst_case_reset: 13_000,
  }
}

test "a reset delay isn't rounded down so that a short wait is accepted" {
  expect complaint("{start}reset-delay 900ns\ndrift 0ppm\ntakeover-wait 10s")
    == "line 3: expected whole milliseconds, but found `900ns`"
}

test "a generated scenario reads back the same, unless its wait is made too short" (storm: Storm) {
  scenario = storm.scenario()
  text = file_of(scenario)
  expect parse(text) == scenario

  wait = scenario.settings.takeover_wait
  least = wait - storm.timing.extra_wait
  hurried = text.replace("takeover-wait {wait}ms", "takeover-wait {least - 1}ms")
  expect parse(hurried) fails WaitTooShort { .. }
}

fn complaint(text: Str) -> Text {
  _ = parse(text) catch Invalid(invalid) { return invalid.message }
  "none"
}

test "a mistake in a line is reported with its number" {
  (line, message) = each(
    ("watchdog", "expected `watchdog TIME`"),
    ("reset delay 1s", "`reset delay 1s` isn't a setting or a fault"),
    ("watchdog 5", "expected a time such as 1.5s, but found `5`"),
    ("watchdog 0s", "expected at least 1ms, but found `0s`"),
    ("watchdog 1.5ms", "expected whole milliseconds, but found `1.5ms`"),
    ("standby-watchdog 0s", "in `standby-watchdog`, expected at least 1ms, but found `0s`"),
    ("reset-delay -1s", "expected a time from 0s to 10y, but found `-1s`"),
    ("reset-delay 11y", "expected a time from 0s to 10y, but found `11y`"),
    ("drift -1ppm", "expected 0ppm to 500000ppm, but found `-1ppm`"),
    ("latency 2ms 1ms", "the least latency is above the most"),
    ("run 2m", "`run` is given twice"),
    ("servers a b", "`servers` is given twice"),
    ("clock west 1ppm", "`west` isn't in a `servers` line above"),
    ("at 1s stall north", "expected `at TIME for TIME stall SERVER`"),
    ("at 1s for 1s", "expected `at TIME for TIME FAULT`"),
    ("at 1s hand-over", "expected `at TIME hand-over SERVER`"),
    ("at 1s hand-over south for 1s", "expected `at TIME hand-over SERVER`"),
    ("at 1s for 1s hand-over south", "expected `at TIME hand-over SERVER`"),
    ("at 1s for 1s melt north", "`melt north` isn't a fault"),
    ("at 1s for 1s lose 101%", "expected 0% to 100%, but found `101%`"),
    ("at 1s for 1s cut disk 4", "expected 1 to 3, but found `4`"),
    ("at 1s for 1s cut a b", "expected `at TIME for TIME cut LINKS`{about_links}"),
  )

  expect complaint("{start}{line}") == "line 3: {message}"
}

test "of two mistakes in a fault, the form comes first, then the links, the amount and the times" {
  (line, message) = each(
    ("at x for 1s lose y west disk", "expected `at TIME for TIME lose N% LINKS`{about_links}"),
    ("at x for 1s lose y west disk 4", "`west` isn't in a `servers` line above"),
    ("at x for 1s lose y north disk 4", "expected 1 to 3, but found `4`"),
    ("at x for 1s lose y north disk 3", "expected 0% to 100%, but found `y`"),
    ("at x for 0s lose 1% north disk 3", "expected a time such as 1.5s, but found `x`"),
  )

  expect complaint("{start}{line}") == "line 3: {message}"
}

test "a server's name is only taken for an amount if it's a valid one" {
  (fault, form) = each(("delay 11y", "delay TIME"), ("lose 101%", "lose N%"))
  expect complaint("servers 11y 101%\nrun 1m\nat 0s for 1s {fault}")
    == "line 3: expected `at TIME for TIME {form} LINKS`{about_links}"
}

const about_links = ", where LINKS is nothing, `SERVER`, `disk N` or `SERVER disk N`"

// Each kind of line but `servers`, with the word that names it, and its form.
const samples: List<(Text, Text, Text)> = [
  ("run 1m", "run", "`run TIME`"),
  ("watchdog 5s", "watchdog", "`watchdog TIME`"),
  ("standby-watchdog 5s", "standby-watchdog", "`standby-watchdog TIME`"),
  ("reset-delay 1s", "reset-delay", "`reset-delay TIME`"),
  ("drift 5ppm", "drift", "`drift Nppm`"),
  ("takeover-wait 1m", "takeover-wait", "`takeover-wait TIME`"),
  ("check-every 1s", "check-every", "`check-every TIME`"),
  ("silence 3s", "silence", "`silence TIME`"),
  ("boot-time 1s", "boot-time", "`boot-time TIME`"),
  ("latency 1ms 2ms", "latency", "`latency TIME TIME`"),
  ("clock north 5ppm", "clock", "`clock SERVER Nppm`"),
  ("at 1s hand-over north", "hand-over", "`at TIME hand-over SERVER`"),
  ("at 1s for 2s stall north", "stall", "`at TIME for TIME stall SERVER`"),
  ("at 1s for 2s power-off north", "power-off", "`at TIME for TIME power-off SERVER`"),
  ("at 1s for 2s cut north disk 2", "cut", "`at TIME for TIME cut LINKS`"),
  ("at 1s for 2s lose 5% north disk 2", "lose", "`at TIME for TIME lose N% LINKS`"),
  ("at 1s for 2s repeat 5% north disk 2", "repeat", "`at TIME for TIME repeat N% LINKS`"),
  ("at 1s for 2s delay 1s north disk 2", "delay", "`at TIME for TIME delay TIME LINKS`"),
]

test "every form has a sample" {
  expect Set.of(samples.map(sample => sample.1) + ["servers"])
    == Set.of(Form.all.map(form => "{form.keyword}"))
}

// The line with any one run of its words left out, or with a word added anywhere after its first.
fn slips_in(line: Str) -> List<Text> {
  words = line.words().map(word => "{word}")
  var slips = List<Text>()
  for from in 0..words.size {
    for to in from + 1..=words.size {
      slips.push([words[..from].join(" "), words[to..].join(" ")].join(" "))
    }

    for extra in ["x", "1s", "south"] {
      slips.push("{words[..=from].join(" ")} {extra} {words[from + 1..].join(" ")}")
    }
  }

  slips
}

test "any setting or fault with words missing or left over gets its line number and its form" {
  (line, keyword, form) = each(samples)
  rest = if keyword == "run" { "" } else { "run 1m" }
  expect complaint("servers north south\n{line}\n{rest}") == "none"
  wanted = "line 2: expected {form}{if form.contains("LINKS") { about_links } else { "" }}"
  for slip in slips_in(line) {
    if not slip.words().has(keyword) { continue }
    message = complaint("servers north south\n{slip}\n{rest}")

    // What is left may still be a fault, or have the disk's number as its server or its amount.
    if form.contains("LINKS") and slip.starts_with("at 1s for 2s {keyword}") {
      if message == "none" or message.contains("`2`") { continue }
    }

    expect message == wanted
  }
}

test "any time that standby-watchdog can't have gets an error that names it" (below: Span) {
  word = each("{below % 5000}ms", "0s", "-{below + 1}ms", "{below}.5ms", "{below}", "11y")
  expect complaint("{start}standby-watchdog {word}").contains("`standby-watchdog`")
}

type PartOfMillisecond = Int where 0 <= it < 1_000_000

test "a time is read exactly, or refused if it isn't whole milliseconds" (
  whole: Span,
  extra_ns: PartOfMillisecond,
) {
  ns = each(0, extra_ns % 1000, extra_ns)
  fraction = ns.zero_pad(6)
  in_seconds = "{whole / 1000}.{(whole % 1000).zero_pad(3)}{fraction}"
  word = each(
    "{whole}.{fraction}ms",
    "{whole * 1_000_000 + ns}ns",
    "{whole / 86_400_000}d{whole % 86_400_000}ms{ns}ns",
    "+{in_seconds}s",
    "PT{in_seconds}S",
  )

  text = "{start}reset-delay {word}"
  if ns == 0 {
    expect parse(text).settings.limits.reset_delay == whole
  } else {
    expect complaint(text) == "line 3: expected whole milliseconds, but found `{word}`"
  }
}

test "a scenario needs two servers, a length, and clocks within its drift" {
  expect complaint("") == "there is no `servers` line"
  expect complaint(each("servers", "servers a"))
    == "line 1: expected `servers NAME NAME...`, since there have to be at least two servers"
  expect complaint("servers a b a") == "line 1: two servers have the same name"
  expect complaint("servers a b") == "there is no `run` line"
  expect complaint("{start}clock south -101ppm") == "south's clock is outside the drift of 100ppm"
}

test "a damaged scenario is read or refused, and never panics" (position: u16, byte: u8) {
  var bytes = copy "{start}clock north 9ppm\nat 1s for 2.5s lose 9% south disk 2".bytes
  bytes[Int(position) % bytes.size] = byte
  _ = parse(bytes.utf8_lossy()) catch _ { return }
}

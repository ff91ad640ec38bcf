// Generated scenarios, for the tests of whole runs. Their times are about a hundredth of the usual
// ones, so that a test can look at every millisecond.
import ../disks { DiskId }
import ../network { Links }
import ../scenario { Cue, Fault, FaultKind, Request, Scenario, cues_of }
import ./draws { Harm, Lasting, Seat, UpTo }
import ./sites { Site }
import ./timings { Timing, patient_timing, sound_timing }

type LinkHarm = Harm<1, 200>

type Mishap =
  | stall(Seat)
  | power_cut(Seat)
  | one_link(Seat, DiskId, LinkHarm)
  | server_links(Seat, LinkHarm)
  | disk_links(DiskId, LinkHarm)
  | every_link(LinkHarm)

data Blow { at: UpTo<2000>, lasts: Lasting<200>, mishap: Mishap }

// Hundreds of repeats at once make millions of packets, so test/run.sh tries those.
type Blows = List<Blow> where it.size <= 32

// A request for a handover.
data Ask { at: UpTo<2000>, server: Seat }

pub data Storm { timing: Timing, site: Site, blows: Blows, asks: List<Ask>, seed: Int }

pub const storm_length = 3500

// The same faults under the drawn settings, sound, patient and hasty ones, and ones with no slack.
pub fn Storm.variants(self) -> List<Storm> {
  hasty = Timing { ..sound_timing, silence: 12 }
  instant = Timing { ..sound_timing, reset_delay: 0, drift: 0, boot_time: 0 }
  [@timing, sound_timing, patient_timing, hasty, instant].map(timing => Storm { ..self, timing })
}

pub fn Storm.faults(self) -> List<Fault> {
  count = @site.server_count()
  @blows.map(blow => Fault { at: blow.at, lasts: blow.lasts, kind: blow.mishap.kind(count) })
}

pub fn Storm.scenario(self) -> Scenario {
  count = @site.server_count()
  requests = @asks.map(ask => Cue.request(Request { at: ask.at, server: ask.server % count }))
  Scenario {
    names: @site.names(),
    clocks: @site.clocks(@timing.drift),
    settings: @timing.settings(),
    latency: @timing.latency(),
    boot_time: @timing.boot_time,
    length: storm_length,
    cues: cues_of(@faults()) + requests,
  }
}

fn Mishap.kind(self, count: Int) -> FaultKind {
  match self {
    :stall(seat) => :stall(seat % count)
    :power_cut(seat) => :power_cut(seat % count)
    :one_link(seat, disk, harm) => :trouble(Links { server: seat % count, disk }, harm.effect())
    :server_links(seat, harm) => :trouble(Links { server: seat % count }, harm.effect())
    :disk_links(disk, harm) => :trouble(Links { disk }, harm.effect())
    :every_link(harm) => :trouble(Links {}, harm.effect())
  }
}

// Writes a scenario as a user would.
pub fn file_of(scenario: Scenario) -> Text {
  settings = scenario.settings
  var lines: List<Text> = [
    "servers {scenario.names.join(" ")}",
    "run {scenario.length}ms",
    "watchdog {settings.limits.watchdog}ms",
    "standby-watchdog {settings.standby_watchdog}ms",
    "reset-delay {settings.limits.reset_delay}ms",
    "drift {settings.limits.drift}ppm",
    "takeover-wait {settings.takeover_wait}ms",
    "check-every {settings.pace.check_every}ms",
    "silence {settings.pace.silence}ms",
    "boot-time {scenario.boot_time}ms",
    "latency {scenario.latency.least}ms {scenario.latency.most}ms",
  ]

  for id, name in scenario.names { lines.push("clock {name} {scenario.clocks[id]}ppm") }
  for cue in scenario.cues { lines.push(line_for(cue, scenario.names)) }
  lines.join("\n")
}

fn line_for(cue: Cue, names: [Text]) -> Text {
  match cue {
    :fault(fault) => "at {fault.at}ms for {fault.lasts}ms {words_for(fault.kind, names)}"
    :request(request) => "at {request.at}ms hand-over {names[request.server]}"
  }
}

fn words_for(kind: FaultKind, names: [Text]) -> Text {
  match kind {
    :stall(id) => "stall {names[id]}"
    :power_cut(id) => "power-off {names[id]}"
    :trouble(links, effect) => {
      server = links.server.map(id => " {names[id]}") else ""
      disk = links.disk.map(id => " disk {id + 1}") else ""
      match effect {
        :lose(percent) => "lose {percent}%{server}{disk}"
        :repeat(percent) => "repeat {percent}%{server}{disk}"
        :delay(extra) => "delay {extra}ms{server}{disk}"
      }
    }
  }
}

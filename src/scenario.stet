// Everything that a run depends on, apart from its seed.
import ./crystal { ClockError }
import ./disks { ServerId }
import ./network { Effect, Latency, Links }
import ./timing { Period, Settings, Span }

pub type FaultKind = stall(ServerId) | power_cut(ServerId) | trouble(Links, Effect)

pub data Fault { at: Span, kind: FaultKind, lasts: Period }

// Asks this server to take the room.
pub data Request { at: Span, server: ServerId }

// Something that the scenario has happen at a given time.
pub type Cue = fault(Fault) | request(Request)

pub fn Cue.at(self) -> Span {
  match self {
    :fault(fault) => fault.at
    :request(request) => request.at
  }
}

pub data Scenario {
  names: List<Text>,
  clocks: List<ClockError>,  // One for each name.
  settings: Settings,
  latency: Latency,
  boot_time: Span,
  length: Period,
  cues: List<Cue>,  // Those that have the same time are played in this order.
}

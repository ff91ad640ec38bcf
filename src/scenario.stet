// Everything that a run depends on, apart from its seed.
import ./crystal { ClockError }
import ./disks { ServerId }
import ./network { Effect, Latency, Links }
import ./timing { Period, Settings, Span }

pub type FaultKind = stall(ServerId) | power_cut(ServerId) | trouble(Links, Effect)

pub data Fault { at: Span, kind: FaultKind, lasts: Period }

pub data Scenario {
  names: List<Text>,
  clocks: List<ClockError>,  // One for each name.
  settings: Settings,
  latency: Latency,
  boot_time: Span,
  length: Period,
  faults: List<Fault>,
}

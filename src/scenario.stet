// Everything that a run depends on, apart from its seed.
import ./crystal { ClockError }
import ./disks { ServerId }
import ./network { Effect, Latency, Links }
import ./timing { Period, Settings, Span }

pub type FaultKind =
  | stall(ServerId)
  | power_cut(ServerId)
  | trouble(Links, Effect)
  | hand_over(ServerId)  // A request to take the room, which is played in turn with the faults.

pub data Fault { at: Span, kind: FaultKind, lasts: Span }
  where (lasts == 0) == (kind is :hand_over(_))

pub data Scenario {
  names: List<Text>,
  clocks: List<ClockError>,  // One for each name.
  settings: Settings,
  latency: Latency,
  boot_time: Span,
  length: Period,
  faults: List<Fault>,
}

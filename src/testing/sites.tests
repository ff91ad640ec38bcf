// The servers of a generated run.
import ../crystal { ClockError }
import ../network { Latency }
import ../scenario { Fault, Scenario, cues_of }
import ../timing { Drift, Limits, Pace, Period, Settings }
import ./draws { Seat, Tilt }

// Two to four servers, and their clocks.
pub data Site { spares: Seat, tilts: [Tilt; 4] }

pub fn Site.server_count(self) -> Int { 2 + @spares % 3 }

pub fn Site.names(self) -> List<Text> { List.filled_by(@server_count(), id => "s{id}") }

pub fn Site.clocks(self, drift: Drift) -> List<ClockError> {
  List.filled_by(@server_count(), id => @tilts[id] * drift)
}

// A run with the default timings.
pub fn Site.scenario(self, length: Period, faults: [Fault]) -> Scenario {
  Scenario {
    names: @names(),
    clocks: @clocks(Limits {}.drift),
    settings: Settings(Limits {}, Pace {}),
    latency: Latency {},
    boot_time: 30_000,
    length,
    cues: cues_of(faults),
  }
}

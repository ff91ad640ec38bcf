// What happened in a run, in true time.
import ./disks { ServerId }
import ./scenario { Fault }
import ./server { Role }

pub type ResetCause = stop_order | missed_checks

pub type Event =
  | fault(Fault)
  | became(ServerId, Role)
  | reset(ServerId, ResetCause)
  | booted(ServerId)

// It includes `from` and not `to`.
pub data Interval { from: Int, to: Int }

pub fn Interval.length(self) -> Int { @to - @from }

pub data Ownership { owner: ServerId, interval: Interval }

pub type History {
  pub readonly events: List<(Int, Event)> = [],
  pub readonly ownerships: List<Ownership> = [],
  pub readonly gaps: List<Interval> = [],
}

pub fn History.new() -> History { History {} }

pub fn History.add_event(edit self, time: Int, event: Event) { @events.push((time, event)) }

pub fn History.add_ownership(edit self, owner: ServerId, interval: Interval) {
  if edit @ownerships.last() is some(last)
      and last.owner == owner
      and last.interval.to == interval.from {
    last.interval.to = interval.to
  } else {
    @ownerships.push(Ownership { owner, interval })
  }
}

pub fn History.add_gap(edit self, interval: Interval) {
  if edit @gaps.last() is some(last) and last.to == interval.from {
    last.to = interval.to
  } else {
    @gaps.push(interval)
  }
}

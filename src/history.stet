// What happened in a run, in true time.
import ./disks { ServerId }
import ./handovers { Handovers }
import ./machine { ResetCause }
import ./scenario { Fault }
import ./server { Role }

pub type Event =
  | fault(Fault)
  | asked(ServerId)  // It was asked to take the room.
  | became(ServerId, Role, was: Role)
  | reset(ServerId, ResetCause)
  | booted(ServerId)

// It includes `from` and not `to`.
pub data Interval { from: Int, to: Int }

pub fn Interval.length(self) -> Int { @to - @from }

pub spec fn Interval.has(self, time: Int) -> Bool { @from <= time < @to }

pub data Ownership { owner: ServerId, interval: Interval }

pub type History {
  pub readonly events: List<(Int, Event)> = [],
  pub readonly ownerships: List<Ownership> = [],
  pub readonly gaps: List<Interval> = [],
  pub handovers: Handovers = Handovers(),

  // Every millisecond before this has been recorded.
  pub readonly end: Int = 0,
}
  claim @end >= 0
  claim every held in @ownerships { 0 <= held.interval.from < held.interval.to <= @end }
  claim every gap in @gaps { 0 <= gap.from < gap.to <= @end }

  // The gaps are in order, and each is listed in one piece.
  claim every at in 1..@gaps.size { @gaps[at - 1].to < @gaps[at].from }

  // Their lengths add up to the number of milliseconds that are in any of them.
  claim @gaps.sum(gap => gap.to - gap.from) == milliseconds_in(@gaps, @end)

spec fn milliseconds_in(gaps: [Interval], end: Int) -> Int {
  if end <= 0 { return 0 }
  milliseconds_in(gaps, end - 1) + if is_in(gaps, end - 1) { 1 } else { 0 }
}

spec fn is_in(gaps: [Interval], time: Int) -> Bool {
  any gap in gaps { gap.has(time) }
}

pub spec fn History.shows_gap(self, time: Int) -> Bool { is_in(@gaps, time) }

pub spec fn History.shows_owner(self, id: Int, time: Int) -> Bool {
  any held in @ownerships { held.owner == id and held.interval.has(time) }
}

pub fn History.new() -> History { History {} }

pub fn History.add_event(edit self, time: Int, event: Event) { @events.push((time, event)) }

// Records how things stood from the end of the history until this time.
pub fn History.extend(edit self, until: Int, owner: ServerId?, is_monitored: Bool) {
  require until > @end
  claim @end == until
  claim every time: Int {
    @shows_gap(time)
      == if old @end <= time < until { not is_monitored } else { (old self).shows_gap(time) }
  }

  claim every id: Int {
    every time: Int {
      @shows_owner(id, time)
        == if old @end <= time < until { owner == id } else { (old self).shows_owner(id, time) }
    }
  }

  spec before = @gaps
  interval = Interval { from: @end, to: until }
  if owner is some(id) { add_ownership(edit @ownerships, id, interval) }
  if not is_monitored { add_gap(edit @gaps, interval) }
  proof count_grows(before, @gaps, interval.from, until, not is_monitored)
  @end = until
}

proof fn count_grows(before: [Interval], after: [Interval], from: Int, to: Int, is_gap: Bool) {
  require from >= 0
  require every time in 0..to {
    is_in(after, time) == if time < from { is_in(before, time) } else { is_gap }
  }

  claim milliseconds_in(after, to)
    == milliseconds_in(before, min(from, to)) + if is_gap { max(to - from, 0) } else { 0 }

  if to > 0 { count_grows(before, after, from, to - 1, is_gap) }
}

fn add_ownership(edit ownerships: List<Ownership>, owner: ServerId, interval: Interval) {
  if edit ownerships.last() is some(last)
      and last.owner == owner
      and last.interval.to == interval.from {
    last.interval.to = interval.to
  } else {
    ownerships.push(Ownership { owner, interval })
  }
}

fn add_gap(edit gaps: List<Interval>, interval: Interval) {
  if edit gaps.last() is some(last) and last.to == interval.from {
    last.to = interval.to
  } else {
    gaps.push(interval)
  }
}

// For how many milliseconds nobody was monitoring the room.
pub fn History.unmonitored(self) -> Int {
  claim result == milliseconds_in(@gaps, @end)

  @gaps.sum(gap => gap.length())
}

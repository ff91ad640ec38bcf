import random
import ./crystal { ClockError }
import ./disks { Disk, Order }
import ./history { Event, Interval }
import ./machine { ResetCause }
import ./network { Latency, Links }
import ./testing/promises { promised_runs }
import ./scenario { cues_of }
import ./server { Server }
import ./testing/storms { Storm, storm_length }
import ./testing/timeline { rooms_from, takes_down }
import ./timing { Limits, Pace, Settings }

// Two servers with exact clocks and an instant network, so that the times can be worked out by
// hand. Server 0 bids after 3s of silence, and takes control at 14s.
fn minute() -> Scenario {
  Scenario {
    names: ["north", "south"],
    clocks: [0, 0],
    settings: Settings(Limits { watchdog: 5000, reset_delay: 1000, drift: 0 }, Pace {}),
    latency: Latency { least: 0, most: 0 },
    boot_time: 10_000,
    length: 60_000,
    cues: [],
  }
}

fn minute_with(faults: List<Fault>) -> History {
  run(Scenario { ..minute(), cues: cues_of(faults) }, seed: 1)
}

fn History.owned(self) -> List<(Int, Int, Int)> {
  @ownerships.map(each => (Int(each.owner), each.interval.from, each.interval.to))
}

fn History.gaps_after_start(self) -> List<(Int, Int)> { @gaps[1..].map(gap => (gap.from, gap.to)) }

fn History.restarts(self) -> List<(Int, Event)> {
  @events.filter(((_, event)) => event is :reset(_, _) | :booted(_))
}

fn cut(links: Links, at: Int, lasts: Int) -> Fault {
  Fault { at, kind: :trouble(links, :lose(100)), lasts }
}

test "the room is unmonitored only until the first takeover, even with one disk dead" {
  history = minute_with(each([], [cut(Links { disk: 1 }, 0, 60_000)]))
  expect history.owned() == [(0, 14_000, 60_000)]
  expect history.gaps == [Interval { from: 0, to: 14_000 }]
  expect history.restarts().is_empty()
}

test "a short stall is a gap, but the owner keeps the room" {
  history = minute_with([Fault { at: 20_500, kind: :stall(0), lasts: 1200 }])
  expect history.owned() == [(0, 14_000, 60_000)]
  expect history.gaps_after_start() == [(20_500, 21_700)]
}

// The standby last sees the heartbeat change at 20s, so it bids at 23s.
test "an owner that stalls for long is reset, and comes back as a standby" {
  history = minute_with([Fault { at: 20_500, kind: :stall(0), lasts: 100_000 }])
  expect history.owned() == [(0, 14_000, 26_000), (1, 34_000, 60_000)]
  expect history.gaps_after_start() == [(20_500, 34_000)]
  expect history.restarts() == [(26_000, :reset(0, :missed_checks)), (36_000, :booted(0))]
}

test "an owner that wakes to a stop order lets go at once, and is reset" {
  history = minute_with([Fault { at: 20_500, kind: :stall(0), lasts: 4000 }])
  expect history.owned() == [(0, 14_000, 24_500), (1, 34_000, 60_000)]
  expect history.restarts() == [(26_000, :reset(0, :stop_order)), (36_000, :booted(0))]
}

// Its last renewal was at 20s, so its watchdog fires at 25s.
test "a stop order isn't blamed for a reset that the watchdog had already begun" {
  (wakes, cause) = each(
    (24_999, ResetCause.stop_order),
    (25_000, ResetCause.missed_checks),
    (25_999, ResetCause.missed_checks),
  )

  history = minute_with([Fault { at: 20_500, kind: :stall(0), lasts: wakes - 20_500 }])
  expect history.owned() == [(0, 14_000, wakes), (1, 34_000, 60_000)]
  expect history.restarts() == [(26_000, :reset(0, cause)), (36_000, :booted(0))]
}

test "an owner that reaches no disk monitors the room until it's reset" {
  history = minute_with([cut(Links { server: 0 }, 20_500, 10_000)])
  expect history.owned() == [(0, 14_000, 26_000), (1, 34_000, 60_000)]
  expect history.gaps_after_start() == [(26_000, 34_000)]
  expect history.restarts() == [(26_000, :reset(0, :missed_checks)), (36_000, :booted(0))]
}

// Its heartbeat of 21s still gets through, so the standby bids at 24s. It finds the order at 25s,
// when its watchdog has just fired.
test "an owner that reaches only one disk obeys the order that it finds there" {
  history = minute_with([1, 2].map(disk => cut(Links { server: 0, disk }, 20_500, 10_000)))
  expect history.owned() == [(0, 14_000, 25_000), (1, 35_000, 60_000)]
  expect history.restarts() == [(26_000, :reset(0, :missed_checks)), (36_000, :booted(0))]
}

test "with two disks dead, every server is reset, and monitoring resumes after the repair" {
  history = minute_with([0, 1].map(disk => cut(Links { disk }, 20_500, 10_000)))
  expect history.owned() == [(0, 14_000, 26_000), (0, 50_000, 60_000)]
  expect history.restarts().count(((_, event)) => event is :reset(_, :missed_checks)) == 2
}

test "a server boots after the last of its power cuts, in whatever order they're given" {
  history = minute_with([
    Fault { at: 22_000, kind: :power_cut(0), lasts: 1000 },
    Fault { at: 20_500, kind: :power_cut(0), lasts: 9500 },
  ])

  expect history.owned() == [(0, 14_000, 20_500), (1, 34_000, 60_000)]
  expect history.restarts() == [(40_000, :booted(0))]
}

// North stalls while the replies to its check of 20.6s are on their way, and boots again at 35.6s.
test "the replies that a stalled server never read don't reach it after its reset" {
  faults = [
    Fault { at: 20_700, kind: :stall(0), lasts: each(10_000, 42_000) },
    Fault { at: 60_000, kind: :power_cut(1), lasts: 60_000 },
  ]

  cues = cues_of(faults)
  slow_links = Latency { least: 100, most: 100 }
  history = run(Scenario { ..minute(), latency: slow_links, length: 90_000, cues }, seed: 1)
  expect history.gaps_after_start() == [(20_700, 35_600), (60_000, 74_600)]
}

test "each millisecond has at most one owner, and is reported as the timeline has it" (
  storm: Storm,
) {
  scenario = each(storm.variants()).scenario()
  history = run(scenario, storm.seed)
  for time, room in rooms_from(history.events, scenario.names.size, storm_length) {
    held = history.ownerships.first_where(each => each.interval.from <= time < each.interval.to)
    expect held?.owner == room.owner
    expect history.gaps.any(gap => gap.from <= time < gap.to) == not room.is_monitored
  }
}

// Does all that is due now, even by way of packets that take no time.
fn Simulation.play_millisecond(edit self) {
  @play_moment()
  while @cluster.network.next_flight()?.due == @cluster.now { @play_moment() }
}

test "jumping ahead misses nothing that a step for each millisecond finds" (storm: Storm) {
  scenario = each(storm.variants()).scenario()
  var stepped = Simulation(scenario, storm.seed)
  for time in 0..storm_length {
    stepped.play_millisecond()
    stepped.advance_to(time + 1)
  }

  expect stepped.history == run(scenario, storm.seed)
}

// The cues of a run, with each stall cut off just after its server next went down.
fn History.cues_with_short_stalls(self) -> List<Cue> {
  var cues = List<Cue>()
  for index, (at, event) in @events {
    if event is :asked(server) { cues.push(:request(Request { at, server })) }
    :fault(fault) = event else continue
    var lasts = fault.lasts
    if fault.kind is :stall(id)
        and @events[index..].first_where(later => takes_down(later.1, id)) is some((down, _)) {
      lasts = min(lasts, down + 1 - fault.at)
    }

    cues.push(:fault(Fault { ..fault, lasts }))
  }

  cues
}

test "what is left of a stall when its server goes down makes no difference to anyone" (
  storm: Storm,
) {
  scenario = each(storm.variants()).scenario()
  cues = run(scenario, storm.seed).cues_with_short_stalls()
  var long = Simulation(scenario, storm.seed)
  var short = Simulation(Scenario { ..scenario, cues }, storm.seed)
  for time in 0..storm_length {
    long.play_millisecond()
    short.play_millisecond()
    for id, machine in long.cluster.machines {
      expect machine.server == short.cluster.machines[id].server
    }

    long.advance_to(time + 1)
    short.advance_to(time + 1)
  }

  expect long.history.gaps == short.history.gaps
}

// Now and then, gives one clock another rate, which is mostly at an end of the drift.
fn Simulation.wander(edit self, edit rng: random.Rng) -> ignorable (ServerId, ClockError)? {
  if rng.below(8) > 0 { return none }
  id = rng.below(@statuses.size)
  drift = @cluster.machines[id].limits().drift
  error = rng.between(-3 * drift, 3 * drift).clamp(-drift, drift)
  @cluster.set_clock_error(id, error)
  (id, error)
}

test "with clocks that wander, there is one owner at most, and monitoring resumes" (storm: Storm) {
  promise = each(promised_runs(storm))
  length = promise.scenario.length
  var simulation = Simulation(promise.scenario, storm.seed), rng = random.new(storm.seed)
  while simulation.cluster.now < length {
    simulation.play_moment()
    simulation.wander(edit rng)
    now = simulation.cluster.now
    expect simulation.cluster.machines.count(machine => machine.controls_room(now)) <= 1
    simulation.advance_to(simulation.next_moment(length))
  }

  promise.check(simulation.history)
}

// A plain model of one server's hardware, which counts off each millisecond. It follows the
// scenario's faults, and all that it takes from the simulation is the server's own state.
data Board {
  server: Server,
  boots_at: Int? = none,  // It's none while the server is up.
  stalled_until: Int = 0,
  since_renewal: Int = 0,            // In nanoseconds, by its own clock.
  in_role: Int = 0,                  // Likewise.
  timeout: Int? = none,              // That of its last renewal, if it has had one since it booted.
  fired: (Int, ResetCause)? = none,  // When the watchdog fired, and why it hadn't been renewed.
  was_deposed: Bool = false,
}

// Returns the reset and the boot that are due now, if any are.
fn Board.restart(edit self, scenario: Scenario, clock_error: Int, now: Int) -> List<Event> {
  var events = List<Event>()
  id = @server.id
  limits = scenario.settings.limits
  timeout: Int = @timeout else scenario.settings.standby_watchdog
  if @fired is none and @since_renewal >= timeout * 1_000_000 {
    @fired = (now, if @was_deposed { :stop_order } else { :missed_checks })
  }

  if @boots_at is none and @fired is some((at, cause)) and at == now - limits.reset_delay {
    events.push(:reset(id, cause))
    @boots_at = now + scenario.boot_time
  }

  if @boots_at == now {
    events.push(:booted(id))
    clock = now * (1_000_000 + clock_error)
    boot = @server.check.boot + 1
    self = Board { server: Server(id, scenario.names.size, scenario.settings, boot, clock) }
  }

  events
}

fn Board.suffer(edit self, fault: Fault, boot_time: Int) {
  until = fault.at + fault.lasts
  if fault.kind == :stall(@server.id) { @stalled_until = max(@stalled_until, until) }
  if fault.kind == :power_cut(@server.id) { @boots_at = max(@boots_at else 0, until + boot_time) }
}

// A request reaches a server that is up, even if it's stalled.
fn Board.hear(edit self, request: Request) {
  if request.server == @server.id and @boots_at is none { _ = @server.ask_to_take_room() }
}

fn Board.is_running(self, now: Int) -> Bool { @boots_at is none and @stalled_until <= now }

fn Board.is_fit_to_bid(self) -> Bool {
  @fired is none and @since_renewal < @server.settings.limits.watchdog * 1_000_000
}

// Takes note of what the server did in the last millisecond. `answers` has the highest orders that
// each server has been able to answer, and `timeout` is that of its last renewal.
fn Board.observe(edit self, server: Server, timeout: Int, answers: Set<(ServerId, Order)>) {
  if server.check != @server.check {
    @since_renewal = 0
    @timeout = timeout
  }

  // A running server takes control as soon as it has sat out the whole wait. It only does so
  // sooner under a handover order that every other server has answered, or answered one above.
  has_waited =
    @server.role is :waiting(_, _) and @in_role >= server.settings.takeover_wait * 1_000_000
  if server.role == @server.role {
    expect not has_waited
  } else {
    if server.role is :in_control(order) and not has_waited {
      expect order.is_handover
      for rival in 0..server.server_count {
        expect rival == server.id
          or answers.any(((by, answer)) => by == rival and not order.outranks(answer))
      }
    }

    @in_role = 0
  }

  if server.role is :stopped and @server.role.order() is some(own) {
    expect server.highest_seen is some(order) and order.outranks(own)
    @was_deposed = true
  }

  @server = server
}

// The timeout of a renewal, from the events of the pass in which it came. If the server also became
// a standby in that pass, only it knows which came first, and `Machine.receive` claims the rule.
fn timeout_after(server: Server, events: [(Int, Event)]) -> Int {
  id = server.id
  if events.any(((_, event)) => event is :became(who, :standby, _) and who == id) {
    return server.timeout
  }

  settings = server.settings
  if server.role is :standby { settings.standby_watchdog } else { settings.limits.watchdog }
}

// A standby's answer is no higher than what it has read, or than the handover orders on two disks.
fn highest_answer(server: Server, disks: [Disk]) -> Order? {
  if server.role is not :standby { return none }
  seen = try server.highest_seen
  var held = disks.filter_map(disk => disk.mailboxes[server.id].handover)
  held.sort_with((a, b) => a.outranks(b))
  second = try held.get(1)
  if second.outranks(seen) { seen } else { second }
}

test "resets, boots, bids and takeovers come on time and for cause, and a stall stops a server" (
  storm: Storm,
) {
  scenario = each(storm.variants()).scenario()
  do_clocks_wander = each(false, true)
  var errors = copy scenario.clocks, rng = random.new(storm.seed)
  var simulation = Simulation(scenario, storm.seed), restarts = List<(Int, Event)>()
  var boards = simulation.cluster.machines.map(machine => Board { server: machine.server })
  var answers = Set<(ServerId, Order)>()
  var timeouts = List.filled(boards.size, 0)
  for now in 0..storm_length {
    earlier_events = simulation.history.events.size

    // A server may answer and then bid within one millisecond, so each pass is looked at.
    loop {
      checks = simulation.cluster.machines.map(machine => machine.server.check)
      first_event = simulation.history.events.size
      simulation.play_moment()
      for id, machine in simulation.cluster.machines {
        server = machine.server
        if server.check != checks[id] {
          timeouts[id] = timeout_after(server, simulation.history.events[first_event..])
        }

        if highest_answer(server, simulation.cluster.disks) is some(order) {
          answers.add((id, order))
        }
      }

      if simulation.cluster.network.next_flight()?.due != now { break }
    }

    for id, edit board in boards {
      machine = simulation.cluster.machines[id]
      for event in board.restart(scenario, errors[id], now) { restarts.push((now, event)) }
      for cue in scenario.cues {
        match cue {
          :fault(fault) => if fault.at == now { board.suffer(fault, scenario.boot_time) }
          :request(request) => if request.at == now { board.hear(request) }
        }
      }

      expect machine.is_up(now) == (board.boots_at is none)
      if board.is_running(now) {
        expect not (machine.next_tick() is some(due) and due <= now)
        has_bid = simulation.history.events[earlier_events..].any(((_, event)) => {
          event is :became(who, :ordering(_), _) and who == id
        })

        expect board.is_fit_to_bid() or not has_bid
        board.observe(machine.server, timeouts[id], answers)
      } else {
        expect machine.server == board.server
      }
    }

    if do_clocks_wander and simulation.wander(edit rng) is some((id, error)) { errors[id] = error }
    for id, edit board in boards {
      board.since_renewal += 1_000_000 + errors[id]
      board.in_role += 1_000_000 + errors[id]
    }

    simulation.advance_to(now + 1)
  }

  expect simulation.history.restarts() == restarts
}

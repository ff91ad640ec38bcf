// Plays a scenario on a cluster, jumping from each moment at which something happens to the next.
import ./cluster { Cluster }
import ./disks { ServerId }
import ./history { History, ResetCause }
import ./network { Trouble }
import ./scenario { Fault, Scenario }
import ./server { Role }

// A machine is stalled until `wakes`, which is in the past if it isn't stalled.
type Status = up(wakes: Int) | down(boots: Int)

type Simulation {
  cluster: Cluster,
  boot_time: Int,
  statuses: List<Status>,
  coming_faults: List<Fault>,  // The next one is last.
  history: History = History(),
}

pub fn run(scenario: Scenario, seed: Int) -> History {
  var simulation = Simulation(scenario, seed)
  while simulation.cluster.now < scenario.length {
    simulation.play_moment()
    simulation.advance_to(simulation.next_moment(scenario.length))
  }

  simulation.history
}

fn Simulation.new(scenario: Scenario, seed: Int) -> Simulation {
  Simulation {
    cluster: Cluster(scenario.settings, scenario.clocks, scenario.latency, seed),
    boot_time: scenario.boot_time,
    statuses: List.filled(scenario.clocks.size, :up(0)),
    coming_faults: scenario.faults.sorted_by(fault => fault.at).reversed(),
  }
}

// Does what is due now. A packet that takes no time may leave more to do at the same moment.
fn Simulation.play_moment(edit self) {
  now = @cluster.now
  for id in 0..@statuses.size { @reset_or_boot(id) }
  while @coming_faults.last() is some(fault) and fault.at <= now {
    @start_fault(fault)
    _ = @coming_faults.pop()
  }

  while @cluster.network.next_flight() is some(flight) and flight.due <= now {
    id = flight.packet.server
    if flight.packet.body is :reply(_) and @statuses[id] is :up(wakes) and now < wakes {
      @cluster.postpone_next_packet(wakes)
    } else {
      was = @role(id)
      @cluster.deliver_next_packet()
      @note_role(id, was)
    }
  }

  for id in 0..@statuses.size {
    if not @is_running(id) { continue }
    was = @role(id)
    @cluster.tick(id)
    @note_role(id, was)
  }
}

fn Simulation.reset_or_boot(edit self, id: ServerId) {
  now = @cluster.now
  if @statuses[id] is :up(_) and not @cluster.machines[id].is_up(now) {
    cause: ResetCause = if @role(id) is :stopped { :stop_order } else { :missed_checks }
    @history.add_event(now, :reset(id, cause))
    @statuses[id] = :down(now + @boot_time)
  }

  if @statuses[id] is :down(boots) and boots <= now {
    @cluster.boot(id)
    @statuses[id] = :up(now)
    @history.add_event(now, :booted(id))
  }
}

fn Simulation.start_fault(edit self, fault: Fault) {
  @history.add_event(fault.at, :fault(fault))
  until = fault.at + fault.lasts
  match fault.kind {
    :stall(id) => if @statuses[id] is :up(wakes) { @statuses[id] = :up(max(wakes, until)) }
    :power_cut(id) => {
      @cluster.cut_power(id)
      boots = until + @boot_time
      @statuses[id] =
        :down(if @statuses[id] is :down(planned) { max(planned, boots) } else { boots })
    }
    :trouble(links, effect) => @cluster.add_trouble(Trouble { links, effect, until })
  }
}

fn Simulation.is_running(self, id: ServerId) -> Bool {
  @statuses[id] is :up(wakes) and wakes <= @cluster.now
}

fn Simulation.role(self, id: ServerId) -> Role { @cluster.machines[id].server.role }

fn Simulation.note_role(edit self, id: ServerId, was: Role) {
  if @role(id) != was { @history.add_event(@cluster.now, :became(id, @role(id))) }
}

// The next time at which anything happens, or `end` if that comes first.
fn Simulation.next_moment(self, end: Int) -> Int {
  var next = end
  if @coming_faults.last() is some(fault) { next = min(next, fault.at) }
  if @cluster.network.next_flight() is some(flight) { next = min(next, flight.due) }
  for id in 0..@statuses.size { next = min(next, @next_moment_of(id)) }
  next
}

fn Simulation.next_moment_of(self, id: ServerId) -> Int {
  machine = @cluster.machines[id]
  match @statuses[id] {
    :down(boots) => boots
    :up(wakes) if wakes > @cluster.now => min(wakes, machine.up_until)
    :up(_) => min(machine.next_tick() else machine.up_until, machine.up_until)
  }
}

// Records who has the room from now until `time`, during which nothing may be due.
fn Simulation.advance_to(edit self, time: Int) {
  if time == @cluster.now { return }

  owner = @cluster.owner()
  @history.extend(time, owner, is_monitored: owner is some(id) and @is_running(id))
  @cluster.advance_to(time)
}

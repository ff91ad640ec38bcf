// Plays a scenario on a cluster, jumping from each moment at which something happens to the next.
import ./cluster { Cluster }
import ./disks { ServerId }
import ./history { History }
import ./network { Trouble }
import ./scenario { Cue, Fault, Request, Scenario }
import ./server { Role }

// A machine is stalled until `wakes`, which is in the past if it isn't stalled.
type Status = up(wakes: Int) | down(boots: Int)

type Simulation {
  cluster: Cluster,
  boot_time: Int,
  statuses: List<Status>,
  coming_cues: List<Cue>,  // The next one is last.
  history: History = History(),
}
  claim @statuses.size == @cluster.machines.size
  claim every id, status in @statuses {
    if status is :down(_) { not @cluster.machines[id].is_up(@cluster.now) }
  }

  claim every at in 1..@coming_cues.size { @coming_cues[at].at() <= @coming_cues[at - 1].at() }

  // Time only passes in `advance_to`, which records all of it.
  claim @history.end == @cluster.now
  claim every method except [advance_to] {
    @cluster.now == old @cluster.now
      and @history.gaps == old @history.gaps
      and @history.ownerships == old @history.ownerships
  }

spec fn Simulation.is_stalled(self, id: Int, time: Int) -> Bool {
  @statuses[id] is :up(wakes) and time < wakes
}

// Whether a server monitors the room at this time, if nothing more is played before it.
spec fn Simulation.is_monitored(self, time: Int) -> Bool {
  any id, machine in @cluster.machines { machine.controls_room(time) and not @is_stalled(id, time) }
}

// No cue comes or packet arrives before this time, and no server is reset, boots or wakes.
spec fn Simulation.is_quiet_until(self, time: Int) -> Bool {
  (every cue in @coming_cues { time <= cue.at() })
    and (if @cluster.network.next_flight() is some(flight) { time <= flight.due })
    and every id, status in @statuses {
      match status {
        :down(boots) => time <= boots
        :up(wakes) =>
          time <= @cluster.machines[id].up_until and (wakes <= @cluster.now or time <= wakes)
      }
    }
}

pub fn run(scenario: Scenario, seed: Int) -> History {
  claim result.end == scenario.length

  var simulation = Simulation(scenario, seed)
  while simulation.cluster.now < scenario.length {
    simulation.play_moment()
    simulation.advance_to(simulation.next_moment(scenario.length))
  }

  simulation.history
}

fn Simulation.new(scenario: Scenario, seed: Int) -> Simulation {
  Simulation {
    cluster: Cluster(scenario.settings, scenario.clocks, scenario.latency, seed),
    boot_time: scenario.boot_time,
    statuses: List.filled(scenario.clocks.size, :up(0)),
    coming_cues: scenario.cues.sorted_by(cue => cue.at()).reversed(),
  }
}

// Does what is due now. A packet that takes no time may leave more to do at the same moment.
fn Simulation.play_moment(edit self) {
  for id in 0..@statuses.size { @reset_or_boot(id) }
  while @coming_cues.last() is some(cue) and cue.at() <= @cluster.now {
    match cue {
      :fault(fault) => @start_fault(fault)
      :request(request) => @make_request(request)
    }

    _ = @coming_cues.pop()
  }

  @run_servers()
}

// Delivers the packets that are due, and then ticks each server.
fn Simulation.run_servers(edit self) {
  // A stalled server does nothing, and so can't renew its watchdog.
  claim @statuses == old @statuses
  claim every id, machine in old @cluster.machines {
    if @is_stalled(id, @cluster.now) { @cluster.machines[id] == machine }
  }

  now = @cluster.now
  while @cluster.network.next_flight() is some(flight) and flight.due <= now {
    id = flight.packet.server
    if flight.packet.body is :command(_) {
      @cluster.deliver_next_packet()  // It goes to a disk, so no role changes.
    } else if @statuses[id] is :up(wakes) and now < wakes {
      @cluster.hold_next_packet(wakes)
    } else {
      was = @role(id)
      @cluster.deliver_next_packet()
      @note_role(id, was)
    }
  }

  for id in 0..@statuses.size {
    if not @is_running(id) { continue }
    was = @role(id)
    @cluster.tick(id)
    @note_role(id, was)
  }
}

fn Simulation.reset_or_boot(edit self, id: ServerId) {
  now = @cluster.now
  if @statuses[id] is :up(_) and not @cluster.machines[id].is_up(now) {
    @history.add_event(now, :reset(id, @cluster.machines[id].reset_cause))
    @history.handovers.settle(id, :went_down)
    @statuses[id] = :down(now + @boot_time)
  }

  if @statuses[id] is :down(boots) and boots <= now {
    @cluster.boot(id)
    @statuses[id] = :up(now)
    @history.add_event(now, :booted(id))
  }
}

fn Simulation.start_fault(edit self, fault: Fault) {
  // A stall holds a server that is up for all of its length, and a power cut takes it down.
  claim if fault.kind is :stall(id) and @statuses[id] is :up(wakes) {
    wakes >= fault.at + fault.lasts
  }

  claim if fault.kind is :power_cut(id) { not @cluster.machines[id].is_up(@cluster.now) }

  @history.add_event(fault.at, :fault(fault))
  until = fault.at + fault.lasts
  match fault.kind {
    :stall(id) => if @statuses[id] is :up(wakes) { @statuses[id] = :up(max(wakes, until)) }
    :power_cut(id) => {
      @cluster.cut_power(id)
      @history.handovers.settle(id, :went_down)
      boots = until + @boot_time
      @statuses[id] =
        :down(if @statuses[id] is :down(planned) { max(planned, boots) } else { boots })
    }
    :trouble(links, effect) => @cluster.add_trouble(Trouble { links, effect, until })
  }
}

fn Simulation.make_request(edit self, request: Request) {
  @history.add_event(request.at, :asked(request.server))
  is_held = @cluster.ask_to_take_room(request.server)
  @history.handovers.add(request.at, request.server, is_held)
}

fn Simulation.is_running(self, id: ServerId) -> Bool {
  @statuses[id] is :up(wakes) and wakes <= @cluster.now
}

fn Simulation.role(self, id: ServerId) -> Role { @cluster.machines[id].server.role }

fn Simulation.note_role(edit self, id: ServerId, was: Role) {
  role = @role(id)
  if role == was { return }

  now = @cluster.now
  @history.add_event(now, :became(id, role, was))
  if role is :standby { @history.handovers.settle(id, :outbid) }
  if role is :in_control(_) and was is :waiting(_, until) {
    waited_in_full = @cluster.machines[id].clock.read(now) >= until
    @history.handovers.settle(id, :took_control(now, waited_in_full))
  }
}

// The next time at which anything happens, or `end` if that comes first.
fn Simulation.next_moment(self, end: Int) -> Int {
  claim result <= end and @is_quiet_until(result)

  var next = end
  if @coming_cues.last() is some(cue) { next = min(next, cue.at()) }
  if @cluster.network.next_flight() is some(flight) { next = min(next, flight.due) }
  for id in 0..@statuses.size { next = min(next, @next_moment_of(id)) }
  next
}

fn Simulation.next_moment_of(self, id: ServerId) -> Int {
  machine = @cluster.machines[id]
  match @statuses[id] {
    :down(boots) => boots
    :up(wakes) if wakes > @cluster.now => min(wakes, machine.up_until)
    :up(_) => min(machine.next_tick() else machine.up_until, machine.up_until)
  }
}

// Records who has the room from now until `time`.
fn Simulation.advance_to(edit self, time: Int) {
  proved require @is_quiet_until(time)
  claim @cluster.now == time

  // A millisecond is in a gap exactly if nobody monitored the room in it.
  claim every moment in old @cluster.now..time {
    @history.shows_gap(moment) == not (old self).is_monitored(moment)
  }

  // And it's listed under the server that controlled the room, and no other.
  claim every moment in old @cluster.now..time {
    every id, machine in @cluster.machines {
      @history.shows_owner(id, moment) == machine.controls_room(moment)
    }
  }

  // The past stays as it was recorded.
  claim every moment in 0..old @cluster.now {
    @history.shows_gap(moment) == (old @history).shows_gap(moment)
      and every id in 0..@statuses.size {
        @history.shows_owner(id, moment) == (old @history).shows_owner(id, moment)
      }
  }

  if time == @cluster.now { return }

  owner = @cluster.owner()
  @history.extend(time, owner, is_monitored: owner is some(id) and @is_running(id))
  @cluster.advance_to(time)
}

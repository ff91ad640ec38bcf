// The machines, the disks and the network together. Each method is one thing that can happen, and
// the caller chooses what happens when. So a stall is just a time in which a machine isn't ticked
// and its replies aren't delivered.
part answers, exclusion

import ./crystal { ClockError }
import ./disks { CheckId, Disk, DiskId, Order, Reply, Command, ServerId, covers, disk_count }
import ./disks { DiskSet, Place }
import ./machine { Machine }
import ./network { Body, Latency, Network, Packet, Trouble }
import ./server { Server }
import ./timing { Settings }

pub type Cluster {
  pub readonly now: Int = 0,
  pub readonly machines: List<Machine>,
  pub readonly disks: List<Disk>,
  pub readonly network: Network,
  answers_sent: ProofOnly<List<Answer>> = proof_only([]),
}
  // These are why there is never a second owner. exclusion.stet has the argument.
  claim is_well_formed(@machines, @disks)
  claim every machine in @machines { machine.fits_time(@now) }
  claim every packet in @network.packets() { is_genuine(packet, @machines, @disks) }
  claim every machine in @machines { confirmations_are_true(machine, @disks) }
  claim every taker in @machines {
    every rival in @machines { has_heeded(rival, taker) }
  }

  claim every packet in @network.packets() {
    every taker in @machines { shows_order(packet, @machines[packet.server], taker) }
  }

  // An answer that a taker has was really sent. answers.stet has the argument.
  claim every machine in @machines { has_true_answers(machine.server, @answers_sent) }
  claim every disk in @disks { places_are_true(disk.places.value, @answers_sent) }
  claim every packet in @network.packets() { carries_true_answers(packet, @answers_sent) }

  // And its sender stays bound by it, through any boots.
  claim every machine in @machines { sightings_are_true(machine.server, @disks) }
  claim every answer in @answers_sent {
    answer.server < @machines.size
      and is_on_majority(answer, @disks)
      and remembers(@machines[answer.server].server, answer)
  }

  claim every packet in @network.packets() {
    every answer in @answers_sent { recalls_order(packet, answer) }
  }

// Boots one machine for each clock.
pub fn Cluster.new(
  settings: Settings,
  clocks: [ClockError],
  latency: Latency,
  seed: Int,
) -> Cluster {
  require every error in clocks { error.abs() <= settings.limits.drift }

  count = clocks.size
  Cluster {
    machines: List.filled_by(
      count,
      id => Machine(id, count, settings, clocks[id], boot: 1, now: 0),
    ),
    disks: List.filled(disk_count, Disk(count)),
    network: Network(latency, seed),
  }
}

// The server that controls the room, if any does.
pub fn Cluster.owner(self) -> ServerId? {
  // Two servers never control the room at once.
  claim every id, machine in @machines { machine.controls_room(@now) == (result == id) }

  prove every taker in @machines {
    every rival in @machines { knows_order(rival, taker, @now) }
  }

  @machines.find_where(machine => machine.controls_room(@now))
}

pub fn Cluster.advance_to(edit self, time: Int) {
  require time >= @now

  @now = time
}

// The replies that it hadn't read are lost, but those that are still on their way may reach it.
pub fn Cluster.boot(edit self, id: ServerId) {
  @network.drop_held(id)
  @machines[id] = @machines[id].rebooted(@now)
}

pub fn Cluster.cut_power(edit self, id: ServerId) { @machines[id].cut_power(@now) }

// Returns false if the request is ignored.
pub fn Cluster.ask_to_take_room(edit self, id: ServerId) -> Bool {
  @machines[id].ask_to_take_room(@now)
}

// No scenario can ask for this. It's here so that the proofs cover a clock whose rate wanders.
pub fn Cluster.set_clock_error(edit self, id: ServerId, error: ClockError) {
  require id < @machines.size and error.abs() <= @machines[id].limits().drift

  @machines[id].set_clock_error(error, @now)
}

pub fn Cluster.add_trouble(edit self, trouble: Trouble) { @network.add_trouble(trouble) }

pub fn Cluster.hold_next_packet(edit self, due: Int) {
  claim @now == old @now and @machines == old @machines

  @network.hold_next(due)
}

pub fn Cluster.tick(edit self, id: ServerId) {
  claim @now == old @now and @machines.size == old @machines.size
  claim every other, machine in old @machines {
    if other != id or not machine.is_up(@now) { @machines[other] == machine }
  }

  // A wait is cut short only in a handover, once every other server has answered that order or a
  // higher one.
  claim if (old @machines)[id].server.role is :waiting(order, until)
      and @machines[id].server.role is :in_control(_)
      and @machines[id].clock.shows(@now) < until {
    order.is_handover and every rival in 0..@machines.size {
      rival == id or has_answered(old @answers_sent, rival, order)
    }
  }

  commands = @machines[id].tick(@now)
  @answers_sent = proof_only(@answers_sent + answers_in(commands, @machines[id].server))
  for command in commands {
    for disk in 0..disk_count {
      @network.send(Packet { server: id, disk, body: :command(command) }, @now)
    }
  }
}

pub fn Cluster.deliver_next_packet(edit self) {
  // It only changes the machine that the packet is a reply to, and only if that is up.
  spec next = (old @network).next_flight()?.packet
  claim @now == old @now and @machines.size == old @machines.size
  claim every id, machine in old @machines {
    @machines[id] == machine
      or (machine.is_up(@now)
        and next is some(sent)
        and sent.server == id
        and sent.body is :reply(_))
  }

  packet = @network.take_next() else return
  match packet.body {
    :command(command) => @serve(packet.server, packet.disk, command)
    :reply(reply) => @receive(packet.server, packet.disk, reply)
  }
}

fn Cluster.serve(edit self, id: ServerId, disk: DiskId, command: Command) {
  spec packet = Packet { server: id, disk, body: :command(command) }
  proved require is_genuine(packet, @machines, @disks)
  proved require carries_true_answers(packet, @answers_sent)

  if @disks[disk].serve(id, command) is some(reply) {
    @network.send(Packet { server: id, disk, body: :reply(reply) }, @now)
  }
}

fn Cluster.receive(edit self, id: ServerId, disk: DiskId, reply: Reply) {
  spec packet = Packet { server: id, disk, body: :reply(reply) }
  proved require is_genuine(packet, @machines, @disks)
  proved require every taker in @machines { shows_order(packet, @machines[id], taker) }
  proved require carries_true_answers(packet, @answers_sent)
  proved require every answer in @answers_sent { recalls_order(packet, answer) }

  spec before = @machines
  @machines[id].receive(disk, reply, @now)
  prove every other, taker in before {
    if other != id { has_heeded(@machines[id], taker) }
  }

  // Either its order has only just been placed, or nothing about that has changed.
  spec was = before[id]
  spec machine = @machines[id]
  prove if machine.server.role.placed_order() is some(order) {
    machine.order_placed == @now
      or (was.server.role.placed_order() == order
        and machine.order_placed == was.order_placed
        and machine.server.confirmed == was.server.confirmed)
  }

  prove every rival in before { has_heeded(rival, @machines[id]) }
}

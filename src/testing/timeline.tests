// Works out who had the room in each millisecond, from a run's timeline alone.
import ../disks { ServerId }
import ../history { Event }
import ../scenario { Fault }

pub data Room { owner: ServerId?, is_monitored: Bool }

data Seen { is_owner: Bool = false, stalled_until: Int = 0 }

fn replay(edit servers: List<Seen>, event: Event) {
  match event {
    :became(id, role, _) => servers[id].is_owner = role is :in_control(_)
    :booted(id)
      | :reset(id, _)
      | :fault(Fault { kind: :power_cut(id), .. }) => servers[id] = Seen {}
    :fault(Fault { kind: :stall(id), at, lasts }) => {
      servers[id].stalled_until = max(servers[id].stalled_until, at + lasts)
    }
    :fault(_) | :asked(_) => {}
  }
}

pub fn takes_down(event: Event, id: ServerId) -> Bool {
  event is :reset(down, _) | :fault(Fault { kind: :power_cut(down), .. }) and down == id
}

// The events have to be in order, within the run, and never show two owners.
pub fn rooms_from(events: [(Int, Event)], server_count: Size, length: Size) -> List<Room> {
  var servers = List.filled(server_count, Seen {}), next = 0, rooms = List<Room>()
  for time in 0..length {
    while events.get(next) is some((at, event)) and at == time {
      replay(edit servers, event)
      expect servers.count(server => server.is_owner) <= 1
      next += 1
    }

    owner = servers.find_where(server => server.is_owner)
    rooms.push(Room {
      owner,
      is_monitored: owner is some(id) and servers[id].stalled_until <= time,
    })
  }

  expect next == events.size
  rooms
}

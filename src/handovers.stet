// What became of each request for a handover.
import ./disks { ServerId }

pub type Outcome =
  | took_control(at: Int, waited_in_full: Bool)
  | ignored
  | outbid
  | went_down
  | still_trying

pub data Handover { asked_at: Int, server: ServerId, outcome: Outcome }

pub type Handovers {
  pub readonly all: List<Handover> = [],

  // Where in `all` to find the request that a server is holding, or bidding for.
  open: Map<ServerId, Size> = Map(),
}

pub fn Handovers.new() -> Handovers { Handovers {} }

pub fn Handovers.add(edit self, asked_at: Int, server: ServerId, is_held: Bool) {
  if is_held { @open[server] = @all.size }
  @all.push(Handover { asked_at, server, outcome: if is_held { :still_trying } else { :ignored } })
}

// Does nothing if the server has no request open.
pub fn Handovers.settle(edit self, server: ServerId, outcome: Outcome) {
  if @open.swap_remove(server) is some(at) { @all[at].outcome = outcome }
}

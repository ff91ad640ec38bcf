// Words a run's history for the person who asked for it.
import unicode { Align }
import ./handovers { Handover, Outcome }
import ./history { Event, History, Interval }
import ./machine { ResetCause }
import ./network { Effect, Links }
import ./scenario { Fault, Scenario }
import ./server { Role }

pub fn report(scenario: Scenario, history: History) -> Text {
  names = scenario.names
  timeline = history.events.map(((time, event)) => event_row(time, event, names))
  resets = history.events.filter_map(((time, event)) => {
    if event is :reset(_, _) { event_row(time, event, names) } else { none }
  })

  owners = history.ownerships.map(held => interval_row(held.interval) + [names[held.owner]])
  handovers = history.handovers.all.map(handover => handover_row(handover, names))
  gaps = history.gaps.map(interval_row)
  unmonitored = history.unmonitored()
  var paragraphs: List<Text> = [
    "The worst-case reset time is {seconds(scenario.settings.limits.worst_case_reset())}, "
      + "and the takeover wait is {seconds(scenario.settings.takeover_wait)}.\n",
    section("Timeline", timeline, [:right]),
    section("Ownership", owners, interval_columns),
  ]

  if not handovers.is_empty() { paragraphs.push(section("Handovers", handovers, [:right])) }
  paragraphs += [
    section("Resets", resets, [:right]),
    section("Gaps in monitoring", gaps, interval_columns),
    "The room was unmonitored for {seconds(unmonitored)} of {seconds(scenario.length)}.\n",
  ]

  paragraphs.join("\n")
}

pub fn seconds(milliseconds: Int) -> Text {
  "{milliseconds / 1000}.{(milliseconds % 1000).zero_pad(3)}s"
}

fn section(title: Str, rows: [List<Text>], columns: [Align]) -> Text {
  body = if rows.is_empty() { "none" } else { unicode.format_table(rows, columns) }
  "{title}\n" + body.lines().map(line => "  {line}\n").join("")
}

const interval_columns: List<Align> = [:right, :left, :right, :right]

fn interval_row(interval: Interval) -> List<Text> {
  [seconds(interval.from), "to", seconds(interval.to), "({seconds(interval.length())})"]
}

fn event_row(time: Int, event: Event, names: [Text]) -> List<Text> {
  description = match event {
    :fault(fault) => describe_fault(fault, names)
    :asked(id) => "{names[id]} is asked to take the room"
    :became(id, role, was) => "{names[id]} {describe_role(role, was)}"
    :reset(id, cause) => "{names[id]} is reset by its watchdog {describe_cause(cause)}"
    :booted(id) => "{names[id]} boots"
  }

  [seconds(time), description]
}

fn describe_role(role: Role, was: Role) -> Text {
  match role {
    :ordering(order) if order.is_handover => "sends handover order {order.round}"
    :ordering(order) => "finds no heartbeat, and sends stop order {order.round}"
    :waiting(_, _) => "has its order on a majority of the disks, and waits"
    :in_control(_) => "takes control of the room"
    :standby if was is :in_control(_) => "hands over the room"
    :standby => "gives way to a higher order"
    :stopped => "reads a stop order, and lets go of the room"
  }
}

fn handover_row(handover: Handover, names: [Text]) -> List<Text> {
  [seconds(handover.asked_at), "{names[handover.server]} {describe_outcome(handover.outcome)}"]
}

fn describe_outcome(outcome: Outcome) -> Text {
  match outcome {
    :took_control(at, false) => "took control at {seconds(at)}"
    :took_control(at, true) => "took control at {seconds(at)}, after the full wait"
    :ignored => "ignored the request"
    :outbid => "was outbid"
    :went_down => "went down first"
    :still_trying => "was still trying"
  }
}

table describe_cause(cause: ResetCause) -> Str {
  :stop_order    => "after a stop order"
  :missed_checks => "for not checking a majority of the disks"
}

fn describe_fault(fault: Fault, names: [Text]) -> Text {
  what = match fault.kind {
    :stall(id) => "{names[id]} stalls"
    :power_cut(id) => "{names[id]} loses power"
    :trouble(links, effect) => "{describe_links(links, names)} {describe_effect(effect)}"
  }

  "fault: {what} for {seconds(fault.lasts)}"
}

fn describe_links(links: Links, names: [Text]) -> Text {
  match (links.server, links.disk) {
    (some(id), some(disk)) => "{names[id]}'s link to disk {disk + 1}"
    (some(id), none) => "each of {names[id]}'s links"
    (none, some(disk)) => "each link to disk {disk + 1}"
    (none, none) => "every link"
  }
}

fn describe_effect(effect: Effect) -> Text {
  match effect {
    :lose(100) => "is cut"
    :lose(percent) => "loses {percent}% of packets"
    :repeat(percent) => "repeats {percent}% of packets"
    :delay(extra) => "is {seconds(extra)} slower"
  }
}

// Watches the plant, and logs what happens to its alarms. It only ever reads the plant, and the
// plant knows nothing of it, so no alarm can move a valve.
import server/store
import ./event_log { Event, EventLog, Source }
import ./panel { Conditions, Panel }
import ./plant { Plant }
import ./room { Room }
import ./units { hour, minute }
import ./vessel { Vessel }

pub type Device = controller | vessel(index: Size)

pub type Limit = Int where 1 <= it <= 1_440

pub data Limits { lid_minutes: Limit = 10, fill_minutes: Limit = 180, reserve_hours: Limit = 24 }

// Each field is saved only when it changes, so the log isn't written again every second.
pub type Alarms {
  pub limits: Limits = Limits {},
  vessels: List<VesselAlarms> = [],  // in the layout's order, or empty until the first judging
  controller: Panel = Panel(),
  pub readonly log: EventLog = EventLog(),
}

pub Alarms is store.Tables { may edit }

pub fn Alarms.new() -> Alarms { Alarms {} }

pub fn Alarms.panel(self, device: Device) -> Panel {
  match device {
    :controller => @controller
    :vessel(index) => @of_vessel(index).panel
  }
}

fn Alarms.of_vessel(self, index: Size) -> VesselAlarms { @vessels.get(index) else VesselAlarms {} }

pub fn Alarms.judge(edit self, plant: Plant) {
  @vessels.grow_to(plant.vessels.size, VesselAlarms {})
  var events = List<Event>()
  for index, vessel in plant.vessels {
    events.append(@vessels[index].judge(vessel, @limits, plant.seconds))
  }

  conditions = controller_conditions(plant.room)
  events.append(@controller.judge(conditions, :controller(plant.room.oxygen), plant.seconds))
  @log.record(events)
}

pub fn Alarms.acknowledge(edit self, plant: Plant, device: Device, bits: u16) {
  events = match device {
    :controller => @controller.acknowledge(bits, :controller(plant.room.oxygen), plant.seconds)
    :vessel(index) => {
      edit judged = @vessels.get(index) else return  // It has no alarm until it has been judged.
      judged.panel.acknowledge(bits, source_of(plant.vessels[index]), plant.seconds)
    }
  }

  @log.record(events)
}

// ## Conditions

fn controller_conditions(room: Room) -> Conditions {
  [room.is_locked_out(), room.supply is not :open, false, false, false, false]
}

// Each time is that of the first judging in an unbroken run.
data VesselAlarms { panel: Panel = Panel(), lid_open_since: Int? = none, fill_since: Int? = none }

fn VesselAlarms.judge(edit self, vessel: Vessel, limits: Limits, now: Int) -> List<Event> {
  @lid_open_since = unbroken_since(@lid_open_since, vessel.is_lid_open, now)
  @fill_since = unbroken_since(@fill_since, vessel.demand is not :idle, now)

  // A lid's boil-off can keep the reserve alarm active, but can't raise it.
  does_reserve_count = vessel.is_settled() or @panel.alarms[5].is_active()
  conditions = [
    vessel.is_below_minimum(),
    vessel.level == 0,
    has_lasted(@lid_open_since, limits.lid_minutes * minute, now),
    has_lasted(@fill_since, limits.fill_minutes * minute, now),
    vessel.evidence.is_suspect(),
    does_reserve_count and vessel.seconds_until(0) < limits.reserve_hours * hour,
  ]

  @panel.judge(conditions, source_of(vessel), now)
}

fn unbroken_since(since: Int?, is_so: Bool, now: Int) -> Int? {
  if is_so { since else now } else { none }
}

fn has_lasted(since: Int?, seconds: Int, now: Int) -> Bool {
  since is some(start) and now - start >= seconds
}

fn source_of(vessel: Vessel) -> Source { :vessel(vessel.rating.address, vessel.level) }

// Watches the plant, and logs what happens to its alarms. It only ever reads the plant, and the
// plant knows nothing of it, so no alarm can move a valve.
import server/store
import ./event_log { Event, EventLog, Source }
import ./panel { Alarm, Condition, Conditions, max_alarms, Panel }
import ./plant { Plant }
import ./room { Room }
import ./units { hour, minute }
import ./vessel { Vessel }

pub table VesselAlarmKind | bit: Size {
  low                     | 0
  dry                     | 1
  lid                     | 2
  fill                    | 3
  suspect                 | 4
  reserve                 | 5
}

// The lockout's alarm doesn't linger, so that the next lockout raises it anew.
pub table ControllerAlarmKind | bit: Size | lingers: Bool {
  lockout                     | 0         | false
  caution                     | 1         | true
}

pub type Device = controller | vessel(index: Size)

// Its alarms have the bits from 0 up to this.
pub fn Device.alarm_count(self) -> Size {
  match self {
    :controller => ControllerAlarmKind.all.size
    :vessel(_) => VesselAlarmKind.all.size
  }
}

pub type Limit = Int where 1 <= it <= 1_440

pub data Limits { lid_minutes: Limit = 10, fill_minutes: Limit = 180, reserve_hours: Limit = 24 }

// Each field is saved only when it changes, so the log isn't written again every second.
pub type Alarms {
  pub limits: Limits = Limits {},
  vessels: List<VesselAlarms> = [],  // in the layout's order, or empty until the first judging
  controller: Panel = Panel(),
  pub readonly log: EventLog = EventLog(),
}

pub Alarms is store.Tables { may edit }

pub fn Alarms.new() -> Alarms { Alarms {} }

pub fn Alarms.panel(self, device: Device) -> Panel {
  match device {
    :controller => @controller
    :vessel(index) => @of_vessel(index).panel
  }
}

fn Alarms.of_vessel(self, index: Size) -> VesselAlarms { @vessels.get(index) else VesselAlarms {} }

pub fn Alarms.judge(edit self, plant: Plant) {
  spec before = old self

  // The log gains one event for each alarm that changes, by unit and then by bit, and no other.
  claim @log.has_added(
    before.log,
    @vessel_events_since(before, plant, plant.vessels.size)
      + @events_since(before, plant, :controller),
  )

  claim @limits == before.limits
  claim every index, vessel in plant.vessels {
    @of_vessel(index).is_judged(before.of_vessel(index), vessel, @limits, plant.seconds)
  }

  claim every bit, alarm in @controller.alarms {
    holds = (bit, plant.room.supply) is (0 | 1, :locked_out) | (1, :cautious)
    alarm.is_judged(before.controller.alarms[bit], holds, plant.seconds, lingers: bit != 0)
  }

  claim @has_acknowledged_nothing_since(before)
  claim @misses_no_danger(plant)

  @vessels.grow_to(plant.vessels.size, VesselAlarms {})
  var events = List<Event>()
  for index, vessel in plant.vessels {
    invariant events == @vessel_events_since(before, plant, index)

    spec so_far = self
    events.append(@vessels[index].judge(vessel, @limits, plant.seconds))
    proof later_vessels_are_ignored(so_far, self, before, plant, index)
  }

  conditions = controller_conditions(plant.room)
  source: Source = :controller(plant.room.oxygen)
  events.append(@controller.judge(conditions, source, plant.seconds))
  @log.record(events)
}

pub fn Alarms.acknowledge(edit self, plant: Plant, device: Device, bits: u16) {
  require if device is :vessel(index) { index < plant.vessels.size }

  spec before = old self

  claim @log.has_added(before.log, @events_since(before, plant, device))
  claim @panel(device).has_acknowledged(before.panel(device), bits)
  claim every other: Device { other == device or @panel(other) == before.panel(other) }

  events = match device {
    :controller => @controller.acknowledge(bits, :controller(plant.room.oxygen), plant.seconds)
    :vessel(index) => {
      edit judged = @vessels.get(index) else return  // It has no alarm until it has been judged.
      judged.panel.acknowledge(bits, source_of(plant.vessels[index]), plant.seconds)
    }
  }

  @log.record(events)
}

// ## Conditions

fn controller_conditions(room: Room) -> Conditions {
  var conditions = [Condition {}; max_alarms]
  for alarm in ControllerAlarmKind.all {
    holds = match alarm {
      :lockout => room.is_locked_out()
      :caution => room.supply is not :open
    }

    conditions[alarm.bit] = Condition { holds, lingers: alarm.lingers }
  }

  conditions
}

// Each time is that of the first judging in an unbroken run.
data VesselAlarms { panel: Panel = Panel(), lid_open_since: Int? = none, fill_since: Int? = none }

fn VesselAlarms.judge(edit self, vessel: Vessel, limits: Limits, now: Int) -> List<Event> {
  claim @is_judged(old self, vessel, limits, now)
  claim result == @panel.events_since(old @panel, source_of(vessel), now)

  @lid_open_since = unbroken_since(@lid_open_since, vessel.is_lid_open, now)
  @fill_since = unbroken_since(@fill_since, vessel.demand is not :idle, now)

  var conditions = [Condition {}; max_alarms]
  for alarm in VesselAlarmKind.all {
    conditions[alarm.bit].holds = @holds(alarm, vessel, limits, now)
  }

  @panel.judge(conditions, source_of(vessel), now)
}

fn VesselAlarms.holds(
  self,
  alarm: VesselAlarmKind,
  vessel: Vessel,
  limits: Limits,
  now: Int,
) -> Bool {
  match alarm {
    :low => vessel.is_below_minimum()
    :dry => vessel.level == 0
    :lid => has_lasted(@lid_open_since, limits.lid_minutes * minute, now)
    :fill => has_lasted(@fill_since, limits.fill_minutes * minute, now)
    :suspect => vessel.evidence.is_suspect()

    // A lid's boil-off can keep this alarm active, but can't raise it.
    :reserve => (vessel.is_settled() or @panel.alarms[alarm.bit].is_active())
      and vessel.seconds_until(0) < limits.reserve_hours * hour
  }
}

fn unbroken_since(since: Int?, is_so: Bool, now: Int) -> Int? {
  if is_so { since else now } else { none }
}

fn has_lasted(since: Int?, seconds: Int, now: Int) -> Bool {
  since is some(start) and now - start >= seconds
}

fn source_of(vessel: Vessel) -> Source { :vessel(vessel.rating.address, vessel.level) }

// ## Only for older builds' data

// Those builds let the lockout alarm linger, so their data can have it still active after a reset.
// If a new lockout comes before any judging has cleared that, it mustn't pass for the old one. On
// this build's own data, the alarm is never active as a lockout begins, so this does nothing.
pub fn Alarms.clear_leftover_lockout(edit self, plant: Plant) {
  spec before = old self

  claim @log.has_added(before.log, @events_since(before, plant, :controller))
  claim not @controller.alarms[0].is_active()
  claim @has_acknowledged_nothing_since(before)
  claim every bit, was in before.controller.alarms {
    @controller.alarms[bit] == if bit == 0 { Alarm { ..was, last_held: none } } else { was }
  }

  bit = ControllerAlarmKind.lockout.bit
  over = Condition { holds: false, lingers: false }
  event =
    @controller.judge_one(bit, over, :controller(plant.room.oxygen), plant.seconds) else return
  @log.record([event])
}

// ## Terms for claims

// One event for each of the device's alarms that differs, with the plant's time and reading.
pub spec fn Alarms.events_since(
  self,
  earlier: Alarms,
  plant: Plant,
  device: Device,
) -> List<Event> {
  source: Source = match device {
    :controller => :controller(plant.room.oxygen)
    :vessel(index) => :vessel(plant.vessels[index].rating.address, plant.vessels[index].level)
  }

  @panel(device).events_since(earlier.panel(device), source, plant.seconds)
}

// Those of the first `count` vessels, in order.
spec fn Alarms.vessel_events_since(self, earlier: Alarms, plant: Plant, count: Int) -> List<Event> {
  if not (0 < count <= plant.vessels.size) { return [] }
  @vessel_events_since(earlier, plant, count - 1)
    + @events_since(earlier, plant, :vessel(count - 1))
}

proof fn later_vessels_are_ignored(
  a: Alarms,
  b: Alarms,
  earlier: Alarms,
  plant: Plant,
  count: Int,
) {
  require count <= plant.vessels.size
  require every index in 0..count { a.panel(:vessel(index)) == b.panel(:vessel(index)) }

  claim a.vessel_events_since(earlier, plant, count) == b.vessel_events_since(earlier, plant, count)

  if count > 0 { later_vessels_are_ignored(a, b, earlier, plant, count - 1) }
}

pub spec fn Alarms.has_acknowledged_nothing_since(self, earlier: Alarms) -> Bool {
  every device: Device {
    every bit, alarm in earlier.panel(device).alarms {
      if alarm.is_unacknowledged { @panel(device).alarms[bit].is_unacknowledged }
    }
  }
}

// No samples are at risk, and no air is unfit to breathe, without an active alarm.
pub spec fn Alarms.misses_no_danger(self, plant: Plant) -> Bool {
  (plant.room.oxygen >= 195_000_000 or @controller.alarms[0].is_active())
    and every index, vessel in plant.vessels {
      if vessel.is_below_minimum() { @panel(:vessel(index)).alarms[0].is_active() }
    }
}

spec fn VesselAlarms.is_judged(
  self,
  earlier: VesselAlarms,
  vessel: Vessel,
  limits: Limits,
  now: Int,
) -> Bool {
  opened = earlier.lid_open_since else now
  began = earlier.fill_since else now
  has_fill = vessel.demand is :requested(_) | :grouped
  @lid_open_since == (if vessel.is_lid_open { some(opened) } else { none })
    and @fill_since == (if has_fill { some(began) } else { none })
    and every bit, was in earlier.panel.alarms {
      holds = match bit {
        0 => vessel.is_below_minimum()
        1 => vessel.level == 0
        2 => vessel.is_lid_open and now >= opened + 60 * limits.lid_minutes
        3 => has_fill and now >= began + 60 * limits.fill_minutes
        4 => vessel.evidence.is_suspect()
        else => min(vessel.seconds_until(0) / 360, 65_535) < 10 * limits.reserve_hours
          and (was.is_active() or (not vessel.is_lid_open and vessel.is_settled()))
      }

      @panel.alarms[bit].is_judged(was, holds, now, lingers: true)
    }
}

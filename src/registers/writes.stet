// What a write to each holding register does.
part of registers

// The registers take effect in order. If this fails, discard the plant and the alarms, since the
// registers before the bad one have been written.
pub fn write(edit plant: Plant, edit alarms: Alarms, unit: u8, request: Write) {
  // The only request that ends a lockout is a 1 written to the controller's reset register.
  spec asks_for_reset = unit == 255 and request.first == 0 and request.values.first() == 1
  claim if old plant.room.is_locked_out() and not plant.room.is_locked_out() { asks_for_reset }

  // By itself, that always works once the oxygen is back.
  claim if asks_for_reset and request.values.size == 1 and old plant.room.oxygen >= 195_000_000 {
    succeeds and not plant.room.is_locked_out()
  }

  // A lid that's reported open is open, so its boil-off can't be taken for a leak.
  claim if succeeds and unit != 255 and request.first == 0 and request.values.first() == 1 {
    any vessel in plant.vessels { vessel.rating.address == unit and vessel.is_lid_open }
  }

  claim keeps_insulation(plant, old plant, unit, request)
  claim if request.first >= 3 { identical(plant, old plant) }

  // It acknowledges exactly the alarms that it names, and logs that. It raises and clears none.
  claim changes_named_alarms(alarms, old alarms, old plant, unit, request, has_failed: fails)
  claim if succeeds and find_device(old plant, unit) returns device {
    alarms.log.has_added(old alarms.log, alarms.events_since(old alarms, plant, device))
  }

  // Each limit is what was last written to its own register.
  claim if succeeds {
    has_set_limits(alarms.limits, old alarms.limits, unit, request.first, request.values)
  }

  device = find_device(plant, unit)
  match device {
    :vessel(index) => write_to_vessel(edit plant, index, request)
    :controller => write_to_room(edit plant, request)
  }

  write_acknowledgement(edit alarms, plant, device, request)
  if device is :controller { write_limits(edit alarms, request) }

  last_register = if device is :controller { reserve_limit_register } else { acknowledge_register }
  if request.last() > last_register { fail Exception.illegal_address }
}

pub fn is_reset(unit: u8, request: Write) -> Bool {
  claim result == (unit == 255 and request.first == 0 and request.values.first() == 1)

  unit == controller_unit and request.value_for(reset_register) == 1
}

fn write_to_vessel(edit plant: Plant, index: Size, request: Write) {
  if request.value_for(lid_register) is some(value) {
    plant.command_vessel(index, if parse_flag(value) { :open_lid } else { :close_lid })
  }

  if request.value_for(heat_leak_register) is some(value) {
    percent = HeatLeak.of(value) else fail Exception.illegal_value
    plant.command_vessel(index, :set_heat_leak(percent))
  }

  if request.value_for(fill_register) is some(value) {
    plant.command_vessel(index, if parse_flag(value) { :request_fill } else { :withdraw_request })
  }
}

fn write_to_room(edit plant: Plant, request: Write) {
  if request.value_for(reset_register) is some(value) and parse_flag(value) {
    command_room(edit plant, :reset)
  }

  if request.value_for(ventilation_register) is some(value) {
    percent = Ventilation.of(value) else fail Exception.illegal_value
    command_room(edit plant, :set_ventilation(percent))
  }

  if request.value_for(spill_register) is some(value) {
    liquid = Volume.of(Int(value) * litre) else fail Exception.illegal_value
    command_room(edit plant, :spill(liquid))
  }
}

fn command_room(edit plant: Plant, command: room.RoomCommand) {
  plant.command_room(command) catch room.OxygenStillLow(_) { fail Exception.illegal_function }
}

fn write_acknowledgement(edit alarms: Alarms, plant: Plant, device: Device, request: Write) {
  bits = request.value_for(acknowledge_register) else return
  if (bits >> device.alarm_count()) != 0 { fail Exception.illegal_value }
  alarms.acknowledge(plant, device, bits)
}

fn write_limits(edit alarms: Alarms, request: Write) {
  if request.value_for(lid_limit_register) is some(value) {
    alarms.limits.lid_minutes = parse_limit(value)
  }

  if request.value_for(fill_limit_register) is some(value) {
    alarms.limits.fill_minutes = parse_limit(value)
  }

  if request.value_for(reserve_limit_register) is some(value) {
    alarms.limits.reserve_hours = parse_limit(value)
  }
}

fn parse_flag(value: u16) -> Bool {
  if value > 1 { fail Exception.illegal_value }
  value == 1
}

fn parse_limit(value: u16) -> Limit { Limit.of(value) else fail Exception.illegal_value }

// ## Terms for claims, taken from README.md's tables

// No write is evidence, and only one to a vessel's own heat leak register changes its insulation.
spec fn keeps_insulation(plant: Plant, before: Plant, unit: u8, request: Write) -> Bool {
  plant.vessels.size == before.vessels.size and every index, was in before.vessels {
    now = plant.vessels[index]
    now.evidence == was.evidence
      and now.gross_seconds == was.gross_seconds
      and (now.heat_leak == was.heat_leak
        or (unit == was.rating.address and request.values.get(1 - request.first) == now.heat_leak))
  }
}

// Each alarm that the write names is acknowledged, unless it failed, and every other is unchanged.
spec fn changes_named_alarms(
  alarms: Alarms,
  before: Alarms,
  plant: Plant,
  unit: u8,
  request: Write,
  has_failed: Bool,
) -> Bool {
  every device: Device {
    every bit, was in before.panel(device).alarms {
      now = alarms.panel(device).alarms[bit]
      if acknowledges(plant, unit, request, device, bit) {
        has_failed or now == Alarm { ..was, is_unacknowledged: false }
      } else {
        now == was
      }
    }
  }
}

// The write is to this device, and has this bit set in its value for holding 3.
pub spec fn acknowledges(plant: Plant, unit: u8, request: Write, device: Device, bit: Int) -> Bool {
  is_addressed = match device {
    :controller => unit == 255
    :vessel(index) => plant.vessels.find_where(vessel => vessel.rating.address == unit) == index
  }

  is_addressed and request.values.get(3 - request.first) is some(bits) and is_bit_set(bits, bit)
}

spec fn has_set_limits(now: Limits, was: Limits, unit: Int, first: Int, values: [u16]) -> Bool {
  if unit != 255 { return now == was }
  now.lid_minutes == (values.get(4 - first) else was.lid_minutes)
    and now.fill_minutes == (values.get(5 - first) else was.fill_minutes)
    and now.reserve_hours == (values.get(6 - first) else was.reserve_hours)
}

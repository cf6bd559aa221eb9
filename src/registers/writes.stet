// What a write to each holding register does.
part of registers

// If this fails, discard both, since the registers before the bad one have been written.
pub fn write(edit plant: Plant, edit alarms: Alarms, unit: u8, request: Write) {
  // The only request that ends a lockout is a 1 written to the controller's reset register.
  claim if old plant.room.is_locked_out() and not plant.room.is_locked_out() {
    unit == 255 and request.first == 0 and request.values.first() == 1
  }

  // That always works once the oxygen is back.
  claim if unit == 255
      and request.first == 0
      and request.values == [1]
      and old plant.room.oxygen >= 195_000_000 {
    succeeds and not plant.room.is_locked_out()
  }

  // No write is evidence, and only one to a vessel's own heat leak register changes its insulation.
  claim plant.vessels.size == old plant.vessels.size
  claim every index, vessel in old plant.vessels {
    plant.vessels[index].evidence == vessel.evidence
      and plant.vessels[index].gross_seconds == vessel.gross_seconds
      and (plant.vessels[index].heat_leak == vessel.heat_leak
        or (unit == vessel.rating.address
          and request.values.get(1 - request.first) == plant.vessels[index].heat_leak))
  }

  // A lid that's reported open is open, so its boil-off can't be taken for a leak.
  claim if succeeds and unit != 255 and request.first == 0 and request.values.first() == 1 {
    any vessel in plant.vessels { vessel.rating.address == unit and vessel.is_lid_open }
  }

  // It acknowledges exactly the alarms that it names, and logs that. It raises and clears none.
  claim if succeeds and find_device(old plant, unit) returns device {
    alarms.log.has_added(old alarms.log, alarms.events_since(old alarms, plant, device))
  }

  claim every device: Device {
    every bit, was in (old alarms).panel(device).alarms {
      now = alarms.panel(device).alarms[bit]
      if acknowledges(old plant, unit, request, device, bit) {
        fails or now == Alarm { ..was, is_unacknowledged: false }
      } else {
        now == was
      }
    }
  }

  claim if request.first >= 3 { identical(plant, old plant) }

  // Each limit is what was last written to its own register.
  claim if succeeds {
    has_set_limits(alarms.limits, old alarms.limits, unit, request.first, request.values)
  }

  device = find_device(plant, unit)
  for offset, value in request.values {
    invariant if offset == 0 { identical(plant, old plant) }
    invariant if device is :vessel(index)
        and request.first == 0
        and request.values[..offset].first() == 1 {
      plant.vessels[index].rating.address == unit and plant.vessels[index].is_lid_open
    }

    invariant every index, vessel in old plant.vessels {
      plant.vessels[index].heat_leak == vessel.heat_leak
        or (device == :vessel(index)
          and request.values.get(1 - request.first) == plant.vessels[index].heat_leak)
    }

    // The alarms and the log change at holding 3 alone, and the plant only before it.
    spec bits = request.values[..offset].get(3 - request.first) else 0

    invariant alarms.panel(device).has_acknowledged((old alarms).panel(device), bits)
    invariant every other: Device {
      other == device or alarms.panel(other) == (old alarms).panel(other)
    }

    invariant has_set_limits(
      alarms.limits,
      old alarms.limits,
      unit,
      request.first,
      request.values[..offset],
    )
    invariant if request.first + offset <= 3 { identical(alarms, old alarms) }
    invariant alarms.log.has_added(old alarms.log, alarms.events_since(old alarms, plant, device))

    register = request.first + offset
    if register >= acknowledge_register {
      write_to_alarms(edit alarms, plant, device, register, value)
      continue
    }

    match device {
      :vessel(index) => plant.command_vessel(index, vessel_command(register, value))
      :controller => {
        command = room_command(register, value) else continue
        plant.command_room(command) catch room.OxygenStillLow(_) { fail Exception.illegal_function }
      }
    }
  }
}

pub fn is_reset(unit: u8, request: Write) -> Bool {
  claim result == (unit == 255 and request.first == 0 and request.values.first() == 1)

  unit == controller_unit and request is Write { first: 0, values: [1, ..] }
}

fn room_command(register: Int, value: u16) -> RoomCommand? {
  match register {
    0 => if parse_flag(value) { :reset } else { none }
    1 => :set_ventilation(Ventilation.of(value) else fail Exception.illegal_value)
    2 => :spill(Volume.of(Int(value) * litre) else fail Exception.illegal_value)
    else => fail Exception.illegal_address
  }
}

fn vessel_command(register: Int, value: u16) -> VesselCommand {
  match register {
    0 => if parse_flag(value) { :open_lid } else { :close_lid }
    1 => :set_heat_leak(HeatLeak.of(value) else fail Exception.illegal_value)
    2 => if parse_flag(value) { :request_fill } else { :withdraw_request }
    else => fail Exception.illegal_address
  }
}

fn write_to_alarms(edit alarms: Alarms, plant: Plant, device: Device, register: Int, value: u16) {
  match (device, register) {
    (_, 3) => {
      if (value >> device.alarm_count()) != 0 { fail Exception.illegal_value }
      alarms.acknowledge(plant, device, value)
    }
    (:controller, 4) => alarms.limits.lid_minutes = parse_limit(value)
    (:controller, 5) => alarms.limits.fill_minutes = parse_limit(value)
    (:controller, 6) => alarms.limits.reserve_hours = parse_limit(value)
    else => fail Exception.illegal_address
  }
}

fn parse_flag(value: u16) -> Bool {
  if value > 1 { fail Exception.illegal_value }
  value == 1
}

fn parse_limit(value: u16) -> Limit { Limit.of(value) else fail Exception.illegal_value }

// ## Terms for claims, taken from README.md's tables

// The write is to this device, and has this bit set in its value for holding 3.
pub spec fn acknowledges(plant: Plant, unit: u8, request: Write, device: Device, bit: Int) -> Bool {
  is_addressed = match device {
    :controller => unit == 255
    :vessel(index) => plant.vessels.find_where(vessel => vessel.rating.address == unit) == index
  }

  is_addressed and request.values.get(3 - request.first) is some(bits) and is_bit_set(bits, bit)
}

spec fn has_set_limits(now: Limits, was: Limits, unit: Int, first: Int, values: [u16]) -> Bool {
  if unit != 255 { return now == was }
  now.lid_minutes == (values.get(4 - first) else was.lid_minutes)
    and now.fill_minutes == (values.get(5 - first) else was.fill_minutes)
    and now.reserve_hours == (values.get(6 - first) else was.reserve_hours)
}

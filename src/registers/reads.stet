// What each register reads.
part of registers

const first_suspect_register = 200
const first_attention_register = 500
const first_log_register = 1_000

pub fn read(plant: Plant, alarms: Alarms, unit: u8, request: Read) -> List<u16> {
  claim succeeds == has_registers(plant, unit, request.bank, request.first, request.count)
  claim if succeeds { result.size == request.count }

  // The suspect flag, count and list match the evidence, and the other readings are true too.
  claim if succeeds and request.bank is :input {
    every offset, value in result { is_true_reading(plant, unit, request.first + offset, value) }
  }

  // So are the alarms' bits and the log.
  claim if succeeds and request.bank is :input {
    every offset, value in result {
      shows_alarms(plant, alarms, unit, request.first + offset, value)
    }
  }

  // A monitor is never told to suspect a vessel that has nothing against it.
  claim if succeeds and request.bank is :input {
    every offset, value in result {
      if accused_by(unit, request.first + offset, value) is some(address) {
        any vessel in plant.vessels {
          vessel.rating.address == address and not vessel.evidence.is_clean()
        }
      }
    }
  }

  device = find_device(plant, unit)
  var values = List<u16>()
  for offset in 0..request.count {
    invariant offset == 0 or has_registers(plant, unit, request.bank, request.first, offset)

    register = request.first + offset
    value = match (device, request.bank) {
      (:vessel(index), :input) => vessel_input(plant, alarms, index, register)
      (:vessel(index), :holding) => vessel_holding(plant.vessels[index], register)
      (:controller, :input) => controller_input(plant, alarms, register)
      (:controller, :holding) => controller_holding(plant.room, alarms.limits, register)
    }

    values.push(u16(value else fail Exception.illegal_address))
  }

  values
}

// ## The controller

fn controller_input(plant: Plant, alarms: Alarms, register: Int) -> Int? {
  match register {
    0 => plant.vessels.size
    1 => plant.suspects().size
    2 => hundredths_of_percent(plant.room.oxygen)
    3 => supply_code(plant.room.supply)
    4 => plant.vessels.count(vessel => vessel.is_below_minimum())
    5 => plant.valves().count(valve => valve.is_open())
    6 => high_word(plant.seconds)
    7 => low_word(plant.seconds)
    8 => high_word(plant.delivered / litre)
    9 => low_word(plant.delivered / litre)
    10 => high_word(plant.vented / litre)
    11 => low_word(plant.vented / litre)
    12 => active_bits(alarms.panel(:controller))
    13 => unacknowledged_bits(alarms.panel(:controller))
    14 => count_alarms(plant, alarms, alarm => alarm.is_active())
    15 => count_alarms(plant, alarms, alarm => alarm.is_unacknowledged)
    16 => high_word(alarms.log.latest_number)
    17 => low_word(alarms.log.latest_number)
    _ if register >= first_log_register => log_word(alarms.log, register - first_log_register)
    _ if register >= first_attention_register =>
      attention_at(plant, alarms, register - first_attention_register)
    else => suspect_at(plant, register - first_suspect_register)
  }
}

// The list has room for every address, and is padded with zeros.
fn suspect_at(plant: Plant, position: Int) -> Int? {
  if not (0 <= position < layout.max_address) { return none }
  suspects = plant.suspects()
  if position < suspects.size { suspects[position] } else { 0 }
}

table supply_code(supply: Supply) -> Int {
  :open       => 0
  :cautious   => 1
  :locked_out => 2
}

fn controller_holding(room: Room, limits: Limits, register: Int) -> Int? {
  match register {
    // These are actions, so writing back what was read does nothing.
    registers.reset_register | registers.spill_register | registers.acknowledge_register => 0
    registers.ventilation_register => room.ventilation
    registers.lid_limit_register => limits.lid_minutes
    registers.fill_limit_register => limits.fill_minutes
    registers.reserve_limit_register => limits.reserve_hours
    else => none
  }
}

// ## A vessel

fn vessel_input(plant: Plant, alarms: Alarms, index: Size, register: Int) -> Int? {
  vessel = plant.vessels[index]
  match register {
    0 => decilitres(vessel.level)
    1 => decilitres(vessel.rating.capacity())
    2 => decilitres(vessel.rating.minimum())
    3 => vessel.branch + 1
    4 => tenths_of_hours(vessel.seconds_until(0))
    5 => tenths_of_hours(vessel.seconds_until(vessel.rating.minimum()))
    6 => vessel.evidence.last_hour_percent else 0
    7 => flag(vessel.evidence.is_suspect())
    8 => flag(vessel.is_below_minimum())
    9 => fill_state(plant, index).code
    10 => 100 * plant.pipe.chill_cost(vessel.branch) / plant.pipe.full_chill_cost(vessel.branch)
    11 => active_bits(alarms.panel(:vessel(index)))
    12 => unacknowledged_bits(alarms.panel(:vessel(index)))
    else => none
  }
}

table FillState | code: Int {
  idle          | 0
  waiting       | 1
  chilling      | 2
  filling       | 3
}

fn fill_state(plant: Plant, index: Size) -> FillState {
  vessel = plant.vessels[index]
  if plant.valves()[index].is_open() {
    return if plant.pipe.chill_cost(vessel.branch) > 0 { :chilling } else { :filling }
  }

  if vessel.demand is :idle { :idle } else { :waiting }
}

fn vessel_holding(vessel: Vessel, register: Int) -> Int? {
  match register {
    registers.lid_register => flag(vessel.is_lid_open)
    registers.heat_leak_register => vessel.heat_leak
    registers.fill_register => flag(vessel.demand is not :idle)
    registers.acknowledge_register => 0
    else => none
  }
}

// ## Terms for claims, taken from README.md's tables

spec fn has_registers(plant: Plant, unit: Int, bank: Bank, first: Int, count: Int) -> Bool {
  last = first + count - 1
  if unit != 255 and not plant.vessels.any(vessel => vessel.rating.address == unit) { return false }
  if bank is :holding {
    return last <= if unit == 255 { 6 } else { 3 }
  }

  if unit != 255 { return last <= 12 }
  last <= 17
    or (first >= 200 and last <= 446)
    or (first >= 500 and last <= 747)
    or (first >= 1_000 and last <= 8_999)
}

// Whether an input register has the right value, if it's one that a monitor raises an alarm on.
spec fn is_true_reading(plant: Plant, unit: Int, register: Int, value: Int) -> Bool {
  if unit == 255 { return is_true_of_plant(plant, register, value) }
  any vessel in plant.vessels {
    vessel.rating.address == unit and is_true_of_vessel(vessel, register, value)
  }
}

spec fn is_true_of_plant(plant: Plant, register: Int, value: Int) -> Bool {
  suspects = plant.vessels.filter(vessel => vessel.evidence.is_suspect())
  match register {
    1 => value == suspects.size
    2 => value == plant.room.oxygen / 100_000
    3 => (plant.room.supply, value) is (:open, 0) | (:cautious, 1) | (:locked_out, 2)
    4 => value == plant.low_count()
    200..=446 => value == (suspects.get(register - 200)?.rating.address else 0)
    else => true
  }
}

spec fn is_true_of_vessel(vessel: Vessel, register: Int, value: Int) -> Bool {
  match register {
    0 => value == vessel.level / 100_000_000
    4 => value == min(vessel.seconds_until(0) / 360, 65_535)
    5 => value == min(vessel.seconds_until(vessel.rating.minimum()) / 360, 65_535)
    6 => value == (vessel.evidence.last_hour_percent else 0)
    7 => (vessel.evidence.is_suspect(), value) is (true, 1) | (false, 0)
    8 => (vessel.is_below_minimum(), value) is (true, 1) | (false, 0)
    else => true
  }
}

// The address that a monitor would take this input register to be singling out.
spec fn accused_by(unit: Int, register: Int, value: Int) -> Int? {
  if value == 0 { return none }
  if unit == 255 and 200 <= register <= 446 { return value }
  if unit != 255 and register == 7 { unit } else { none }
}

// Whether an input register has the right value, if it belongs to the alarms or their log.
spec fn shows_alarms(plant: Plant, alarms: Alarms, unit: Int, register: Int, value: Int) -> Bool {
  if unit != 255 {
    index = plant.vessels.find_where(vessel => vessel.rating.address == unit) else return false
    return (register != 11 or shows_active(alarms.panel(:vessel(index)), value))
      and (register != 12 or shows_unacknowledged(alarms.panel(:vessel(index)), value))
  }

  match register {
    12 => shows_active(alarms.panel(:controller), value)
    13 => shows_unacknowledged(alarms.panel(:controller), value)
    16 => value == alarms.log.latest_number / 65_536 % 65_536
    17 => value == alarms.log.latest_number % 65_536
    1_000..=8_999 => shows_log(alarms.log, register - 1_000, value)
    else => true
  }
}

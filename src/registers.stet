// The register map: what each Modbus register means. README.md has it as tables.
import ./alarms { Alarms, Device, Limit, Limits }
import ./event_log { Change, Event, EventLog }
import ./layout
import ./modbus { Bank, Exception, Read, Write }
import ./panel { Alarm, is_bit_set, max_alarms, Panel }
import ./plant { Plant }
import ./room { Oxygen, Room, RoomCommand, Supply, Ventilation }
import ./units { hour, litre, Volume }
import ./vessel { VesselCommand, HeatLeak, Vessel }

// Modbus TCP's unit id for the server itself, as opposed to a device behind it.
const controller_unit = 255

const first_suspect_register = 200
const first_attention_register = 500
const first_log_register = 1_000
const registers_per_event = 8

// Each unit's holding registers from here on belong to its alarms.
const acknowledge_register = 3

fn find_device(plant: Plant, unit: u8) -> Device {
  if unit == controller_unit { return :controller }
  :vessel(plant.find_vessel(unit) else fail Exception.no_such_unit)
}

pub fn read(plant: Plant, alarms: Alarms, unit: u8, request: Read) -> List<u16> {
  claim succeeds == has_registers(plant, unit, request.bank, request.first, request.count)
  claim if succeeds { result.size == request.count }

  // The suspect flag, count and list match the evidence, and the other readings are true too.
  claim if succeeds and request.bank is :input {
    every offset, value in result { is_true_reading(plant, unit, request.first + offset, value) }
  }

  // So are the alarms' bits and the log.
  claim if succeeds and request.bank is :input {
    every offset, value in result {
      shows_alarms(plant, alarms, unit, request.first + offset, value)
    }
  }

  // A monitor is never told to suspect a vessel that has nothing against it.
  claim if succeeds and request.bank is :input {
    every offset, value in result {
      if accused_by(unit, request.first + offset, value) is some(address) {
        any vessel in plant.vessels {
          vessel.rating.address == address and not vessel.evidence.is_clean()
        }
      }
    }
  }

  device = find_device(plant, unit)
  var values = List<u16>()
  for offset in 0..request.count {
    invariant offset == 0 or has_registers(plant, unit, request.bank, request.first, offset)

    register = request.first + offset
    value = match (device, request.bank) {
      (:vessel(index), :input) => vessel_input(plant, alarms, index, register)
      (:vessel(index), :holding) => vessel_holding(plant.vessels[index], register)
      (:controller, :input) => controller_input(plant, alarms, register)
      (:controller, :holding) => controller_holding(plant.room, alarms.limits, register)
    }

    values.push(u16(value else fail Exception.illegal_address))
  }

  values
}

// If this fails, discard both, since the registers before the bad one have been written.
pub fn write(edit plant: Plant, edit alarms: Alarms, unit: u8, request: Write) {
  // The only request that ends a lockout is a 1 written to the controller's reset register.
  claim if old plant.room.is_locked_out() and not plant.room.is_locked_out() {
    unit == 255 and request.first == 0 and request.values.first() == 1
  }

  // That always works once the oxygen is back.
  claim if unit == 255
      and request.first == 0
      and request.values == [1]
      and old plant.room.oxygen >= 195_000_000 {
    succeeds and not plant.room.is_locked_out()
  }

  // No write is evidence, and only one to a vessel's own heat leak register changes its insulation.
  claim plant.vessels.size == old plant.vessels.size
  claim every index, vessel in old plant.vessels {
    plant.vessels[index].evidence == vessel.evidence
      and plant.vessels[index].gross_seconds == vessel.gross_seconds
      and (plant.vessels[index].heat_leak == vessel.heat_leak
        or (unit == vessel.rating.address
          and request.values.get(1 - request.first) == plant.vessels[index].heat_leak))
  }

  // A lid that's reported open is open, so its boil-off can't be taken for a leak.
  claim if succeeds and unit != 255 and request.first == 0 and request.values.first() == 1 {
    any vessel in plant.vessels { vessel.rating.address == unit and vessel.is_lid_open }
  }

  // It acknowledges exactly the alarms that it names, and logs that. It raises and clears none.
  claim if succeeds and find_device(old plant, unit) returns device {
    alarms.log.has_added(old alarms.log, alarms.events_since(old alarms, plant, device))
  }

  claim every device: Device {
    every bit, was in (old alarms).panel(device).alarms {
      now = alarms.panel(device).alarms[bit]
      if acknowledges(old plant, unit, request, device, bit) {
        fails or now == Alarm { ..was, is_unacknowledged: false }
      } else {
        now == was
      }
    }
  }

  claim if request.first >= 3 { identical(plant, old plant) }

  // Each limit is what was last written to its own register.
  claim if succeeds {
    has_set_limits(alarms.limits, old alarms.limits, unit, request.first, request.values)
  }

  device = find_device(plant, unit)
  for offset, value in request.values {
    invariant if offset == 0 { identical(plant, old plant) }
    invariant if device is :vessel(index)
        and request.first == 0
        and request.values[..offset].first() == 1 {
      plant.vessels[index].rating.address == unit and plant.vessels[index].is_lid_open
    }

    invariant every index, vessel in old plant.vessels {
      plant.vessels[index].heat_leak == vessel.heat_leak
        or (device == :vessel(index)
          and request.values.get(1 - request.first) == plant.vessels[index].heat_leak)
    }

    // The alarms and the log change at holding 3 alone, and the plant only before it.
    spec bits = request.values[..offset].get(3 - request.first) else 0

    invariant alarms.panel(device).has_acknowledged((old alarms).panel(device), bits)
    invariant every other: Device {
      other == device or alarms.panel(other) == (old alarms).panel(other)
    }

    invariant has_set_limits(
      alarms.limits,
      old alarms.limits,
      unit,
      request.first,
      request.values[..offset],
    )
    invariant if request.first + offset <= 3 { identical(alarms, old alarms) }
    invariant alarms.log.has_added(old alarms.log, alarms.events_since(old alarms, plant, device))

    register = request.first + offset
    if register >= acknowledge_register {
      write_to_alarms(edit alarms, plant, device, register, value)
      continue
    }

    match device {
      :vessel(index) => plant.command_vessel(index, vessel_command(register, value))
      :controller => {
        command = room_command(register, value) else continue
        plant.command_room(command) catch room.OxygenStillLow(_) { fail Exception.illegal_function }
      }
    }
  }
}

// ## The controller

pub fn is_reset(unit: u8, request: Write) -> Bool {
  claim result == (unit == 255 and request.first == 0 and request.values.first() == 1)

  unit == controller_unit and request is Write { first: 0, values: [1, ..] }
}

fn controller_input(plant: Plant, alarms: Alarms, register: Int) -> Int? {
  match register {
    0 => plant.vessels.size
    1 => plant.suspects().size
    2 => hundredths_of_percent(plant.room.oxygen)
    3 => supply_code(plant.room.supply)
    4 => plant.vessels.count(vessel => vessel.is_below_minimum())
    5 => plant.valves().count(valve => valve.is_open())
    6 => high_word(plant.seconds)
    7 => low_word(plant.seconds)
    8 => high_word(plant.delivered / litre)
    9 => low_word(plant.delivered / litre)
    10 => high_word(plant.vented / litre)
    11 => low_word(plant.vented / litre)
    12 => active_bits(alarms.panel(:controller))
    13 => unacknowledged_bits(alarms.panel(:controller))
    14 => count_alarms(plant, alarms, alarm => alarm.is_active())
    15 => count_alarms(plant, alarms, alarm => alarm.is_unacknowledged)
    16 => high_word(alarms.log.latest_number)
    17 => low_word(alarms.log.latest_number)
    _ if register >= first_log_register => log_word(alarms.log, register - first_log_register)
    _ if register >= first_attention_register =>
      attention_at(plant, alarms, register - first_attention_register)
    else => suspect_at(plant, register - first_suspect_register)
  }
}

// The list has room for every address, and is padded with zeros.
fn suspect_at(plant: Plant, position: Int) -> Int? {
  if not (0 <= position < layout.max_address) { return none }
  suspects = plant.suspects()
  if position < suspects.size { suspects[position] } else { 0 }
}

table supply_code(supply: Supply) -> Int {
  :open       => 0
  :cautious   => 1
  :locked_out => 2
}

fn controller_holding(room: Room, limits: Limits, register: Int) -> Int? {
  match register {
    0 | 2 | 3 => 0  // These are actions, so writing back what was read does nothing.
    1 => room.ventilation
    4 => limits.lid_minutes
    5 => limits.fill_minutes
    6 => limits.reserve_hours
    else => none
  }
}

fn room_command(register: Int, value: u16) -> RoomCommand? {
  match register {
    0 => if parse_flag(value) { :reset } else { none }
    1 => :set_ventilation(Ventilation.of(value) else fail Exception.illegal_value)
    2 => :spill(Volume.of(Int(value) * litre) else fail Exception.illegal_value)
    else => fail Exception.illegal_address
  }
}

// ## A vessel

fn vessel_input(plant: Plant, alarms: Alarms, index: Size, register: Int) -> Int? {
  vessel = plant.vessels[index]
  match register {
    0 => decilitres(vessel.level)
    1 => decilitres(vessel.rating.capacity())
    2 => decilitres(vessel.rating.minimum())
    3 => vessel.branch + 1
    4 => tenths_of_hours(vessel.seconds_until(0))
    5 => tenths_of_hours(vessel.seconds_until(vessel.rating.minimum()))
    6 => vessel.evidence.last_hour_percent else 0
    7 => flag(vessel.evidence.is_suspect())
    8 => flag(vessel.is_below_minimum())
    9 => fill_state(plant, index).code
    10 => 100 * plant.pipe.chill_cost(vessel.branch) / plant.pipe.full_chill_cost(vessel.branch)
    11 => active_bits(alarms.panel(:vessel(index)))
    12 => unacknowledged_bits(alarms.panel(:vessel(index)))
    else => none
  }
}

table FillState | code: Int {
  idle          | 0
  waiting       | 1
  chilling      | 2
  filling       | 3
}

fn fill_state(plant: Plant, index: Size) -> FillState {
  vessel = plant.vessels[index]
  if plant.valves()[index].is_open() {
    return if plant.pipe.chill_cost(vessel.branch) > 0 { :chilling } else { :filling }
  }

  if vessel.demand is :idle { :idle } else { :waiting }
}

fn vessel_holding(vessel: Vessel, register: Int) -> Int? {
  match register {
    0 => flag(vessel.is_lid_open)
    1 => vessel.heat_leak
    2 => flag(vessel.demand is not :idle)
    3 => 0
    else => none
  }
}

fn vessel_command(register: Int, value: u16) -> VesselCommand {
  match register {
    0 => if parse_flag(value) { :open_lid } else { :close_lid }
    1 => :set_heat_leak(HeatLeak.of(value) else fail Exception.illegal_value)
    2 => if parse_flag(value) { :request_fill } else { :withdraw_request }
    else => fail Exception.illegal_address
  }
}

// ## Alarms and their log

fn write_to_alarms(edit alarms: Alarms, plant: Plant, device: Device, register: Int, value: u16) {
  match (device, register) {
    (_, 3) => {
      if (value >> device.alarm_count()) != 0 { fail Exception.illegal_value }
      alarms.acknowledge(plant, device, value)
    }
    (:controller, 4) => alarms.limits.lid_minutes = parse_limit(value)
    (:controller, 5) => alarms.limits.fill_minutes = parse_limit(value)
    (:controller, 6) => alarms.limits.reserve_hours = parse_limit(value)
    else => fail Exception.illegal_address
  }
}

fn active_bits(panel: Panel) -> Int {
  claim shows_active(panel, result)

  pack_bits(panel.alarms.map(alarm => alarm.is_active()))
}

fn unacknowledged_bits(panel: Panel) -> Int {
  claim shows_unacknowledged(panel, result)

  pack_bits(panel.alarms.map(alarm => alarm.is_unacknowledged))
}

// In the layout's order, and then the controller.
fn devices(plant: Plant) -> List<Device> {
  List.filled_by(plant.vessels.size, index => Device.vessel(index)) + [Device.controller]
}

fn count_alarms(plant: Plant, alarms: Alarms, counts: fn(Alarm) -> Bool) -> Int {
  devices(plant).sum(device => alarms.panel(device).alarms.count(counts))
}

// The list has room for every address and the controller, and is padded with zeros.
fn attention_at(plant: Plant, alarms: Alarms, position: Size) -> Int? {
  if position > layout.max_address { return none }
  listed = devices(plant).filter(device => alarms.panel(device).needs_attention())
  if position >= listed.size { return 0 }
  match listed[position] {
    :vessel(index) => plant.vessels[index].rating.address
    :controller => controller_unit
  }
}

fn log_word(log: EventLog, offset: Size) -> Int? {
  claim if result is some(value) { shows_log(log, offset, value) }

  slot = offset / registers_per_event
  if slot >= event_log.capacity { return none }

  // The slot shows the latest event whose number belongs there.
  number = log.latest_number - (log.latest_number - 1 - slot).floor_mod(event_log.capacity)
  event = log.get(number) else return 0
  (unit, reading) = match event.source {
    :vessel(address, level) => (Int(address), decilitres(level))
    :controller(oxygen) => (controller_unit, hundredths_of_percent(oxygen))
  }

  match offset % registers_per_event {
    0 => high_word(number)
    1 => low_word(number)
    2 => high_word(event.seconds)
    3 => low_word(event.seconds)
    4 => unit
    5 => event.bit
    6 => change_code(event.change)
    else => reading
  }
}

table change_code(change: Change) -> Int {
  :raised       => 1
  :cleared      => 2
  :acknowledged => 3
}

// ## Values

fn flag(is_set: Bool) -> Int {
  if is_set { 1 } else { 0 }
}

fn parse_flag(value: u16) -> Bool {
  if value > 1 { fail Exception.illegal_value }
  value == 1
}

// The first flag is bit 0.
fn pack_bits(flags: [Bool]) -> Int {
  require flags.size == max_alarms

  claim 0 <= result < 64 and every bit, is_set in flags { is_bit_set(result, bit) == is_set }

  var bits = 0
  for is_set in reverse flags { bits = 2 * bits + flag(is_set) }
  bits
}

fn parse_limit(value: u16) -> Limit { Limit.of(value) else fail Exception.illegal_value }

// A counter takes two registers, and rolls over as a meter does.
fn high_word(counter: i128) -> Int { u16.wrap(counter >> 16) }

fn low_word(counter: i128) -> Int { u16.wrap(counter) }

fn decilitres(volume: Volume) -> Int { volume * 10 / litre }

fn hundredths_of_percent(oxygen: Oxygen) -> Int { oxygen / 100_000 }

// A register's highest value stands for that long or longer.
fn tenths_of_hours(seconds: Int) -> Int { min(seconds / (hour / 10), 0xFFFF) }

// ## Terms for claims, taken from README.md's tables

spec fn has_registers(plant: Plant, unit: Int, bank: Bank, first: Int, count: Int) -> Bool {
  last = first + count - 1
  if unit != 255 and not plant.vessels.any(vessel => vessel.rating.address == unit) { return false }
  if bank is :holding {
    return last <= if unit == 255 { 6 } else { 3 }
  }

  if unit != 255 { return last <= 12 }
  last <= 17
    or (first >= 200 and last <= 446)
    or (first >= 500 and last <= 747)
    or (first >= 1_000 and last <= 8_999)
}

// The write is to this device, and has this bit set in its value for holding 3.
pub spec fn acknowledges(plant: Plant, unit: u8, request: Write, device: Device, bit: Int) -> Bool {
  is_addressed = match device {
    :controller => unit == 255
    :vessel(index) => plant.vessels.find_where(vessel => vessel.rating.address == unit) == index
  }

  is_addressed and request.values.get(3 - request.first) is some(bits) and is_bit_set(bits, bit)
}

// Whether an input register has the right value, if it's one that a monitor raises an alarm on.
spec fn is_true_reading(plant: Plant, unit: Int, register: Int, value: Int) -> Bool {
  if unit == 255 { return is_true_of_plant(plant, register, value) }
  any vessel in plant.vessels {
    vessel.rating.address == unit and is_true_of_vessel(vessel, register, value)
  }
}

spec fn is_true_of_plant(plant: Plant, register: Int, value: Int) -> Bool {
  suspects = plant.vessels.filter(vessel => vessel.evidence.is_suspect())
  match register {
    1 => value == suspects.size
    2 => value == plant.room.oxygen / 100_000
    3 => (plant.room.supply, value) is (:open, 0) | (:cautious, 1) | (:locked_out, 2)
    4 => value == plant.low_count()
    200..=446 => value == (suspects.get(register - 200)?.rating.address else 0)
    else => true
  }
}

spec fn is_true_of_vessel(vessel: Vessel, register: Int, value: Int) -> Bool {
  match register {
    0 => value == vessel.level / 100_000_000
    4 => value == min(vessel.seconds_until(0) / 360, 65_535)
    5 => value == min(vessel.seconds_until(vessel.rating.minimum()) / 360, 65_535)
    6 => value == (vessel.evidence.last_hour_percent else 0)
    7 => (vessel.evidence.is_suspect(), value) is (true, 1) | (false, 0)
    8 => (vessel.is_below_minimum(), value) is (true, 1) | (false, 0)
    else => true
  }
}

// The address that a monitor would take this input register to be singling out.
spec fn accused_by(unit: Int, register: Int, value: Int) -> Int? {
  if value == 0 { return none }
  if unit == 255 and 200 <= register <= 446 { return value }
  if unit != 255 and register == 7 { unit } else { none }
}

spec fn has_set_limits(now: Limits, was: Limits, unit: Int, first: Int, values: [u16]) -> Bool {
  if unit != 255 { return now == was }
  now.lid_minutes == (values.get(4 - first) else was.lid_minutes)
    and now.fill_minutes == (values.get(5 - first) else was.fill_minutes)
    and now.reserve_hours == (values.get(6 - first) else was.reserve_hours)
}

// Whether an input register has the right value, if it belongs to the alarms or their log.
spec fn shows_alarms(plant: Plant, alarms: Alarms, unit: Int, register: Int, value: Int) -> Bool {
  if unit != 255 {
    index = plant.vessels.find_where(vessel => vessel.rating.address == unit) else return false
    return (register != 11 or shows_active(alarms.panel(:vessel(index)), value))
      and (register != 12 or shows_unacknowledged(alarms.panel(:vessel(index)), value))
  }

  match register {
    12 => shows_active(alarms.panel(:controller), value)
    13 => shows_unacknowledged(alarms.panel(:controller), value)
    16 => value == alarms.log.latest_number / 65_536 % 65_536
    17 => value == alarms.log.latest_number % 65_536
    1_000..=8_999 => shows_log(alarms.log, register - 1_000, value)
    else => true
  }
}

spec fn shows_active(panel: Panel, bits: Int) -> Bool {
  bits < 64 and every bit, alarm in panel.alarms { is_bit_set(bits, bit) == alarm.is_active() }
}

spec fn shows_unacknowledged(panel: Panel, bits: Int) -> Bool {
  bits < 64
    and every bit, alarm in panel.alarms { is_bit_set(bits, bit) == alarm.is_unacknowledged }
}

// A slot that's unused reads 0, and each event that's kept is in its own slot.
spec fn shows_log(log: EventLog, offset: Int, value: Int) -> Bool {
  if offset >= 8 * log.latest_number { return value == 0 }
  every number in 1..=log.latest_number {
    if log.get(number) is some(event) and offset / 8 == (number - 1) % 1_000 {
      shows_event(number, event, offset % 8, value)
    }
  }
}

spec fn shows_event(number: Int, event: Event, word: Int, value: Int) -> Bool {
  match (word, event.source) {
    (0, _) => value == number / 65_536 % 65_536
    (1, _) => value == number % 65_536
    (2, _) => value == event.seconds.floor_div(65_536).floor_mod(65_536)
    (3, _) => value == event.seconds.floor_mod(65_536)
    (4, :vessel(address, _)) => value == address
    (4, :controller(_)) => value == 255
    (5, _) => value == event.bit
    (6, _) => (event.change, value) is (:raised, 1) | (:cleared, 2) | (:acknowledged, 3)
    (_, :vessel(_, level)) => value == level / 100_000_000
    (_, :controller(oxygen)) => value == oxygen / 100_000
  }
}

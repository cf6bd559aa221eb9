// The input registers that show the alarms: each unit's bits, their counts and the list of units.
part of registers

fn active_bits(panel: Panel) -> Int {
  claim shows_active(panel, result)

  pack_bits(panel.alarms.map(alarm => alarm.is_active()))
}

fn unacknowledged_bits(panel: Panel) -> Int {
  claim shows_unacknowledged(panel, result)

  pack_bits(panel.alarms.map(alarm => alarm.is_unacknowledged))
}

// In the layout's order, and then the controller.
fn devices(plant: Plant) -> List<Device> {
  List.filled_by(plant.vessels.size, index => Device.vessel(index)) + [Device.controller]
}

fn count_alarms(plant: Plant, alarms: Alarms, counts: fn(Alarm) -> Bool) -> Int {
  devices(plant).sum(device => alarms.panel(device).alarms.count(counts))
}

// The list has room for every address and the controller, and is padded with zeros.
fn attention_at(plant: Plant, alarms: Alarms, position: Size) -> Int? {
  if position > layout.max_address { return none }
  listed = devices(plant).filter(device => alarms.panel(device).needs_attention())
  if position >= listed.size { return 0 }
  match listed[position] {
    :vessel(index) => plant.vessels[index].rating.address
    :controller => controller_unit
  }
}

// The first flag is bit 0.
fn pack_bits(flags: [Bool]) -> Int {
  require flags.size == max_alarms

  claim 0 <= result < 64 and every bit, is_set in flags { is_bit_set(result, bit) == is_set }

  var bits = 0
  for is_set in reverse flags { bits = 2 * bits + flag(is_set) }
  bits
}

// ## Terms for claims, taken from README.md's tables

spec fn shows_active(panel: Panel, bits: Int) -> Bool {
  bits < 64 and every bit, alarm in panel.alarms { is_bit_set(bits, bit) == alarm.is_active() }
}

spec fn shows_unacknowledged(panel: Panel, bits: Int) -> Bool {
  bits < 64
    and every bit, alarm in panel.alarms { is_bit_set(bits, bit) == alarm.is_unacknowledged }
}

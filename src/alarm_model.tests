// A slow model of the alarms, written from their rules alone. It watches a plant of its own, which
// never hears of an acknowledgement or a limit.
import ./alarms { Alarms }
import ./insulation_model { InsulationModel }
import ./layout { Branch, Layout }
import ./modbus { Bank, Read, Write }
import ./monitor { Entry, Monitor }
import ./plant { Plant }
import ./registers
import ./sample_layouts { rating }

// A unit and a bit.
type Key = (Int, Int)

pub data Model {
  plant: Plant,
  limits: List<Int> = [10, 180, 24],
  log: List<Entry> = [],  // Nothing is dropped, and the alarms' bits are worked out from it.
  last_held: Map<Key, Int> = Map(),
  unbroken_from: Map<Key, Int> = Map(),
  lid_last_open: Map<Int, Int> = Map(),
  insulation: Map<Int, InsulationModel> = Map(),
}

pub fn Model.register(self, unit: Int, bank: Bank, register: Int) -> Int {
  registers.read(@plant, Alarms(), u8(unit), Read { bank, first: u16(register), count: 1 })[0]
}

pub fn Model.run_for(edit self, seconds: Int) {
  for _ in 0..seconds {
    levels = @plant.vessels.map(vessel => vessel.level)
    began = @plant.seconds
    @plant.run_for(1)
    for index, vessel in @plant.vessels {
      unit = Int(vessel.rating.address)
      lost = levels[index] + vessel.inflow - vessel.level
      is_disturbed = @is_disturbed(unit, began)
      edit judged = @insulation.get_or_insert(unit, InsulationModel {})
      judged.observe(lost, vessel.rating.boil_off(), vessel.level == 0, is_disturbed)
    }

    @judge()
  }
}

fn Model.is_disturbed(self, unit: Int, now: Int) -> Bool {
  @lid_last_open.get(unit) is some(then) and now < then + 900
}

// The vessel's inputs 6 and 7.
pub fn Model.verdict(self, unit: Int) -> List<Int> { @insulation.get(unit)?.inputs() else [0, 0] }

// The write has to be one that's accepted.
pub fn Model.set(edit self, unit: Int, first: Int, values: [Int]) {
  for offset, value in values {
    register = first + offset
    if register < 3 {
      var unused = Alarms()
      request = Write { first: u16(register), values: [u16(value)] }
      registers.write(edit @plant, edit unused, u8(unit), request)
    } else if register == 3 {
      acknowledged = value & @bits(unit, until: 3)
      for bit in 0..6 {
        if (acknowledged & (1 << bit)) != 0 { @add(unit, bit, kind: 3) }
      }
    } else {
      @limits[register - 4] = value
    }
  }

  @judge()
}

// The alarms that have been raised, and have had no event of the kind `until` since.
pub fn Model.bits(self, unit: Int, until: Int) -> Int {
  var bits = 0
  for (_, _, owner, bit, kind, _) in @log {
    if owner == unit and kind == 1 { bits |= 1 << bit }
    if owner == unit and kind == until { bits &= ~(1 << bit) }
  }

  bits
}

fn Model.judge(edit self) {
  now = @plant.seconds
  for vessel in copy @plant.vessels {
    unit = Int(vessel.rating.address)
    is_open = @register(unit, :holding, 0) == 1
    if is_open { @lid_last_open[unit] = now }
    is_disturbed = @is_disturbed(unit, now)
    is_reserve_active = @bits(unit, until: 2) >= 32
    is_reserve_short = @register(unit, :input, 4) < 10 * @limits[2]
    lid_time = @unbroken_time((unit, 2), is_open)
    fill_time = @unbroken_time((unit, 3), @register(unit, :holding, 2) == 1)
    @judge_unit(unit, [
      @register(unit, :input, 8) == 1,
      vessel.level == 0,
      lid_time >= 60 * @limits[0],
      fill_time >= 60 * @limits[1],
      @verdict(unit)[1] == 1,
      is_reserve_short and (is_reserve_active or not is_disturbed),
    ])
  }

  supply = @register(255, :input, 3)
  @judge_unit(255, [supply == 2, supply >= 1])
}

fn Model.unbroken_time(edit self, key: Key, is_so: Bool) -> Int {
  if is_so {
    return @plant.seconds - @unbroken_from.get_or_insert(key, @plant.seconds)
  }

  @unbroken_from.swap_remove(key)
  0
}

fn Model.judge_unit(edit self, unit: Int, conditions: [Bool]) {
  active = @bits(unit, until: 2)
  for bit, holds in conditions {
    if holds { @last_held[(unit, bit)] = @plant.seconds }
    if (active & (1 << bit)) == 0 {
      if holds { @add(unit, bit, kind: 1) }
    } else if (unit, bit) == (255, 0) {
      if not holds { @add(unit, bit, kind: 2) }
    } else if @last_held.get((unit, bit)) == @plant.seconds - 300 {
      @add(unit, bit, kind: 2)
    }
  }
}

fn Model.add(edit self, unit: Int, bit: Int, kind: Int) {
  reading = @register(unit, :input, if unit == 255 { 2 } else { 0 })
  @log.push((@log.size + 1, @plant.seconds, unit, bit, kind, reading))
}

// ## Comparing the model with the real alarms

// The vessels are out of address order. At their worst they're dry in under half an hour, and the
// first one's reserve is near the first limit.
pub fn small_vessels() -> Layout {
  vessels = [rating(7, 4, 2, 3_990), rating(2, 2, 1, 1_950)]
  Layout { branches: [Branch { chill_litres: 4, vessels }] }
}

// Both have to have been built from `small_vessels`.
pub fn expect_agreement(monitor: Monitor, model: Model) {
  expect monitor.state.plant == model.plant
  expect monitor.holdings(255, 4, 3) == model.limits
  expect monitor.latest_event() == model.log.size
  for slot, entry in model.log { expect monitor.entry_at(1_000 + 8 * slot) == entry }

  for unit in [7, 2] { expect monitor.inputs(unit, 6, 2) == model.verdict(unit) }

  var listed = List<Int>(), counts: List<Int> = [0, 0]
  for unit in [7, 2, 255] {
    bits: List<Int> = [model.bits(unit, until: 2), model.bits(unit, until: 3)]
    expect monitor.inputs(unit, if unit == 255 { 12 } else { 11 }, 2) == bits
    if bits != [0, 0] { listed.push(unit) }
    for i in 0..2 { counts[i] += u8(bits[i]).count_ones() }
  }

  listed.grow_to(4, 0)
  expect monitor.inputs(255, 500, 4) == listed
  expect monitor.inputs(255, 14, 2) == counts
}

// The register map: what each Modbus register means. README.md has it as tables.
part registers/reads, registers/writes, registers/alarm_bits, registers/log

import ./alarms { Alarms, Device, Limit, Limits }
import ./event_log { Change, Event, EventLog }
import ./layout
import ./modbus { Bank, Exception, Read, Write }
import ./panel { Alarm, is_bit_set, max_alarms, Panel }
import ./plant { Plant }
import ./room { Oxygen, Room, Supply, Ventilation }
import ./units { hour, litre, Volume }
import ./vessel { HeatLeak, Vessel }

// Modbus TCP's unit id for the server itself, as opposed to a device behind it.
const controller_unit = 255

// A vessel's holding registers.
const lid_register = 0
const heat_leak_register = 1
const fill_register = 2

// Every unit has this one, and it's a vessel's last.
const acknowledge_register = 3

// The controller's others.
const reset_register = 0
const ventilation_register = 1
const spill_register = 2
const lid_limit_register = 4
const fill_limit_register = 5
const reserve_limit_register = 6

fn find_device(plant: Plant, unit: u8) -> Device {
  if unit == controller_unit { return :controller }
  :vessel(plant.find_vessel(unit) else fail Exception.no_such_unit)
}

// ## Values

fn flag(is_set: Bool) -> Int {
  if is_set { 1 } else { 0 }
}

// A counter takes two registers, and rolls over as a meter does.
fn high_word(counter: i128) -> Int { u16.wrap(counter >> 16) }

fn low_word(counter: i128) -> Int { u16.wrap(counter) }

fn decilitres(volume: Volume) -> Int { volume * 10 / litre }

fn hundredths_of_percent(oxygen: Oxygen) -> Int { oxygen / 100_000 }

// A register's highest value stands for that long or longer.
fn tenths_of_hours(seconds: Int) -> Int { min(seconds / (hour / 10), 0xFFFF) }

// The register map: what each Modbus register means. README.md has it as tables.
import ./modbus { Exception, Read }
import ./plant { Plant }
import ./units { hour, litre, Volume }
import ./vessel { Vessel }

pub fn read(plant: Plant, unit: u8, request: Read) -> List<u16> {
  index = plant.find_vessel(unit) else fail Exception.no_such_unit
  var values = List<u16>()
  for offset in 0..request.count {
    register = request.first + offset
    value = vessel_input(plant.vessels[index], register) else fail Exception.illegal_address
    values.push(u16(value))
  }

  values
}

// ## A vessel

fn vessel_input(vessel: Vessel, register: Int) -> Int? {
  match register {
    0 => decilitres(vessel.level)
    1 => decilitres(vessel.rating.capacity())
    2 => decilitres(vessel.rating.minimum())
    3 => vessel.branch + 1
    4 => tenths_of_hours(vessel.seconds_until(0))
    5 => tenths_of_hours(vessel.seconds_until(vessel.rating.minimum()))
    else => none
  }
}

fn decilitres(volume: Volume) -> Int { volume * 10 / litre }

// A register's highest value stands for that long or longer.
fn tenths_of_hours(seconds: Int) -> Int { min(seconds / (hour / 10), 0xFFFF) }

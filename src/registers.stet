// The register map: what each Modbus register means. README.md has it as tables.
import ./modbus { Exception, Read }
import ./plant { Plant }
import ./units { litre, Volume }
import ./vessel { Vessel }

pub fn read(plant: Plant, unit: u8, request: Read) -> List<u16> {
  index = plant.find_vessel(unit) else fail Exception.no_such_unit
  var values = List<u16>()
  for offset in 0..request.count {
    register = request.first + offset
    value = vessel_input(plant.vessels[index], register) else fail Exception.illegal_address
    values.push(u16(value))
  }

  values
}

// ## A vessel

fn vessel_input(vessel: Vessel, register: Int) -> Int? {
  match register {
    0 => decilitres(vessel.level)
    1 => decilitres(vessel.rating.capacity())
    2 => decilitres(vessel.rating.minimum())
    3 => vessel.branch + 1
    else => none
  }
}

fn decilitres(volume: Volume) -> Int { volume * 10 / litre }

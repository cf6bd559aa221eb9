// The register map: what each Modbus register means. README.md has it as tables.
import ./modbus { Exception, Read, Write }
import ./plant { Plant }
import ./units { hour, litre, Volume }
import ./vessel { Command, HeatLeak, Vessel }

pub fn read(plant: Plant, unit: u8, request: Read) -> List<u16> {
  index = plant.find_vessel(unit) else fail Exception.no_such_unit
  var values = List<u16>()
  for offset in 0..request.count {
    register = request.first + offset
    value = match request.bank {
      :input => vessel_input(plant.vessels[index], register)
      :holding => vessel_holding(plant.vessels[index], register)
    }

    values.push(u16(value else fail Exception.illegal_address))
  }

  values
}

// If this fails, discard the plant, since the registers before the bad one have been written.
pub fn write(edit plant: Plant, unit: u8, request: Write) {
  index = plant.find_vessel(unit) else fail Exception.no_such_unit
  for offset, value in request.values {
    plant.command_vessel(index, vessel_command(request.first + offset, value))
  }
}

// ## A vessel

fn vessel_input(vessel: Vessel, register: Int) -> Int? {
  match register {
    0 => decilitres(vessel.level)
    1 => decilitres(vessel.rating.capacity())
    2 => decilitres(vessel.rating.minimum())
    3 => vessel.branch + 1
    4 => tenths_of_hours(vessel.seconds_until(0))
    5 => tenths_of_hours(vessel.seconds_until(vessel.rating.minimum()))
    else => none
  }
}

fn vessel_holding(vessel: Vessel, register: Int) -> Int? {
  match register {
    0 => flag(vessel.is_lid_open)
    1 => vessel.heat_leak
    else => none
  }
}

fn vessel_command(register: Int, value: u16) -> Command {
  match register {
    0 => if parse_flag(value) { :open_lid } else { :close_lid }
    1 => :set_heat_leak(HeatLeak.of(value) else fail Exception.illegal_value)
    else => fail Exception.illegal_address
  }
}

// ## Values

fn flag(is_set: Bool) -> Int {
  if is_set { 1 } else { 0 }
}

fn parse_flag(value: u16) -> Bool {
  if value > 1 { fail Exception.illegal_value }
  value == 1
}

fn decilitres(volume: Volume) -> Int { volume * 10 / litre }

// A register's highest value stands for that long or longer.
fn tenths_of_hours(seconds: Int) -> Int { min(seconds / (hour / 10), 0xFFFF) }

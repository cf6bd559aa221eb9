// The input registers that show the log of events.
part of registers

const registers_per_event = 8

fn log_word(log: EventLog, offset: Size) -> Int? {
  claim if result is some(value) { shows_log(log, offset, value) }

  slot = offset / registers_per_event
  if slot >= event_log.capacity { return none }

  // The slot shows the latest event whose number belongs there.
  number = log.latest_number - (log.latest_number - 1 - slot).floor_mod(event_log.capacity)
  event = log.get(number) else return 0
  (unit, reading) = match event.source {
    :vessel(address, level) => (Int(address), decilitres(level))
    :controller(oxygen) => (controller_unit, hundredths_of_percent(oxygen))
  }

  match offset % registers_per_event {
    0 => high_word(number)
    1 => low_word(number)
    2 => high_word(event.seconds)
    3 => low_word(event.seconds)
    4 => unit
    5 => event.bit
    6 => change_code(event.change)
    else => reading
  }
}

table change_code(change: Change) -> Int {
  :raised       => 1
  :cleared      => 2
  :acknowledged => 3
}

// ## Terms for claims, taken from README.md's tables

// A slot that's unused reads 0, and each event that's kept is in its own slot.
spec fn shows_log(log: EventLog, offset: Int, value: Int) -> Bool {
  if offset >= 8 * log.latest_number { return value == 0 }
  every number in 1..=log.latest_number {
    if log.get(number) is some(event) and offset / 8 == (number - 1) % 1_000 {
      shows_event(number, event, offset % 8, value)
    }
  }
}

spec fn shows_event(number: Int, event: Event, word: Int, value: Int) -> Bool {
  match (word, event.source) {
    (0, _) => value == number / 65_536 % 65_536
    (1, _) => value == number % 65_536
    (2, _) => value == event.seconds.floor_div(65_536).floor_mod(65_536)
    (3, _) => value == event.seconds.floor_mod(65_536)
    (4, :vessel(address, _)) => value == address
    (4, :controller(_)) => value == 255
    (5, _) => value == event.bit
    (6, _) => (event.change, value) is (:raised, 1) | (:cleared, 2) | (:acknowledged, 3)
    (_, :vessel(_, level)) => value == level / 100_000_000
    (_, :controller(oxygen)) => value == oxygen / 100_000
  }
}

// Helpers for tests that see the plant and its alarms as a client does, through the registers.
import ./layout { Layout }
import ./modbus { Read, ReadCount, Write }
import ./registers
import ./room { Supply }
import ./state { State }

// An event's number, time, unit, bit, kind and reading.
pub type Entry = (Int, Int, Int, Int, Int, Int)

pub data Monitor { state: State }

pub fn Monitor.new(chosen: Layout = layout.standard()) -> Monitor {
  var state = State.new()
  state.install(chosen)
  Monitor { state }
}

pub fn after_an_hour(chosen: Layout = layout.standard()) -> Monitor {
  var monitor = Monitor(chosen)
  monitor.run_until(3_600)
  monitor
}

pub fn Monitor.inputs(self, unit: Int, first: Int, count: ReadCount = 1) -> List<Int> {
  @fetch(unit, Read { bank: :input, first: u16(first), count })
}

pub fn Monitor.holdings(self, unit: Int, first: Int, count: ReadCount = 1) -> List<Int> {
  @fetch(unit, Read { bank: :holding, first: u16(first), count })
}

fn Monitor.fetch(self, unit: Int, request: Read) -> List<Int> {
  registers.read(@state.plant, @state.alarms, u8(unit), request).map(value => Int(value))
}

// Like the store, this keeps nothing of a write that fails.
pub fn Monitor.set(edit self, unit: Int, first: Int, values: [Int]) {
  var draft = copy @state
  draft.write(u8(unit), Write { first: u16(first), values: values.map(value => u16(value)) })
  @state = draft
}

pub fn Monitor.set_every_heat_leak(edit self, percent: Int) {
  for unit in @state.plant.vessels.map(vessel => vessel.rating.address) { @set(unit, 1, [percent]) }
}

pub fn Monitor.run_for(edit self, seconds: Size) { @state.run_for(seconds) }

pub fn Monitor.run_until(edit self, clock: Int) { @run_for(clock - @clock()) }

// ## Readings

pub fn Monitor.oxygen(self) -> Int { @inputs(255, 2)[0] }

pub fn Monitor.supply(self) -> Supply { [Supply.open, :cautious, :locked_out][@inputs(255, 3)[0]] }

pub fn Monitor.low_count(self) -> Int { @inputs(255, 4)[0] }

pub fn Monitor.clock(self) -> Int { @counter(6) }

pub fn Monitor.delivered_litres(self) -> Int { @counter(8) }

pub fn Monitor.chilling_litres(self) -> Int { @counter(10) }

pub fn Monitor.latest_event(self) -> Int { @counter(16) }

// The level is within a tenth of a litre of the top, and no fill is waiting or under way.
pub fn Monitor.is_fill_finished(self, unit: Int) -> Bool {
  gauges = @inputs(unit, 0, 2)
  gauges[0] + 1 >= gauges[1] and @holdings(unit, 2) == [0]
}

fn Monitor.counter(self, first: Int) -> Int {
  words = @inputs(255, first, 2)
  words[0] * 65_536 + words[1]
}

pub fn Monitor.entry_at(self, first: Int) -> Entry {
  words = @inputs(255, first + 4, 4)
  (@counter(first), @counter(first + 2), words[0], words[1], words[2], words[3])
}

// The slots that aren't all zeros, in the registers' order.
pub fn Monitor.log(self) -> List<Entry> {
  List
    .filled_by(1_000, slot => @entry_at(1_000 + 8 * slot))
    .filter(entry => entry != (0, 0, 0, 0, 0, 0))
}

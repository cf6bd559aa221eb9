// Helpers for tests that see the plant and its alarms as a client does, through the registers.
import ./layout { Layout }
import ./modbus { Read, ReadCount, Write }
import ./registers
import ./state { State }

// An event's number, time, unit, bit, kind and reading.
pub type Entry = (Int, Int, Int, Int, Int, Int)

pub data Monitor { state: State }

pub fn Monitor.new(chosen: Layout = layout.standard()) -> Monitor {
  var state = State.new()
  state.install(chosen)
  Monitor { state }
}

pub fn Monitor.inputs(self, unit: Int, first: Int, count: ReadCount = 1) -> List<Int> {
  @fetch(unit, Read { bank: :input, first: u16(first), count })
}

pub fn Monitor.holdings(self, unit: Int, first: Int, count: ReadCount = 1) -> List<Int> {
  @fetch(unit, Read { bank: :holding, first: u16(first), count })
}

fn Monitor.fetch(self, unit: Int, request: Read) -> List<Int> {
  registers.read(@state.plant, @state.alarms, u8(unit), request).map(value => Int(value))
}

// Like the store, this keeps nothing of a write that fails.
pub fn Monitor.set(edit self, unit: Int, first: Int, values: [Int]) {
  var draft = copy @state
  draft.write(u8(unit), Write { first: u16(first), values: values.map(value => u16(value)) })
  @state = draft
}

pub fn Monitor.run_until(edit self, clock: Int) { @state.run_for(clock - @counter(6)) }

pub fn Monitor.counter(self, first: Int) -> Int {
  words = @inputs(255, first, 2)
  words[0] * 65_536 + words[1]
}

pub fn Monitor.entry_at(self, first: Int) -> Entry {
  words = @inputs(255, first + 4, 4)
  (@counter(first), @counter(first + 2), words[0], words[1], words[2], words[3])
}

// The slots that aren't all zeros, in the registers' order.
pub fn Monitor.log(self) -> List<Entry> {
  List
    .filled_by(1_000, slot => @entry_at(1_000 + 8 * slot))
    .filter(entry => entry != (0, 0, 0, 0, 0, 0))
}

// The latest things that have happened to the alarms.
import server/store
import ./layout { Address }
import ./room { Oxygen }
import ./units { Volume }

pub const capacity = 1_000

pub type Change = raised | cleared | acknowledged

// The unit that an alarm belongs to, and its reading at the time.
pub type Source = vessel(address: Address, level: Volume) | controller(oxygen: Oxygen)

pub data Event { seconds: Int, source: Source, bit: Size, change: Change }

// Events are numbered from 1 by their order, so there can be no gap in the numbers.
pub type EventLog {
  pub readonly latest_number: Size = 0,
  kept: List<Event> = [],  // oldest first
}
  claim @kept.size == min(@latest_number, capacity)

pub EventLog is store.Row

pub fn EventLog.new() -> EventLog { EventLog {} }

// Returns none if the event has been dropped, or hasn't happened yet.
pub fn EventLog.get(self, number: Int) -> Event? {
  claim (result is not none) == (max(@latest_number - 1_000, 0) < number <= @latest_number)

  dropped = @latest_number - @kept.size
  if number > dropped { @kept.get(number - dropped - 1) } else { none }
}

pub fn EventLog.record(edit self, events: [Event]) {
  claim @has_added(old self, events)

  @latest_number += events.size
  @kept.extend(events)
  if @kept.size > capacity { @kept.remove_range(0, @kept.size - capacity) }
}

// Just these events have been given the next numbers, and each older one that's kept is unchanged.
pub spec fn EventLog.has_added(self, earlier: EventLog, events: [Event]) -> Bool {
  @latest_number == earlier.latest_number + events.size
    and every number in max(@latest_number - 999, 1)..=@latest_number {
      @get(number)
        == if number <= earlier.latest_number {
          earlier.get(number)
        } else {
          events.get(number - earlier.latest_number - 1)
        }
    }
}

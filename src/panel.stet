// One unit's alarms, which are raised and cleared by their conditions, and wait to be acknowledged.
import server/store
import ./event_log { Change, Event, Source }

// An alarm that lingers stays active for this many seconds after its condition last held.
const clear_time = 300

// No unit has more.
pub const max_alarms = 6

// Whether each alarm's condition holds. It never does for a bit that the unit doesn't have.
pub type Conditions = [Bool; max_alarms]

pub data Alarm {
  last_held: Int? = none,  // when its condition last held, while it's active
  is_unacknowledged: Bool = false,
}

pub fn Alarm.is_active(self) -> Bool { @last_held is not none }

fn Alarm.judge(edit self, holds: Bool, lingers: Bool, now: Int) -> Change? {
  if holds {
    was_active = @is_active()
    @last_held = now
    if was_active { return none }
    @is_unacknowledged = true
    return :raised
  }

  last_held = try @last_held
  if lingers and now - last_held < clear_time { return none }
  @last_held = none
  :cleared
}

// An alarm's position is its bit's number.
pub type Panel { pub readonly alarms: [Alarm; max_alarms] = [Alarm {}; max_alarms] }

pub Panel is store.Row

pub fn Panel.new() -> Panel { Panel {} }

pub fn Panel.needs_attention(self) -> Bool {
  @alarms.any(alarm => alarm.is_active() or alarm.is_unacknowledged)
}

// Every alarm lingers, except the one at `prompt_bit`. Returns the events to log.
pub fn Panel.judge(
  edit self,
  conditions: Conditions,
  source: Source,
  now: Int,
  prompt_bit: Int? = none,
) -> List<Event> {
  claim every bit, alarm in @alarms {
    alarm.is_judged((old @alarms)[bit], conditions[bit], now, lingers: prompt_bit != bit)
  }

  claim result == @events_since(old self, source, now)

  var events = List<Event>()
  for bit, holds in conditions {
    change = @alarms[bit].judge(holds, lingers: prompt_bit != bit, now: now) else continue
    events.push(Event { seconds: now, source, bit, change })
  }

  events
}

// Clears one alarm at once, if it's active. Returns the events to log.
pub fn Panel.clear(edit self, bit: Size, source: Source, now: Int) -> List<Event> {
  require bit < max_alarms

  claim every other, was in old @alarms {
    @alarms[other] == if other == bit { Alarm { ..was, last_held: none } } else { was }
  }

  claim result == @events_since(old self, source, now)

  change = @alarms[bit].judge(holds: false, lingers: false, now: now) else return []
  [Event { seconds: now, source, bit, change }]
}

// Returns the events to log.
pub fn Panel.acknowledge(edit self, bits: u16, source: Source, now: Int) -> List<Event> {
  claim @has_acknowledged(old self, bits)
  claim result == @events_since(old self, source, now)

  var events = List<Event>()
  for bit in 0..max_alarms {
    if ((bits >> bit) & 1) == 1 and @alarms[bit].is_unacknowledged {
      @alarms[bit].is_unacknowledged = false
      events.push(Event { seconds: now, source, bit, change: :acknowledged })
    }
  }

  events
}

// ## Terms for claims

pub spec fn is_bit_set(bits: Int, bit: Int) -> Bool {
  [1, 2, 4, 8, 16, 32].get(bit) is some(weight) and bits / weight % 2 == 1
}

// It's active if its condition holds, or if it lingers and that held in the last 300 seconds. Being
// raised makes it unacknowledged, and nothing about a judging acknowledges it.
pub spec fn Alarm.is_judged(self, earlier: Alarm, holds: Bool, now: Int, lingers: Bool) -> Bool {
  is_lingering = lingers and earlier.last_held is some(then) and now < then + 300
  @last_held == (if holds { some(now) } else if is_lingering { earlier.last_held } else { none })
    and @is_unacknowledged == (earlier.is_unacknowledged or (holds and not earlier.is_active()))
}

// Just these bits' alarms have been acknowledged, and none has been raised or cleared.
pub spec fn Panel.has_acknowledged(self, earlier: Panel, bits: Int) -> Bool {
  every bit, alarm in earlier.alarms {
    @alarms[bit].last_held == alarm.last_held
      and @alarms[bit].is_unacknowledged == (alarm.is_unacknowledged and not is_bit_set(bits, bit))
  }
}

// One event for each alarm that differs, lowest bit first.
pub spec fn Panel.events_since(self, earlier: Panel, source: Source, now: Int) -> List<Event> {
  range_list(0, 6).filter_map(bit => {
    change = try @alarms[bit].change_since(earlier.alarms[bit])
    some(Event { seconds: now, source, bit, change })
  })
}

spec fn Alarm.change_since(self, earlier: Alarm) -> Change? {
  if @is_active() != earlier.is_active() {
    return if @is_active() { :raised } else { :cleared }
  }

  if earlier.is_unacknowledged and not @is_unacknowledged { :acknowledged } else { none }
}

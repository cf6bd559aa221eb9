// One unit's alarms, which are raised and cleared by their conditions, and wait to be acknowledged.
import server/store
import ./event_log { Change, Event, Source }

// In seconds, from the last judging at which an alarm's condition held.
const clear_time = 300

// No unit has more.
pub const max_alarms = 6

// What a judging finds for one alarm. Once a condition stops holding, its alarm lingers for
// `clear_time`, or else clears at once.
pub data Condition { holds: Bool = false, lingers: Bool = true }

// One for each bit. That of a bit which the unit doesn't have never holds.
pub type Conditions = [Condition; max_alarms]

pub data Alarm {
  last_held: Int? = none,  // when its condition last held, while it's active
  is_unacknowledged: Bool = false,
}

pub fn Alarm.is_active(self) -> Bool { @last_held is not none }

fn Alarm.judge(edit self, condition: Condition, now: Int) -> Change? {
  if condition.holds {
    was_active = @is_active()
    @last_held = now
    if was_active { return none }
    @is_unacknowledged = true
    return :raised
  }

  last_held = try @last_held
  if condition.lingers and now - last_held < clear_time { return none }
  @last_held = none
  :cleared
}

// An alarm's position is its bit's number.
pub type Panel { pub readonly alarms: [Alarm; max_alarms] = [Alarm {}; max_alarms] }

pub Panel is store.Row

pub fn Panel.new() -> Panel { Panel {} }

pub fn Panel.needs_attention(self) -> Bool {
  @alarms.any(alarm => alarm.is_active() or alarm.is_unacknowledged)
}

// Returns the events to log.
pub fn Panel.judge(edit self, conditions: Conditions, source: Source, now: Int) -> List<Event> {
  claim every bit, alarm in @alarms {
    alarm.is_judged((old @alarms)[bit], conditions[bit].holds, now, conditions[bit].lingers)
  }

  claim result == @events_since(old self, source, now)

  var events = List<Event>()
  for bit, condition in conditions {
    events.push(@judge_one(bit, condition, source, now) else continue)
  }

  events
}

// Returns the event to log, if the alarm changed.
pub fn Panel.judge_one(
  edit self,
  bit: Size,
  condition: Condition,
  source: Source,
  now: Int,
) -> Event? {
  require bit < max_alarms

  change = try @alarms[bit].judge(condition, now)
  Event { seconds: now, source, bit, change }
}

// Returns the events to log.
pub fn Panel.acknowledge(edit self, bits: u16, source: Source, now: Int) -> List<Event> {
  claim @has_acknowledged(old self, bits)
  claim result == @events_since(old self, source, now)

  var events = List<Event>()
  for bit in 0..max_alarms {
    if ((bits >> bit) & 1) == 1 and @alarms[bit].is_unacknowledged {
      @alarms[bit].is_unacknowledged = false
      events.push(Event { seconds: now, source, bit, change: :acknowledged })
    }
  }

  events
}

// ## Terms for claims

pub spec fn is_bit_set(bits: Int, bit: Int) -> Bool {
  [1, 2, 4, 8, 16, 32].get(bit) is some(weight) and bits / weight % 2 == 1
}

// It's active if its condition holds, or if it lingers and that held in the last 300 seconds. Being
// raised makes it unacknowledged, and nothing about a judging acknowledges it.
pub spec fn Alarm.is_judged(self, earlier: Alarm, holds: Bool, now: Int, lingers: Bool) -> Bool {
  is_lingering = lingers and earlier.last_held is some(then) and now < then + 300
  @last_held == (if holds { some(now) } else if is_lingering { earlier.last_held } else { none })
    and @is_unacknowledged == (earlier.is_unacknowledged or (holds and not earlier.is_active()))
}

// Just these bits' alarms have been acknowledged, and none has been raised or cleared.
pub spec fn Panel.has_acknowledged(self, earlier: Panel, bits: Int) -> Bool {
  every bit, alarm in earlier.alarms {
    @alarms[bit].last_held == alarm.last_held
      and @alarms[bit].is_unacknowledged == (alarm.is_unacknowledged and not is_bit_set(bits, bit))
  }
}

// One event for each alarm that differs, lowest bit first.
pub spec fn Panel.events_since(self, earlier: Panel, source: Source, now: Int) -> List<Event> {
  range_list(0, 6).filter_map(bit => {
    change = try @alarms[bit].change_since(earlier.alarms[bit])
    some(Event { seconds: now, source, bit, change })
  })
}

spec fn Alarm.change_since(self, earlier: Alarm) -> Change? {
  if @is_active() != earlier.is_active() {
    return if @is_active() { :raised } else { :cleared }
  }

  if earlier.is_unacknowledged and not @is_unacknowledged { :acknowledged } else { none }
}

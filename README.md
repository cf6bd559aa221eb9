# Liquid nitrogen fill line

A Modbus TCP server that simulates a biobank's sample vessels, which share one nitrogen pipe. A warm pipe turns the first liquid into gas, so the controller tops vessels up in groups, while it watches the room's oxygen. It reports each vessel's hours of reserve, and singles out any whose insulation seems to be failing. Its alarms wait to be acknowledged, and it keeps a log of them.

## Running it

    stet build
    tmp/main --listen 127.0.0.1:5020 --speed 3600

| Option | Meaning |
|-|-|
| `--listen HOST:PORT` | Where clients connect. Modbus has no sign-in, so anyone who can connect may write any register |
| `--speed N` | Simulated seconds to each real second, from 1 (the default) to 3600 |
| `--data DIR` | Where the plant is saved, `data` by default. A restart carries on from there |
| `--layout FILE` | The plant to build on the first start. By default it has vessels 1 to 9, on three branches |

Any Modbus client will do. This one, in Python, leaves a lid open, damages another vessel's insulation and asks for a fill:

```python
import socket, struct, time

link = socket.create_connection(("127.0.0.1", 5020)).makefile("rwb")

def call(unit, function, register, number):
    link.write(struct.pack(">HHHBBHH", 1, 0, 6, unit, function, register, number))
    link.flush()
    body = link.read(link.read(7)[5] - 1)
    assert body[0] == function, f"exception {body[1]}"
    return body

def read(unit, register, count=1):
    return struct.unpack(f">{count}H", call(unit, 4, register, count)[2:])

def write(unit, register, value):
    call(unit, 6, register, value)

write(1, 0, 1)    # Open vessel 1's lid.
write(4, 1, 300)  # Triple vessel 4's heat leak.
time.sleep(5)
write(4, 2, 1)    # Request a fill.
time.sleep(2)
for unit in (1, 2, 4):
    print("vessel", unit, read(unit, 0)[0] / 10, "litres,", read(unit, 4)[0] / 10, "hours of reserve")
print("suspects:", read(255, 200, 3))  # (4, 0, 0)
```

## How fills are chosen

The pipe is a trunk with branches, and open valves share the supply equally, apart from those of held vessels. An earlier rule here overrides a later one.

1. **Below 19.5% oxygen, the supply is locked out** until it's reset.
2. **A pipe is chilled only as fast as the room clears the gas.** That throttles valves, and doesn't change which are open.
3. **Vessels below their minimum share the supply,** however warm their pipe is. No other gets any, unless it's held.
4. **Below 20.0% oxygen, the supply is cautious** until that's back to 20.4%, or has been at least 20.0% for an hour. Fills go on through cold branches, but no warm one is chilled.
5. **Otherwise the group is filled to the top,** chilling one branch at a time.

That hour is 3600 seconds running that end with the supply cautious and oxygen at 20.0% or more. Any fall below 20.0%, even by a spill between seconds, starts the count again, and no second of a lockout counts. The count is saved with the plant.

Chilling may take the oxygen down to a *floor*, which is 20.0% while the supply is open and no vessel is below its minimum, and otherwise 19.7%. A second's *limit* is the most liquid whose gas, by itself, would leave the oxygen at or above the floor, and each open valve that isn't held has an equal *part* of that. A valve whose share of the supply would spend more than its part on chilling draws only its part, which may be nothing. So even a vessel below its minimum may wait for air, but a pipe with no warmth left is never throttled. Boil-off and spills can still trip the lockout.

**A room with too little air can run a vessel dry without a lockout,** since its pipe can't be chilled in time. The vessel raises its alarms.

While any vessel is below its minimum, outside a lockout, a vessel is *held* if it's in the group, has its minimum, and has no warmth at all in its trunk or branch as the second begins. It draws what it lost in the last second, but at most an equal part of a tenth of the supply, rounded down. That keeps its level, and saves chilling its pipe again. Its valve counts as open and is never throttled. The low vessels share the rest of the supply, and the whole limit.

A valve that draws nothing lets its pipe warm, but any flow at all keeps it from warming. That flatters a very small room, where a real pipe would warm faster than such a trickle could chill it.

A vessel is due once it's nine tenths of the way from full to its minimum. It joins the group sooner if that's cheap: one that's 40% of the way to being due joins if it adds no more than 40% of the chilling that it would need alone. A requested fill joins at once if there's a group or it adds no more than 10%, and otherwise waits up to 15 minutes for company.

Over 60 days, the default plant spends 180 litres on chilling, where filling each vessel alone would spend 570.

Insulation is suspect after three hours of evidence in a row that each average over 150% of the rated boil-off, and one hour within that limit clears it. Nothing is evidence while the lid is open or for 15 minutes after. Fills are metered, so they hide nothing. A dry vessel gives evidence only while it boils off a fill at over that limit.

A vessel's loss is *gross* once the liquid that it really lost has been over 500% of its rating for 300 seconds, and one second at or under that starts the count again. The vessel is then suspect at once, as if it had had three bad hours. The hours carry on as before, but none clears it while its loss is gross. A second with the lid open or settling doesn't add to the count, so a lid can put this off until 20 minutes after it's closed. The count is saved with the plant.

**A lid in constant use can hide a lost vacuum, and hold back the reserve alarm, for as long as that goes on.** It only has to be left open, or opened every 15 minutes.

## Alarms

| Unit | Bit | Condition |
|-|-|-|
| Vessel | 0 | It's below its minimum |
| | 1 | It has no liquid at all |
| | 2 | Its lid has been open, unbroken, for at least the lid limit |
| | 3 | A fill has been waiting or under way, unbroken, for at least the fill limit, even in a lockout |
| | 4 | Its insulation is suspect |
| | 5 | Its reserve is under the reserve limit. This isn't raised while its lid is open or for 15 minutes after, but it can stay active then |
| Controller | 0 | The supply is locked out |
| | 1 | The supply is cautious or locked out |

Conditions are *judged* after each simulated second, and after each accepted write as a whole. Unbroken time runs from the first judging that found it so, and a new limit applies to time that's already counted.

- An inactive alarm whose condition holds is **raised**, which makes it active and unacknowledged.
- It **clears** 300 seconds after the last judging at which its condition held, except that the lockout alarm clears at the first judging that finds no lockout. So the next lockout raises it anew, but one write that both resets and trips the lockout neither clears nor raises it. Clearing doesn't acknowledge an alarm.
- A client **acknowledges** it, active or not, by writing its bit to the unit's holding 3. That doesn't clear it.

Each of those is an event in the log, numbered from 1. A judging's events go by unit, in the layout's order and then the controller, and then by bit. A write's acknowledgements come before its judging. Reading consumes nothing, so several monitors can follow the log. The alarms, their timing, the limits and the log are saved with the plant.

## Registers

The server has functions 3, 4, 6 and 16. Registers are numbered from 0, as on the wire.

**Each vessel** is the unit with its address.

| Input | Meaning |
|-|-|
| 0, 1, 2 | Level, capacity and minimum, in tenths of a litre |
| 3 | Branch, from 1 |
| 4 | Reserve: the time until it's dry at its present boil-off, in tenths of an hour. 65535 means that or more |
| 5 | The same, until it reaches its minimum |
| 6 | Boil-off in the last hour of evidence, as a percentage of its rating, or 0 if there hasn't been one |
| 7 | 1 if its insulation is suspect |
| 8 | 1 if it's below its minimum |
| 9 | Fill state: 0 idle, 1 waiting, 2 chilling the pipe or waiting for the air to do so, 3 filling or held |
| 10 | How warm its pipe is, from 0 to 100 |
| 11, 12 | Its active alarms, and its unacknowledged ones, as bits |

| Holding | Meaning |
|-|-|
| 0 | Lid: 1 open, 0 closed |
| 1 | Heat leak, from 100 (sound insulation) to 5000 percent. The controller has to infer this from the level |
| 2 | Write 1 to request a fill, or 0 to withdraw that. It reads 1 while any fill is waiting or under way |
| 3 | Write bits, up to 63, to acknowledge those alarms. It reads 0 |

**The controller** is unit 255.

| Input | Meaning |
|-|-|
| 0, 1 | The number of vessels, and of those that are suspect |
| 2 | Oxygen, in hundredths of a percent |
| 3 | Supply: 0 open, 1 cautious, 2 locked out |
| 4, 5 | The number of vessels below their minimum, and of open valves, even those throttled to nothing |
| 6-7, 8-9, 10-11 | Simulated seconds, litres delivered, and litres spent on chilling. Each has its high word first, and rolls over at 2^32 |
| 12, 13 | Its own active alarms, and its unacknowledged ones, as bits |
| 14, 15 | How many alarms are active, and unacknowledged, in the whole plant |
| 16-17 | The latest event's number, or 0 |
| 200-446 | The suspect vessels' addresses, and then zeros |
| 500-747 | The units with any active or unacknowledged alarm, in the layout's order and then the controller, and then zeros |
| 1000-8999 | The latest 1000 events. Unused slots read 0 |

Event n has eight registers, from 1000 + 8 × ((n − 1) mod 1000). Numbers in two registers work as the clock's do.

| Offset | Meaning |
|-|-|
| 0-1, 2-3 | Its number, and the clock |
| 4, 5 | The unit, and the bit's number |
| 6 | 1 raised, 2 cleared, 3 acknowledged |
| 7 | The vessel's level, or for the controller the oxygen, as it read then |

The controller's holding registers are these.

| Holding | Meaning |
|-|-|
| 0 | Write 1 to reset the lockout. It reads 0 |
| 1 | Ventilation, from 0 to 100 percent |
| 2 | Write up to 5000 to spill that many litres in the room. It reads 0 |
| 3 | Write bits, up to 3, to acknowledge those alarms. It reads 0 |
| 4, 5, 6 | The lid limit (10 minutes at first), fill limit (180 minutes) and reserve limit (24 hours), each from 1 to 1440 |

The exceptions are 1 for another function or for a reset while oxygen is still low, 2 for an unknown register, 3 for a bad value, 4 if a write couldn't be saved, and 11 for an unknown unit.

## A layout file

```json
{
  "room": {"cubic_metres": 400, "air_changes_per_hour": 6},
  "supply_litres_per_minute": 10,
  "trunk_chill_litres": 12,
  "branches": [
    {"chill_litres": 4, "vessels": [
      {"address": 1, "capacity_litres": 200, "minimum_litres": 60, "boil_off_ml_per_day": 7000}
    ]}
  ]
}
```

The first three settings are shown at their defaults. A pipe's chill is the liquid that it turns to gas when it starts warm. Addresses go from 1 to 247, and src/layout.stet has the other ranges.

## What's proved

These hold for every layout. They're about calls that return, since only the parsing of a frame is proved never to panic. That the plant is built as its layout file says is only tested.

Where a rule says what a write does, that's proved of the code that applies it to the registers. That the server really applies and saves each write that it confirms, and saves nothing of one that it refuses, is only tested.

**The lockout**

- Whenever oxygen is below 19.5%, the supply is locked out, and nothing else locks it out. In a second that begins in a lockout, every valve is shut, nothing is drawn and no liquid reaches a vessel.
- No change to the saved plant ends a lockout, or draws liquid during one, unless it's a write of 1 to the reset register. That write can only come from a client's frame, and never from start-up or the passing of time. The plant always accepts a reset that's sent by itself once oxygen is back to 19.5%.
- No change gives the saved plant another layout, or turns its clock back.

The rules about the saved plant's lockout, layout and clock are also checked at every save. That a lockout survives crashes and restarts is only tested.

**Fills**

- Outside a lockout, the vessels that begin a second below their minimum have their valves open. They share the whole limit, and all of the supply that held vessels don't draw, which is at least nine tenths. Each that isn't throttled gets an equal share of that, rounded down, less at most what it takes to chill its own pipe, or else is filled to the top.
- Meanwhile each held vessel gets what it lost in the last second, up to its part of a tenth of the supply, or else is filled to the top. No liquid goes to any other vessel that has its minimum, even while the low ones wait for air.
- Outside a lockout, a pipe with no warmth left never warms while it has a vessel in the group.
- The supply is never open below 20.0% oxygen. A cautious one opens at 20.4%, or in the 3600th second running at 20.0% or more, and never sooner. A cautious supply chills no warm branch, except one with a vessel below its minimum.
- A vessel in the group that isn't full gets liquid, or a colder pipe, in each second that its branch is cold, unless there's a lockout, a vessel is below its minimum, or its valve is throttled to nothing.

These rules cover one second at a time. That fills finish, and that low vessels recover for one chill of the pipe, are only tested, in rooms with air enough for that.

That the count towards opening survives restarts, and that older data starts it from 0, are only tested. Who joins the group, the order in which it chills its branches, how long a request waits and what grouping saves are only tested.

**The throttle**

- The liquid spent on chilling in a second is never enough, by itself, to take the oxygen below the floor. At or under the floor, none is spent.
- The limit is no lower than it has to be: one more nanolitre would leave the oxygen below the floor.
- A valve is throttled only if its share would spend more than its part on chilling, and then all that it draws goes on that. Unless a vessel is filled to the top, a second draws exactly what the held vessels are due, a part for each throttled valve, and a share for each other open one.

That a pipe warms while its valve draws nothing, and what a throttled or held valve's registers read, are only tested.

**Liquid and gas**

- No vessel is overfilled, and no more is drawn in a second than the supply gives.
- All that's drawn either reaches a vessel or chills the pipe. The total delivered is exactly what the vessels received, and the total spent on chilling is exactly what made the pipe colder.
- All the liquid that's drawn or was in a vessel, and isn't in a vessel at the end of the second, goes into the room's air as gas. So does all of a spill. With the fans off, no amount is too small to lower the oxygen.

How fast vessels boil off, the pipe warms and the air clears is only tested, and so is reading a spill's size from its register. The physics is plausible, and isn't calibrated against a real plant.

**Lids and insulation**

A lid *pauses* the judging of insulation while it's open, and for 15 minutes after. It's proved that an open lid pauses it. That the pause ends on time, and that nothing else starts one, such as a fill, are only tested.

- The only boil-off that's counted as evidence is what came through the walls, and nothing is counted while a lid is open. An accepted write of 1 to a lid's register opens it.
- A vessel's heat leak changes only by a write to its own register for that. One whose heat leak has never been over 150% is never shown as suspect, whatever is done with its lid.
- Outside a pause, every second's boil-off that's over 150% is evidence, even during a fill. Four hours of that, with no better evidence between, always single a vessel out.
- Outside a pause, every second's loss that's over 500% counts towards a gross loss, even during a fill or a lockout. A vessel is suspect whenever that count is at 300.
- A second at or under 500% starts the count again, even in a pause. The count grows only while the heat leak is over 500%, and no write changes it.
- Singling a vessel out makes no difference to which valves open for a given group. That it makes none to who joins the group is only tested.

That a slighter leak takes three whole hours, and that one good hour clears a vessel, are only tested. So are that the count survives restarts, and that older data starts it from 0.

**Alarms and the log**

- A judging raises and clears exactly the alarms that the rules above call for. After any time has passed or a write is accepted, each vessel below its minimum has an active alarm, and so does oxygen below 19.5%.
- Whenever time or an accepted write takes the supply into lockout, its alarm is then active and unacknowledged, however soon that is after a reset, and even on an older build's data.
- A raised alarm stays unacknowledged through any time and any write, except a write of its own bit to its own unit's holding 3. If that's accepted, it acknowledges the alarm. It can only come from a client's frame.
- A judging, or a write's acknowledgements, adds one event for each alarm that it changes and no others, in order, with the next numbers and with the plant's time and reading. The latest 1000 events are kept unchanged.
- As time passes, the plant does exactly what it would with no alarms. A write of only acknowledgements and limits leaves it just as it was.
- An accepted write sets just the limits that it names, and a judging changes none.

These are only tested:

- A judging follows every second and every accepted write.
- A lid holds the reserve alarm back for 15 minutes.
- Acknowledging doesn't restart the time that a lid has been open or a fill has waited.
- Adding an acknowledgement or a limit to a write makes no difference to what it does to the plant.
- Alarms survive restarts, older data opens, and the largest plant keeps up at the top speed.

**What a monitor reads**

- A read gives values exactly when its unit and all of its registers exist, and the reply's body holds those values.
- The level, the hours of reserve, the suspect flag, count and list, the last hour's boil-off, the oxygen, the supply's state, and the flag and count of vessels below their minimum all match the plant.
- Each unit's active and unacknowledged bits, the latest event's number and every slot of the log match the alarms and their log.
- After each second, the reserve is the level divided by that second's boil-off.

The other registers are only tested, including the counts of alarms and the list of their units. So are the frames' headers, the exception codes, and that a read sees the latest saved plant.

The rules on resets and alarms are proved for each method in src/state.stet and src/alarms.stet in turn, so a new method there needs its own claims.

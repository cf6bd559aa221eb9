# Liquid nitrogen fill line

A biobank keeps samples in insulated vessels whose liquid nitrogen slowly boils away. This program simulates such vessels, the one pipe that fills them and the room that they stand in. It serves them over Modbus TCP, so that monitoring software can poll them, request fills and rehearse faults without a real plant.

A warm pipe turns the first liquid into gas, which wastes nitrogen and lowers the room's oxygen. So the controller tops vessels up in groups, while it watches the air. It reports each vessel's hours of reserve, and singles out any whose insulation seems to be failing. Its alarms wait to be acknowledged, and it keeps a log of them. The physics is plausible, but it isn't calibrated against a real plant.

## Running it

Build the server, and start it so that an hour passes every second:

    stet build
    tmp/main --listen 127.0.0.1:5020 --speed 3600

It prints some [notices](#notices-at-start-up) and then `listening on 127.0.0.1:5020`, and runs until you press Ctrl-C.

Any Modbus client can now talk to it. Save this one as example.py, and run `python3 example.py` in another terminal. It takes about ten seconds.

```python
import socket, struct, time

CONTROLLER = 255
link = socket.create_connection(("127.0.0.1", 5020)).makefile("rwb")

def call(unit, function, register, number):
    link.write(struct.pack(">HHHBBHH", 1, 0, 6, unit, function, register, number))
    link.flush()
    body = link.read(link.read(7)[5] - 1)
    assert body[0] == function, f"exception {body[1]}"
    return body

def read(unit, register, count=1):
    return struct.unpack(f">{count}H", call(unit, 4, register, count)[2:])

def write(unit, register, value):
    call(unit, 6, register, value)

def clock():
    high, low = read(CONTROLLER, 6, 2)
    return high * 65536 + low

def wait(hours):
    end = clock() + hours * 3600
    while clock() < end:
        time.sleep(0.1)

def supply():
    return ("open", "cautious", "locked out")[read(CONTROLLER, 3)[0]]

write(1, 0, 1)    # Leave vessel 1's lid open.
write(4, 1, 300)  # Triple vessel 4's heat leak.
wait(hours=5)
print("Suspect vessels:", [unit for unit in read(CONTROLLER, 200, 9) if unit])

write(4, 2, 1)  # Request a fill.
wait(hours=1)
print("Vessel 4 has", read(4, 0)[0] // 10, "litres, or", read(4, 4)[0] // 10, "hours of reserve")

write(CONTROLLER, 2, 100)  # Spill 100 litres.
wait(hours=2)
print("Two hours after a spill, the supply is", supply())
write(CONTROLLER, 0, 1)  # Reset the lockout.
print("After a reset, it's", supply())
```

On a new plant, it prints this:

    Suspect vessels: [4]
    Vessel 4 has 119 litres, or 191 hours of reserve
    Two hours after a spill, the supply is locked out
    After a reset, it's open

Vessel 1 loses liquid faster than vessel 4, but isn't suspected, because its lid is open. The supply stays locked out after the air has cleared, until it's reset. To start again with a new plant, stop the server and delete the folder `data`.

### Options

| Option | Meaning |
|-|-|
| `--listen HOST:PORT` | Where clients connect, which is required. Modbus has no sign-in, so anyone who can connect may write any register, and may reset a lockout |
| `--speed N` | Simulated seconds to each real second, from 1 (the default) to 3600 |
| `--data DIR` | Where the plant is saved, `data` by default. A restart carries on from there |
| `--layout FILE` | The plant to build on the first start. By default it has vessels 1 to 9, on three branches. A saved plant is never replaced, so later starts must give the same layout or none |

### Notices at start-up

Two notices name environment variables. Neither is an error, and you can ignore both while you try the program out.

- **`DATA_THERE`.** The first start warns that the data folder is empty, and creates a new plant there. Once you have a plant to keep, set `DATA_THERE=1`. The server then refuses to start if its data is missing, where a mistyped `--data` would otherwise give you a new plant with no lockout.
- **`BACKUP_SENT`.** Every start says that the server knows of no backup on another machine. If the plant needs none, set `BACKUP_SENT=none`. Otherwise `stet deploy backup` writes a tool that sends backups, and you set `BACKUP_SENT` to the folder where that leaves its receipts.

### Exit codes

| Code | Meaning |
|-|-|
| 0 | It was told to stop, and stopped cleanly |
| 1 | It failed for a reason that isn't below, such as a port that's in use or a disk that can't sync |
| 2 | A setting is wrong, such as an option, a layout file that's invalid or differs from the saved plant, or `DATA_THERE=1` with no data |
| 3 | Another server is using the data |
| 4 | The data is damaged |

### A layout file

This one has a single vessel. Its room, supply and trunk are the defaults, so they could be left out.

```json
{
  "room": {"cubic_metres": 400, "air_changes_per_hour": 6},
  "supply_litres_per_minute": 10,
  "trunk_chill_litres": 12,
  "branches": [
    {"chill_litres": 4, "vessels": [
      {"address": 1, "capacity_litres": 200, "minimum_litres": 60, "boil_off_ml_per_day": 7000}
    ]}
  ]
}
```

There must be a branch, and each branch must have a vessel. Every number is whole, and any room may go with any supply.

| Setting | Range | Meaning |
|-|-|-|
| `cubic_metres` | 1 to 20000 | The room's volume |
| `air_changes_per_hour` | 1 to 100 | Its ventilation, with the fans at 100% |
| `supply_litres_per_minute` | 1 to 5000 | The most that the supply gives |
| `trunk_chill_litres`, `chill_litres` | 1 to 5000 | The liquid that the trunk or a branch turns to gas when it starts warm |
| `address` | 1 to 247 | The vessel's Modbus unit, which no other may share |
| `capacity_litres` | 2 to 5000 | What it holds when it's full |
| `minimum_litres` | 1 to just under its capacity | The level below which its fill is urgent |
| `boil_off_ml_per_day` | 50 to 100000 | Its *rating*, which is what it loses with sound insulation and its lid closed |

## How fills are chosen

The pipe is a trunk with branches, and open valves share the supply equally, apart from those of held vessels. An earlier rule here overrides a later one.

1. **Below 19.5% oxygen, the supply is locked out** until it's reset.
2. **A pipe is chilled only as fast as the room clears the gas.** That throttles valves, and doesn't change which are open.
3. **Vessels below their minimum share the supply,** however warm their pipe is. No other gets any, unless it's held.
4. **Below 20.0% oxygen, the supply is cautious** until that's back to 20.4%, or has been at least 20.0% for an hour. Fills go on through cold branches, but no warm one is chilled.
5. **Otherwise the group is filled to the top,** chilling one branch at a time.

That hour is 3600 seconds running that end with the supply cautious and oxygen at 20.0% or more. Any fall below 20.0%, even by a spill between seconds, starts the count again, and no second of a lockout counts. The count is saved with the plant.

Chilling may take the oxygen down to a *floor*, which is 20.0% while the supply is open and no vessel is below its minimum, and otherwise 19.7%. A second's *limit* is the most liquid whose gas, by itself, would leave the oxygen at or above the floor, and each open valve that isn't held has an equal *part* of that. A valve whose share of the supply would spend more than its part on chilling draws only its part, which may be nothing. So even a vessel below its minimum may wait for air, but a pipe with no warmth left is never throttled. Boil-off and spills can still trip the lockout.

**A room with too little air can run a vessel dry without a lockout,** since its pipe can't be chilled in time. The vessel raises its alarms.

While any vessel is below its minimum, outside a lockout, a vessel is *held* if it's in the group, has its minimum, and has no warmth at all in its trunk or branch as the second begins. It draws what it lost in the last second, but at most an equal part of a tenth of the supply, rounded down. That keeps its level, and saves chilling its pipe again. Its valve counts as open and is never throttled. The low vessels share the rest of the supply, and the whole limit.

A valve that draws nothing lets its pipe warm, but any flow at all keeps it from warming. That flatters a very small room, where a real pipe would warm faster than such a trickle could chill it.

The *group* is the vessels that are to be filled together. A vessel is due to join it once it's nine tenths of the way from full to its minimum. It joins sooner if that's cheap: one that's 40% of the way to being due joins if it adds no more than 40% of the chilling that it would need alone. A requested fill joins at once if there's a group or it adds no more than 10%, and otherwise waits up to 15 minutes for company.

Over 60 days, the default plant spends 180 litres on chilling, where filling each vessel alone would spend 570.

## How insulation is judged

Insulation is suspect after three hours of evidence in a row that each average over 150% of the rated boil-off, and one hour within that limit clears it. Nothing is evidence while the lid is open or for 15 minutes after. Fills are metered, so they hide nothing. A dry vessel gives evidence only while it boils off a fill at over that limit.

A vessel's loss is *gross* once the liquid that it really lost has been over 500% of its rating for 300 seconds, and one second at or under that starts the count again. The vessel is then suspect at once, as if it had had three bad hours. The hours carry on as before, but none clears it while its loss is gross. A second with the lid open or settling doesn't add to the count, so a lid can put this off until 20 minutes after it's closed. The count is saved with the plant.

**A lid in constant use can hide a lost vacuum for as long as that goes on.** It only has to be left open, or opened again within 15 minutes of each closing. That holds the reserve alarm back too, unless the lid stays closed for the whole 15 minutes. So one that's opened for an instant exactly every 15 minutes hides the vacuum, but lets the reserve alarm through.

## Alarms

| Unit | Bit | Condition |
|-|-|-|
| Vessel | 0 | It's below its minimum |
| | 1 | It has no liquid at all |
| | 2 | Its lid has been open, unbroken, for at least the lid limit |
| | 3 | A fill has been waiting or under way, unbroken, for at least the fill limit, even in a lockout |
| | 4 | Its insulation is suspect |
| | 5 | Its reserve is under the reserve limit. This isn't raised while its lid is open or for 15 minutes after, but it can stay active then |
| Controller | 0 | The supply is locked out |
| | 1 | The supply is cautious or locked out |

Conditions are *judged* after each simulated second, and after each accepted write as a whole. Unbroken time runs from the first judging that found it so, and a new limit applies to time that's already counted.

- An inactive alarm whose condition holds is **raised**, which makes it active and unacknowledged.
- It **clears** 300 seconds after the last judging at which its condition held, except that the lockout alarm clears at the first judging that finds no lockout. So the next lockout raises it anew, but one write that both resets and trips the lockout neither clears nor raises it. Clearing doesn't acknowledge an alarm.
- A client **acknowledges** it, active or not, by writing its bit to the unit's holding 3. That doesn't clear it.

Each of those is an event in the log, numbered from 1. A judging's events go by unit, in the layout's order and then the controller, and then by bit. A write's acknowledgements come before its judging. Reading consumes nothing, so several monitors can follow the log. The alarms, their timing, the limits and the log are saved with the plant.

## Registers

The server has functions 3, 4, 6 and 16. Registers are numbered from 0, as on the wire.

**Each vessel** is the unit with its address.

| Input | Meaning |
|-|-|
| 0, 1, 2 | Level, capacity and minimum, in tenths of a litre |
| 3 | Branch, from 1 |
| 4 | Reserve: the time until it's dry at its present boil-off, in tenths of an hour. 65535 means that or more |
| 5 | The same, until it reaches its minimum |
| 6 | Boil-off in the last hour of evidence, as a percentage of its rating, or 0 if there hasn't been one |
| 7 | 1 if its insulation is suspect |
| 8 | 1 if it's below its minimum |
| 9 | Fill state: 0 idle, 1 waiting, 2 chilling the pipe or waiting for the air to do so, 3 filling or held |
| 10 | How warm its pipe is, from 0 to 100 |
| 11, 12 | Its active alarms, and its unacknowledged ones, as bits |

| Holding | Meaning |
|-|-|
| 0 | Lid: 1 open, 0 closed |
| 1 | Heat leak, from 100 (sound insulation) to 5000 percent. The controller has to infer this from the level |
| 2 | Write 1 to request a fill, or 0 to withdraw that. It reads 1 while any fill is waiting or under way |
| 3 | Write bits, up to 63, to acknowledge those alarms. It reads 0 |

**The controller** is unit 255.

| Input | Meaning |
|-|-|
| 0, 1 | The number of vessels, and of those that are suspect |
| 2 | Oxygen, in hundredths of a percent |
| 3 | Supply: 0 open, 1 cautious, 2 locked out |
| 4, 5 | The number of vessels below their minimum, and of open valves, even those throttled to nothing |
| 6-7, 8-9, 10-11 | Simulated seconds, litres delivered, and litres spent on chilling. Each has its high word first, and rolls over at 2^32 |
| 12, 13 | Its own active alarms, and its unacknowledged ones, as bits |
| 14, 15 | How many alarms are active, and unacknowledged, in the whole plant |
| 16-17 | The latest event's number, or 0 |
| 200-446 | The suspect vessels' addresses, and then zeros |
| 500-747 | The units with any active or unacknowledged alarm, in the layout's order and then the controller, and then zeros |
| 1000-8999 | The latest 1000 events. Unused slots read 0 |

Event n has eight registers, from 1000 + 8 × ((n − 1) mod 1000). Numbers in two registers work as the clock's do.

| Offset | Meaning |
|-|-|
| 0-1, 2-3 | Its number, and the clock |
| 4, 5 | The unit, and the bit's number |
| 6 | 1 raised, 2 cleared, 3 acknowledged |
| 7 | The vessel's level, or for the controller the oxygen, as it read then |

The controller's holding registers are these.

| Holding | Meaning |
|-|-|
| 0 | Write 1 to reset the lockout. It reads 0 |
| 1 | Ventilation, from 0 to 100 percent |
| 2 | Write up to 5000 to spill that many litres in the room. It reads 0 |
| 3 | Write bits, up to 3, to acknowledge those alarms. It reads 0 |
| 4, 5, 6 | The lid limit (10 minutes at first), fill limit (180 minutes) and reserve limit (24 hours), each from 1 to 1440 |

The exceptions are 1 for another function or for a reset while oxygen is still low, 2 for an unknown register, 3 for a bad value, 4 if a write couldn't be saved, and 11 for an unknown unit.

## What's proved, and what's only tested

*Proved* means that `stet prove` has shown it for every layout and every input. *Only tested* means that `stet test --scripts` tries it on examples, many of them generated. The three rules in SPEC.md come first.

### Low oxygen closes the supply, until someone resets it

Proved:

- Whenever oxygen is below 19.5%, the supply is locked out, and nothing else locks it out.
- In a second that begins in a lockout, every valve is shut, nothing is drawn and no liquid reaches a vessel.
- No change to the saved plant ends a lockout, or draws liquid during one, unless it's a write of 1 to the reset register. That write can only come from a client's frame, and never from start-up or the passing of time.
- The plant always accepts a reset that's sent by itself once oxygen is back to 19.5%.
- No change gives the saved plant another layout, or turns its clock back. This and the rule on changes above are also checked at every save.

Only tested:

- A lockout survives crashes and restarts. NOTES.md has one exception, for damaged data.

### A vessel below its minimum never waits for a more economical group

Proved, for one second at a time:

- Outside a lockout, the vessels that begin a second below their minimum have their valves open.
- They share the whole limit on chilling, and all of the supply that held vessels don't draw, which is at least nine tenths.
- Each that isn't throttled gets an equal share of that, rounded down, less at most what it takes to chill its own pipe, or else is filled to the top.
- Meanwhile each held vessel gets what it lost in the last second, up to its part of a tenth of the supply, or else is filled to the top. No liquid goes to any other vessel that has its minimum, even while the low ones wait for air.

Only tested:

- Low vessels recover for one chill of the pipe, in rooms with air enough for that.

### Boil-off from an opened lid is never evidence of failing insulation

Proved:

- An accepted write of 1 to a lid's register opens it, and nothing is counted as evidence while it's open.
- The only boil-off that's ever counted as evidence is what came through the walls.
- A vessel's heat leak changes only by a write to its own register for that. One whose heat leak has never been over 150% is never shown as suspect, whatever is done with its lid.

Only tested:

- A lid's *pause* in the judging of insulation ends 15 minutes after it's closed, and nothing else starts one, such as a fill.

### Failing insulation

Proved:

- Outside a pause, every second's boil-off that's over 150% is evidence, even during a fill. Four hours of that, with no better evidence between, always single a vessel out.
- Outside a pause, every second's loss that's over 500% counts towards a gross loss, even during a fill or a lockout. A vessel is suspect whenever that count is at 300.
- A second at or under 500% starts the count again, even in a pause. The count grows only while the heat leak is over 500%, and no write changes it.
- Singling a vessel out makes no difference to which valves open for a given group.

Only tested:

- A slighter leak takes three whole hours, and one good hour clears a vessel.
- Singling a vessel out makes no difference to who joins the group.
- The count survives restarts, and older data starts it from 0.

### Routine fills and caution

Proved, for one second at a time:

- A vessel that begins a second in the group, on a cold branch and not full, gets liquid or a colder pipe. The exceptions are a lockout, a vessel below its minimum, and a valve that's throttled to nothing.
- Outside a lockout, a pipe with no warmth left never warms while it has a vessel in the group.
- The supply is never open below 20.0% oxygen. A cautious one opens at 20.4%, or in the 3600th second running at 20.0% or more, and never sooner.
- A cautious supply chills no warm branch, except one with a vessel below its minimum.

Only tested:

- Fills finish, in rooms with air enough for that.
- Vessels join the group, branches are chilled and requests wait as described above, and grouping saves what's stated there.
- The count towards opening survives restarts, and older data starts it from 0.

### The throttle

Proved:

- The liquid spent on chilling in a second is never enough, by itself, to take the oxygen below the floor. At or under the floor, none is spent.
- The limit is no lower than it has to be, since one more nanolitre would leave the oxygen below the floor.
- A valve is throttled only if its share would spend more than its part on chilling, and then all that it draws goes on that.
- Unless a vessel is filled to the top, a second draws exactly what the held vessels are due, a part for each throttled valve, and a share for each other open one.

Only tested:

- A pipe warms while its valve draws nothing.
- A throttled or held valve's registers read as the tables say.

### Liquid and gas

Proved:

- No vessel is overfilled, and no more is drawn in a second than the supply gives.
- All that's drawn either reaches a vessel or chills the pipe. The total delivered is exactly what the vessels received, and the total spent on chilling is exactly what made the pipe colder.
- All the liquid that's drawn or was in a vessel, and isn't in a vessel at the end of the second, goes into the room's air as gas. So does all of a spill. With the fans off, no amount is too small to lower the oxygen.

Only tested:

- Vessels boil off, the pipe warms and the air clears at the right rates.
- A spill is as large as its register was told.

### Alarms and the log

Proved:

- A judging raises and clears exactly the alarms that the rules above call for.
- After any time has passed or a write is accepted, each vessel below its minimum has an active alarm, and so does oxygen below 19.5%.
- Whenever time or an accepted write takes the supply into lockout, its alarm is then active and unacknowledged, however soon that is after a reset, and even on an older build's data.
- A raised alarm stays unacknowledged through any time and any write, except a write of its own bit to its own unit's holding 3. If that's accepted, it acknowledges the alarm. It can only come from a client's frame.
- A judging, or a write's acknowledgements, adds one event for each alarm that it changes and no others, in order, with the next numbers and with the plant's time and reading. The latest 1000 events are kept unchanged.
- As time passes, the plant does exactly what it would with no alarms. A write of only acknowledgements and limits leaves it just as it was.
- An accepted write sets just the limits that it names, and a judging changes none.

Only tested:

- A judging follows every second and every accepted write.
- A lid holds the reserve alarm back for 15 minutes after it's closed.
- Acknowledging doesn't restart the time that a lid has been open or a fill has waited.
- Adding an acknowledgement or a limit to a write makes no difference to what it does to the plant.
- Alarms survive restarts.

### What a monitor reads

Proved:

- A read gives values exactly when its unit and all of its registers exist, and the reply's body holds those values.
- The level, the hours of reserve, the suspect flag, count and list, the last hour's boil-off, the oxygen, the supply's state, and the flag and count of vessels below their minimum all match the plant.
- Each unit's active and unacknowledged bits, the latest event's number and every slot of the log match the alarms and their log.
- After each second, the reserve is the level divided by that second's boil-off.

Only tested:

- The other registers are right, including the counts of alarms and the list of their units.
- The frames' headers and the exception codes are right, and a read sees the latest saved plant.

### The server as a whole

Proved:

- Parsing a frame never panics. No other code is proved never to, so the proofs above are about calls that return.

Only tested:

- The plant is built as its layout file says.
- The server applies and saves each write that it confirms, and saves nothing of one that it refuses. What a write does is proved of the code that applies it to the registers, and the proofs trust Stet's store.
- Older builds' data opens, and the largest plant keeps up at the top speed.

The rules on resets and alarms are proved for each method in src/state.stet and src/alarms.stet in turn, so a new method there needs its own claims.

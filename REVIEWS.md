# Reviews

Each review describes the commit that it names. The ticket "Low vessels that never recover, and three more faults" has since dealt with the bugs in the two of 2027-01-08, and settled all of their questions.

## 2027-01-08, of commit 0d1bfd6

One bug was found. Everything below was seen in the built server, over Modbus. Times are the controller's clock.

### Bug: after a reset, low vessels can stay at their minimum while the supply is vented without end

**Input.** Start a new plant at `--speed 3600`, with the layout that this prints. It has twenty sound vessels, each on its own branch, in a room of 100 cubic metres.

```python
import json
print(json.dumps({"room": {"cubic_metres": 100}, "branches": [
    {"chill_litres": 12, "vessels": [{"address": n, "capacity_litres": 200,
        "minimum_litres": 60, "boil_off_ml_per_day": 5000 + 300 * n}]}
    for n in range(1, 21)]}))
```

1. At 3600, spill 50 litres, which locks the supply out, and set every heat leak to 5000.
2. At 46800, set every heat leak back to 100.
3. At 54000, reset. Oxygen reads 2084, and 19 vessels are below their minimum. Then leave it alone.

**The right answer.** The vessels regain their minimum and are filled to the top, and the air clears. README.md says that fills finish in a small room, and SPEC.md has the controller group fills to save chilling. This plant can do it: its whole pipe takes 252 litres to chill, and its room clears about 1100 a day. Left untouched for 30 days, it spends 492 litres on chilling, with no vessel low and the supply open at every hourly reading.

**What it did.** It hadn't recovered after 30 days. The first row takes 40 real seconds to reach.

| After the reset | Below their minimum | Levels | Oxygen | Litres on chilling |
|-|-|-|-|-|
| 1 day | 15 | 599 or 600, and one at 615 | 1970 | 1106 |
| 3 days | 19 | 599 or 600 | 1970 | 3304 |
| 30 days | 19 | 600 at most | 1970 | 32976 |

At least eight vessels were low at every hourly reading. Each day it vented 1100 litres to deliver 163. A restart and a requested fill changed nothing. NOTES.md says that a vessel that regains its minimum waits, and is chilled again if it falls back, but not that this may never end.

- It needs no heat leak. With only the spill, and the reset at 1814400, 15 vessels were low. Seven days later all twenty read 599 or 600, and chilling read 7695. With the reset at 1209600, four were low, and it recovered.
- It happens in the default room too. With 60 such branches and boil-offs of 5000 + 100 × n, spill 200 in step 1. Thirty days after the reset, 50 vessels were low, and chilling read 136424, against 1428 untouched.
- Some plants got out in the end, after venting tens of thousands of litres. The default plant recovered promptly, and so did every plant tried whose vessels were all alike.

### For the owner to decide

README.md or NOTES.md allows each of these, but each could hurt someone.

1. **A lid can hide a lost vacuum for as long as it's in use.** This is the open question in NOTES.md, and the delay isn't limited to 20 minutes. At 3600, set vessel 3's heat leak to 2000, and open and close its lid every 15 minutes for eight hours. It's singled out at 32700, with 92 litres gone, and not at 3900.
2. **An open lid holds the reserve alarm back too.** With that leak and the lid left open, vessel 3 has lost 129 litres at 86400 and has 12 hours of reserve, and its only alarm is for the lid. In a lockout, vessel 7 with its lid open and a leak of 5000 ran dry without ever being suspect.
3. **Poor ventilation can run a vessel dry with no lockout.** Put the default vessels and pipe in 30 cubic metres, with one air change an hour, and touch nothing. Vessel 8 is low at 864006 and dry at 1209608. Its alarms are raised.
4. **The log can drop an unacknowledged alarm's event before anyone reads it.** In one run, the largest plant logged 1734 events in two days, and only 1000 are kept. The alarms' bits stay.
5. **On a disk that can't be written, the plant looks calm.** Reads go on succeeding with the last saved values, and raise no alarm. A monitor that only reads can tell only by the stopped clock.
6. **Anyone who can connect can reset a lockout or turn the fans off.** The owner has already accepted that anyone may reset.

### What else was tried, with no bug found

- Gross losses: the ticket's first case with two kills, a lid just closed, and data from the last build, which kept its readings, limits, lockout and log.
- The protocol: 30000 random requests, the ends of the register ranges, frames split, pipelined or followed by rubbish, a half-closed connection, and 21 minutes of silence. Refused writes changed nothing.
- Nine clients writing at once through 15 kills. No confirmed write or lockout was lost, and the log had no gap.
- Failed saves, a second server on the same data, and data files cut short, altered or removed. Damage was harmless or refused with exit code 4, except that a damaged last record, or a journal cut short after a kill, is taken for a torn write. The store logs that and starts from what's left, which may be from before a lockout.
- Layout files with misspelt, repeated or out-of-range settings, and 247 vessels with the largest ratings, which kept pace at the top speed.
- The default plant for 60 days, which spends the 180 litres that README.md gives, and dozens of other layouts for up to 45 days, with and without a lockout.

## 2027-01-08, a second review, of commit 0df89ae

The code is the same as above. This found that the stall above needs no lockout and can run a vessel dry, and one harmless mismatch with NOTES.md. A scratch model helped to pick layouts, but every figure below was read from the built server.

### Bug: a sound plant that nobody touches stalls at its minimum, and a vessel runs dry

It looks like the bug above, but there's no lockout, reset, leak or write. So a cure that only deals with resets won't do.

**Input.** Start a new plant at `--speed 3600`, with the layout that this prints, and only read from it. The vessel is dry after four real minutes.

```python
import json
def branch(chill, address, capacity, minimum, boil_off):
    return {"chill_litres": chill, "vessels": [{"address": address, "capacity_litres": capacity,
        "minimum_litres": minimum, "boil_off_ml_per_day": boil_off}]}
print(json.dumps({"room": {"cubic_metres": 30}, "branches":
    [branch(12, n, 50, 35, 3000 + 20 * n) for n in range(1, 21)] + [branch(40, 21, 20, 4, 2000)]}))
```

**The right answer.** Vessels are filled to the top, and none runs dry. The room has air enough: it clears 313 litres of chilling a day, and vessel 21's pipe takes 52, with two days between its minimum and dry. A thirstier plant manages. With boil-offs of 3000 + 100 × n, 20 days cost 1955 litres of chilling, and vessel 21 is never low. With 3200 for all twenty, they cost 1195, and none runs dry.

**What it did.** Vessel 21 was low at 691205 and dry at 864006, and stayed dry for nearly three hours. Its alarms were raised. From day 6 to day 20, at least ten vessels were low at every hourly reading, none was seen full, and the supply was never locked out.

| Day | Below their minimum | Levels of 1 to 20 | Level of 21 | Oxygen | Litres on chilling |
|-|-|-|-|-|-|
| 4 | 0 | 364 to 379 | 120 | 2000 | 7 |
| 6 | 14 | 348 to 448 | 80 | 1970 | 592 |
| 10 | 20 | 348 to 350 | 0 | 1970 | 1842 |
| 20 | 21 | 348 or 349 | 38 | 1970 | 4966 |

The stall doesn't need vessel 21. Without its branch, all twenty are low on day 20, and chilling reads 4998.

### Harmless mismatch: the build from before gross losses usually opens this build's data

**Input.** Run the default plant for a few seconds, stop it, and start the build of ee04c9e on its data.

**The right answer.** NOTES.md says that such a build refuses the data, so that going back takes a backup.

**What it did.** It opened the data and ran, and nothing was lost. It refused, with exit code 2, only while a vessel's count towards a gross loss was above 0. So a trial of going back can succeed, and the real thing then fail. Correcting the note may be enough.

### For the owner to decide

README.md allows both of these, but each could hurt someone.

1. **A second lockout soon after a reset isn't announced.** In the default plant, spill 50 litres at 3600. At 3900, acknowledge both of the controller's alarms, and reset. At 4140, spill 50 again. Oxygen reads 1859 and the supply is locked out, but no event is logged and nothing is unacknowledged, even a day later, because the first alarm hadn't yet cleared. Input 3 and the active bits do show it. A monitor that follows only the log or the unacknowledged bits misses it.
2. **One failed vessel can keep the supply cautious, so that sound ones must run low to be filled.** Put the default vessels and pipe in 100 cubic metres, and at 3600 set vessel 3's heat leak to 5000. Oxygen settles at about 2026, short of the 2040 that ends caution, and the supply was cautious at every hourly reading from day 1 to day 20. A fill that was requested for vessel 4 at 86400 waited almost 13 days, until its neighbour was below its minimum. Vessels 5 and 8 both went low.

### What else was tried, with no bug found

- The ticket's cases 2 to 7, with kills between their steps. All match.
- Ten sessions of 90 hours, with a random lid, leak, request, spill, fan or reset write each hour. The final levels, oxygen and totals matched the model, which was written from the code, so this checks the way from a frame to the plant and not the rules.
- Data from three older builds, back to 8801746, after a kill and after a clean stop. Each kept its readings and its lockout. The two from before alarms refuse this build's data.
- The data folder removed, renamed or replaced by a copy while in use. A write then gets exception 4, and the clock stops. A folder that's reached through a link, has an odd name or holds other files works.
- All 65536 transaction ids as a connection's first bytes, a request followed by part of the next, and frames that straddle packets for 45 seconds.
- The largest plant at the top speed, under floods of reads, of writes, and from clients that never read. It kept pace, answered another client within 0.1 seconds, and stopped cleanly. Over 18 simulated days, it stayed at about 7 MB of memory and 5 MB of disk.

The six gaps in the review above weren't tried again, and nor was README.md's list of what's proved.

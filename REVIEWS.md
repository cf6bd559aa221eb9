# Reviews

## 2027-01-08, of commit 0d1bfd6

One bug was found. Everything below was seen in the built server, over Modbus. Times are the controller's clock.

### Bug: after a reset, low vessels can stay at their minimum while the supply is vented without end

**Input.** Start a new plant at `--speed 3600`, with the layout that this prints. It has twenty sound vessels, each on its own branch, in a room of 100 cubic metres.

```python
import json
print(json.dumps({"room": {"cubic_metres": 100}, "branches": [
    {"chill_litres": 12, "vessels": [{"address": n, "capacity_litres": 200,
        "minimum_litres": 60, "boil_off_ml_per_day": 5000 + 300 * n}]}
    for n in range(1, 21)]}))
```

1. At 3600, spill 50 litres, which locks the supply out, and set every heat leak to 5000.
2. At 46800, set every heat leak back to 100.
3. At 54000, reset. Oxygen reads 2084, and 19 vessels are below their minimum. Then leave it alone.

**The right answer.** The vessels regain their minimum and are filled to the top, and the air clears. README.md says that fills finish in a small room, and SPEC.md has the controller group fills to save chilling. This plant can do it: its whole pipe takes 252 litres to chill, and its room clears about 1100 a day. Left untouched for 30 days, it spends 492 litres on chilling, with no vessel low and the supply open at every hourly reading.

**What it did.** It hadn't recovered after 30 days. The first row takes 40 real seconds to reach.

| After the reset | Below their minimum | Levels | Oxygen | Litres on chilling |
|-|-|-|-|-|
| 1 day | 15 | 599 or 600, and one at 615 | 1970 | 1106 |
| 3 days | 19 | 599 or 600 | 1970 | 3304 |
| 30 days | 19 | 600 at most | 1970 | 32976 |

At least eight vessels were low at every hourly reading. Each day it vented 1100 litres to deliver 163. A restart and a requested fill changed nothing. NOTES.md says that a vessel that regains its minimum waits, and is chilled again if it falls back, but not that this may never end.

- It needs no heat leak. With only the spill, and the reset at 1814400, 15 vessels were low. Seven days later all twenty read 599 or 600, and chilling read 7695. With the reset at 1209600, four were low, and it recovered.
- It happens in the default room too. With 60 such branches and boil-offs of 5000 + 100 × n, spill 200 in step 1. Thirty days after the reset, 50 vessels were low, and chilling read 136424, against 1428 untouched.
- Some plants got out in the end, after venting tens of thousands of litres. The default plant recovered promptly, and so did every plant tried whose vessels were all alike.

### For the owner to decide

README.md or NOTES.md allows each of these, but each could hurt someone.

1. **A lid can hide a lost vacuum for as long as it's in use.** This is the open question in NOTES.md, and the delay isn't limited to 20 minutes. At 3600, set vessel 3's heat leak to 2000, and open and close its lid every 15 minutes for eight hours. It's singled out at 32700, with 92 litres gone, and not at 3900.
2. **An open lid holds the reserve alarm back too.** With that leak and the lid left open, vessel 3 has lost 129 litres at 86400 and has 12 hours of reserve, and its only alarm is for the lid. In a lockout, vessel 7 with its lid open and a leak of 5000 ran dry without ever being suspect.
3. **Poor ventilation can run a vessel dry with no lockout.** Put the default vessels and pipe in 30 cubic metres, with one air change an hour, and touch nothing. Vessel 8 is low at 864006 and dry at 1209608. Its alarms are raised.
4. **The log can drop an unacknowledged alarm's event before anyone reads it.** In one run, the largest plant logged 1734 events in two days, and only 1000 are kept. The alarms' bits stay.
5. **On a disk that can't be written, the plant looks calm.** Reads go on succeeding with the last saved values, and raise no alarm. A monitor that only reads can tell only by the stopped clock.
6. **Anyone who can connect can reset a lockout or turn the fans off.** The owner has already accepted that anyone may reset.

### What else was tried, with no bug found

- Gross losses: the ticket's first case with two kills, a lid just closed, and data from the last build, which kept its readings, limits, lockout and log.
- The protocol: 30000 random requests, the ends of the register ranges, frames split, pipelined or followed by rubbish, a half-closed connection, and 21 minutes of silence. Refused writes changed nothing.
- Nine clients writing at once through 15 kills. No confirmed write or lockout was lost, and the log had no gap.
- Failed saves, a second server on the same data, and data files cut short, altered or removed. Damage was harmless or refused with exit code 4, except that a damaged last record, or a journal cut short after a kill, is taken for a torn write. The store logs that and starts from what's left, which may be from before a lockout.
- Layout files with misspelt, repeated or out-of-range settings, and 247 vessels with the largest ratings, which kept pace at the top speed.
- The default plant for 60 days, which spends the 180 litres that README.md gives, and dozens of other layouts for up to 45 days, with and without a lockout.

# Notes

## Open questions
None.

## Rules that must always hold
1. Low room oxygen closes the supply, and no nitrogen is drawn until someone resets it, even if a vessel runs dry. Fresh air doesn't open it, and nor does a restart.
2. A vessel below its minimum is never kept waiting for a more economical group. Only a lockout or the room's air ever holds it back, and the low vessels share at least nine tenths of the supply.
3. Outside a lockout, while any vessel is below its minimum, one that has its minimum gets liquid only if it's held, and no more than it lost in the last second. Meanwhile a pipe with no warmth left never warms while it has a vessel in the group.
4. Boil-off from an opened lid is never counted as evidence of failing insulation.
5. A gross loss, which is over 500% of the rating for 300 seconds running, is singled out at once, even during a fill or a lockout. Only rule 4 ever delays that.
6. No vessel is overfilled, and every litre that's drawn either reaches a vessel or chills the pipe. All the gas from chilling, boil-off and spills reaches the room's air, however little there is.
7. The liquid spent on chilling in a second is never enough, by itself, to take the oxygen below the floor. At or under the floor, none is spent.
8. Whenever a monitor could see the supply go into lockout, an alarm is raised.
9. A raised alarm stays unacknowledged until a client acknowledges that very alarm.
10. Every raising, clearing and acknowledging is logged exactly once, with no gap in the numbers.
11. Alarms, acknowledgements, limits and singling a vessel out never move a valve or end a lockout.

## Other rules

### Fills
- A new plant has full vessels, a warm pipe and fresh air.
- A vessel that's less than a tenth of the way to being due is topped up only on request.
- Requesting a fill again doesn't restart its wait. A request that has joined the group can't be withdrawn, and one made during a lockout waits for the reset.
- During a fill, the reserve is how long the vessel would last if the fill stopped now.
- A branch counts as cold while it and the trunk each need at most a tenth of their own full chill. Even then, any warmth at all stops a fill at or under the floor. An idle pipe is 63% warm again after 45 minutes.
- Within a second, valves draw in the layout's order, and vessels below their minimum chill their branches all at once. Whether a valve is throttled depends on the warmth that those before it have left in its pipe.
- A vessel can be held from the very second in which it joins the group. One whose pipe has any warmth waits instead, and its branch warms. A held vessel that loses more than its part of a tenth of the supply still falls, and shares with the low vessels whenever it's below its minimum.

### The room
- The hour that ends caution starts from 0 after a lockout's reset. A reset with no lockout, or a spill that leaves the oxygen at 20.0% or more, doesn't start it again.
- Gas rounds the oxygen down to a whole part per billion each second. So with the fans off, a trace of boil-off in a large room lowers it faster than it really would, by up to 0.009 percentage points a day.

### Lids and insulation
- An open lid adds eight times the rated boil-off, which fades over ten minutes once it's closed, and the reserve reflects that. It doesn't stop a fill. It pauses the count towards a gross loss, which only a second at or under 500% starts again, even during the pause.
- Hours of evidence follow one another without overlapping, and each one's average is rounded down to a whole percent. So a leak of up to 500% that begins partway through one can take four hours to be singled out, and a repair two to clear it.
- Running dry neither singles a vessel out nor clears it. One that runs dry before the 300th second of a gross loss isn't singled out for it, unless it goes on boiling off a fill at over 500%.

### Alarms
- Starting the server judges nothing. The first judging follows the next second or write.
- An alarm that clears and is raised again before it's acknowledged logs each raising, and one acknowledgement covers them all.
- The log drops its oldest event even if no monitor has read it, or its alarm is unacknowledged. An event's slot goes by its whole number, even once the number's registers have rolled over.

### Writes and connections
- A write of several registers happens whole or not at all, and is confirmed once it's on disk. After exception 4 or no reply, it may or may not have happened.
- A write's registers take effect in order. So an acknowledgement in the same write as a spill is logged with the oxygen after the spill, and no write can acknowledge an alarm that its own judging raises.
- A connection is closed after a header that isn't Modbus, or an hour of silence.

### Saved data
- Simulated time stands still while the server is down or can't save. Reads then show the last saved plant, so a monitor should watch the controller's clock. The server can restart on a full disk.
- A damaged last record, or a journal that's cut short after a kill, is taken for a torn write. The store logs that and starts from what's left, **so the plant may restart from before a lockout.**
- An older build's data opens, but going back takes a backup. An older build may refuse this one's data, depending on the plant's state, so a trial that works proves nothing. On an older build's data:
  - The first start needs room on the disk if that build saved less than this one does. Without it, the server exits with 1 and loses nothing.
  - Whatever that build didn't count starts from 0, and a lid or a fill that it didn't time is timed from the first judging.
  - The lockout alarm can still be active after a reset, and the first judging clears it. If that judging finds a new lockout, the alarm is cleared just before and then raised anew, and both events have the new oxygen.

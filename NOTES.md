# Notes

## Open questions
None.

## Rules that must always hold
1. Low room oxygen closes the supply, and no nitrogen is drawn while it's closed.
2. The supply stays closed until someone resets it. Fresh air doesn't open it, and nor does a restart.
3. A vessel below its minimum is never kept waiting for a more economical group. Only a lockout or the room's air ever holds it back. The low vessels share at least nine tenths of the supply, and meanwhile a vessel that has its minimum gets liquid only if it's held, and no more than it lost in the last second.
4. Boil-off from an opened lid is never counted as evidence of failing insulation.
5. No vessel is overfilled, and every litre that's drawn either reaches a vessel or chills the pipe.
6. All the gas from chilling, boil-off and spills reaches the room's air, however little there is.
7. The liquid spent on chilling in a second is never enough, by itself, to take the oxygen below the floor. At or under the floor, none is spent.
8. A raised alarm stays unacknowledged until a client acknowledges that very alarm.
9. Every raising, clearing and acknowledging is logged exactly once, with no gap in the numbers.
10. Alarms, acknowledgements and limits never move a valve or end a lockout.
11. A gross loss, which is over 500% of the rating for 300 seconds running, is singled out at once, even during a fill or a lockout. Only rule 4 ever delays that.
12. Singling a vessel out never moves a valve.
13. Outside a lockout, while any vessel is below its minimum, a pipe with no warmth left never warms while it has a vessel in the group.
14. Whenever a monitor could see the supply go into lockout, an alarm is raised.

## Other rules
- The protocol is Modbus TCP, and anyone who can connect may reset a lockout.
- A lockout overrides a vessel below its minimum, even if it runs dry.
- Vessels below their minimum chill their branches all at once, under the throttle.
- The hour that ends caution starts from 0 after a reset, however long the air was good during the lockout. A reset with no lockout, or a spill that leaves the oxygen at 20.0% or more, doesn't start it again.
- A group in a small room is throttled, and doesn't give up. No layout is refused for the size of its room or the speed of its supply.
- An open lid or a dry vessel is no reason to suspect insulation. Each has an alarm of its own.
- Within a second, valves draw in the layout's order. Whether one is throttled depends on the warmth that those before it have left in its pipe.
- A new plant has full vessels, a warm pipe and fresh air.
- Simulated time stands still while the server is down or can't save. Reads then show the last saved plant, so a monitor should watch the controller's clock. It can restart on a full disk, but exits with 1 if it starts on one that can't sync. It also exits with 1, and loses nothing, if the disk is full when it first opens data from a build that saved less than this one does.
- A saved plant is never replaced. Starting it with a different `--layout` exits with 2, and starting it with none uses the saved one.
- A write of several registers happens whole or not at all, and is confirmed once it's on disk. After exception 4 or no reply, it may or may not have happened.
- A connection is closed after a header that isn't Modbus, or an hour of silence.
- Requesting a fill again doesn't restart its wait. A request that has joined the group can't be withdrawn, and one made during a lockout waits for the reset.
- A vessel that's less than a tenth of the way to being due is topped up only on request.
- An open lid doesn't stop a fill. It adds eight times the rated boil-off, which fades over ten minutes once it's closed, and the reserve reflects that.
- During a fill, the reserve is how long the vessel would last if the fill stopped now.
- Hours of evidence follow one another without overlapping, and each one's average is rounded down to a whole percent. So a leak of up to 500% that begins partway through one can take four hours to be singled out, and a repair two to clear it.
- A lid pauses the count towards a gross loss, and doesn't start it again. A second at or under 500% does, even while the lid is open or settling.
- A vessel that was singled out for a gross loss stays suspect when it runs dry. One that runs dry before the 300th second isn't singled out for it, unless it goes on boiling off a fill at over 500%.
- A branch counts as cold while it and the trunk each need at most a tenth of their own full chill. An idle pipe is 63% warm again after 45 minutes.
- Gas rounds the oxygen down to a whole part per billion each second. So with the fans off, a trace of boil-off in a large room lowers it faster than it really would, by up to 0.009 percentage points a day.
- A vessel can be held from the very second in which it joins the group. One whose pipe has any warmth isn't held, even on a branch that counts as cold, so it waits and its branch warms.
- A held vessel that loses more than its part of a tenth of the supply still falls, and shares with the low vessels whenever it's below its minimum.
- At or under the floor, any warmth at all stops a fill, even on a branch that counts as cold.
- A write's registers take effect in order. So an acknowledgement in the same write as a spill is logged with the oxygen after the spill, and no write can acknowledge an alarm that its own judging raises.
- Starting the server judges nothing. A new plant, or one saved before there were alarms, is first judged after its next second or write, and a lid or a fill is timed from then.
- An older build may refuse this build's data, so going back always takes a backup. Whether it refuses depends on the plant's state, so a trial that works proves nothing.
- An older build's data can have the lockout alarm active after a reset. The first judging clears it. If that judging finds a new lockout, it's cleared just before and then raised anew, and both events have the new oxygen.
- An alarm that clears and is raised again before it's acknowledged logs each raising, and one acknowledgement covers them all.
- The log drops its oldest event even if no monitor has read it, or its alarm is unacknowledged. An event's slot goes by its whole number, even once the number's registers have rolled over.

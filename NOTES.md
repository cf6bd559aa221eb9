# Notes

## Open questions
- SPEC.md names no protocol. Polling devices by address over one TCP connection is what Modbus TCP does, so that's what the server speaks. Does the monitoring software speak it too?
- Who may reset the oxygen lockout? Modbus has no sign-in, so today it's anyone who can connect.
- Two of SPEC.md's rules meet when a vessel falls below its minimum during an oxygen lockout. People come before samples, so the supply stays closed, even if the vessel runs dry. Is that right?
- Vessels below their minimum all chill their branches at once, so that none waits. With many branches, the gas can trip the lockout before any gets liquid, and do so again after each reset. Should they take one branch at a time?
- In a small room, a group's pipe can warm up as fast as the pauses for air let it be chilled. The group then vents nitrogen for days and delivers none, until a vessel falls below its minimum. For the default pipe and fans, that's under 83 cubic metres. Should the controller give up, pause more briefly, or refuse such a layout?
- A vessel whose lid stays open, or that runs dry within three hours and gets no fill, is never singled out. Should it get a warning of its own?

## Rules that must always hold
1. Low room oxygen closes the supply, and no nitrogen is drawn while it's closed.
2. The supply stays closed until someone resets it. Fresh air doesn't open it, and nor does a restart.
3. A vessel below its minimum is never kept waiting for a more economical group.
4. Boil-off from an opened lid is never counted as evidence of failing insulation.
5. No vessel is overfilled, and every litre that's drawn either reaches a vessel or chills the pipe.
6. All the gas from chilling, boil-off and spills reaches the room's air, however little there is.

## Other rules
- A new plant has full vessels, a warm pipe and fresh air.
- Simulated time stands still while the server is down or can't save. Reads then show the last saved plant, so a monitor should watch the controller's clock. It can restart on a full disk, but exits with 1 if it starts on one that can't sync.
- A saved plant is never replaced. Starting it with a different `--layout` exits with 2, and starting it with none uses the saved one.
- A write of several registers happens whole or not at all, and is confirmed once it's on disk. After exception 4 or no reply, it may or may not have happened.
- A connection is closed after a header that isn't Modbus, or an hour of silence.
- Requesting a fill again doesn't restart its wait. A request that has joined the group can't be withdrawn, and one made during a lockout waits for the reset.
- A vessel that's less than a tenth of the way to being due is topped up only on request.
- An open lid doesn't stop a fill. It adds eight times the rated boil-off, which fades over ten minutes once it's closed, and the reserve reflects that.
- During a fill, the reserve is how long the vessel would last if the fill stopped now.
- Hours of evidence follow one another without overlapping, and each one's average is rounded down to a whole percent. So a leak that begins partway through one can take four hours to be singled out, and a repair two to clear it.
- A branch counts as cold while it and the trunk each need at most a tenth of their own full chill. An idle pipe is 63% warm again after 45 minutes.
- Gas rounds the oxygen down to a whole part per billion each second. So with the fans off, a trace of boil-off in a large room lowers it faster than it really would, by up to 0.009 percentage points a day.
- Chilling for a vessel below its minimum goes on while the supply is cautious, so it can trip the lockout. That's how a layout ends up if its room is too small to clear the gas as fast as its pipe warms.
- A group can trip the lockout too, if the room can't take the gas from one second's supply and a tenth of the pipe's chill.

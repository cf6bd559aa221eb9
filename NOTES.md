# Notes

## Open questions
- SPEC.md names no protocol. Polling devices by address over one TCP connection is what Modbus TCP does, so that's what the server speaks. Does the monitoring software speak it too?
- Who may reset the oxygen lockout? Modbus has no sign-in, so today it's anyone who can connect.
- Two of SPEC.md's rules meet when a vessel falls below its minimum during an oxygen lockout. People come before samples, so the supply stays closed, even if the vessel runs dry. Is that right?

## Rules that must always hold
1. Low room oxygen closes the supply, and no nitrogen is drawn while it's closed.
2. The supply stays closed until someone resets it. Fresh air doesn't open it, and nor does a restart.
3. A vessel below its minimum is never kept waiting for a more economical group.
4. Boil-off from an opened lid is never counted as evidence of failing insulation.
5. No vessel is overfilled, and every litre that's drawn either reaches a vessel or chills the pipe.

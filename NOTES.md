# Notes

## Rules that must always hold
1. I'm never told to run a test that I've already run in this session, even if I discarded its
   result.
2. I'm never told to run a test that takes longer than the time I have left.
3. Of the tests that rules 1 and 2 allow, I'm told the one that's expected to tell me most per
   minute.
4. A repair that I confirm counts exactly once, for that fault on that model, and a restart doesn't
   lose it.
5. A session that I abandon, or whose connection drops, never counts, even if I reconnect.
6. The probabilities that I'm shown for a model's faults add up to one.
7. A slip of one character in a session's id, or a swap of two neighbors, is never answered
   `abandoned`, and never ends a session.
8. When I type the id that I was given, I'm told truly whether its repair counted. The one
   exception is an id from before ids had a check, which is refused if it didn't count.
9. Once a repair is accepted as tried, I'm never told to fix that fault again in that session, and
   it's shown with probability 0.
10. Of the repairs that I haven't tried, I'm told the one that's likeliest to cure the vehicle per
    minute.
11. A result that I've discarded has no effect on the probabilities that I'm shown.
12. Every result that's accepted costs its test's minutes, and discarding gives none back.
13. My open session is never ended because my machine slept for less than 72 hours between requests.
14. Lack of memory never ends my open session. If there's no room for me, I'm told `error full`.
15. The server never starts with a fault that no symptom or test names.

## Other rules
- A dropped session is never picked up again. It ends for good with its connection, or with a
  restart of the server, and the technician opens a new one and reports the results again.
- The shop writes the catalog, and only the counts of faults are learned. The technician sets the
  budget, when opening the session.
- There's no sign-in, and no limit for each machine.
- Advice doesn't stop at a fixed probability. A test is named while any that fits has some gain,
  even beside `do fix`.
- A session keeps the priors that it opened with. Repairs that others confirm affect later sessions.
- A symptom that isn't named tells nothing, and one that's named twice is weighed once.
- A result is taken for any test in the catalog, suggested or not, unless one stands for it already.
  If that test didn't fit, `left` goes negative and nothing more is suggested.
- Of equally good tests, the earliest in the catalog is suggested. Gains are rounded to a millionth
  of a bit, and a test whose gain is 0 is never suggested.
- Repairs are compared exactly, so two are equally good only if their probabilities per minute are
  exactly the same.
- A `repair_minutes` of `null` misses every fault, so it's a bad catalog.
- Any of the model's faults may be confirmed at any time, whatever its rank, and even if it was
  tried.
- The errors that list the commands name `tried` and `discard` too, whatever the model.
- Requests may be sent without waiting for replies. They're carried out in order, and each reply is
  sent before the next request is begun.
- A `confirm` line that arrived whole may count even if its connection drops before the reply.
- If a session is confirmed again after `error in_doubt`, the first repair that was saved stands,
  and the reply names it.
- If `abandon ID` ends a session whose own connection is still alive, that connection still gets
  advice, but `confirm` gets `error abandoned`.
- Refusing a mistyped id leaves the connection open, with or without a session. It waits for the
  disk only if the id has the older form.
- The catalog is read at startup. Counts are kept by name, so those of a model or fault that's taken
  out are ignored, and come back with it.
- A budget is 0 to 1,000,000 minutes, and a line is at most 16 KB. Blank lines are ignored.
- A line that isn't a command, or is too long, closes the connection unless a session is open.
- A silent connection is closed after 72 hours if it has a session. Without one, it's closed after
  10 minutes, or sooner if the server is full. Both hold whether or not its machine can be reached.
- A full server with no such connection to close tells a newcomer `error full`. It never closes an
  open session to make room.
- If the repairs since startup have taken up the room, connections without a session aren't closed
  early. One that gets `error full` at `open` stays connected, and may try again.
- A request that needs the saved counts waits 20 seconds in all for a stalled disk, and then gets an
  error. `result`, `discard`, `tried`, `catalog` and `quit` never wait for the disk.

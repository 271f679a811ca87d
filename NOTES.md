# Notes

## Rules that must always hold
1. I'm never told to run a test that I've already run in this session, even if I discarded its
   result.
2. I'm never told to run a test that takes longer than the time I have left.
3. Of the tests that rules 1 and 2 allow, I'm told the one that's expected to tell me most per
   minute.
4. A repair that I confirm counts exactly once, for that fault on that model, and a restart doesn't
   lose it.
5. A session that I abandon, or whose connection drops, never counts, even if I reconnect.
6. The probabilities that I'm shown for a model's faults add up to one.
7. A slip of one character in a session's id, or a swap of two neighbors, is never answered
   `abandoned`, and never ends a session.
8. When I type the id that I was given, I'm told truly whether its repair counted. The one
   exception is an id from before ids had a check, which is refused if it didn't count.
9. Once a repair is accepted as tried, I'm never told to fix that fault again in that session, and
   it's shown with probability 0.
10. Of the repairs that I haven't tried, I'm told the one that's likeliest to cure the vehicle per
    minute.
11. A result that I've discarded has no effect on the probabilities that I'm shown.
12. Every result that's accepted costs its test's minutes, and discarding gives none back.
13. Silence ends my open session after 72 hours, and never sooner, even if my machine sleeps between
    requests. Without a session, my connection is closed after 10 minutes of silence.
14. Neither a newcomer nor lack of memory ever ends my open session. A full server may close an idle
    connection that has no session, and if there's still no room for me, I'm told `error full`.
15. The server never starts with a fault that no symptom or test names.

## Other rules
- A symptom that isn't named tells nothing, and one that's named twice is weighed once.
- If a result is for a test that didn't fit, `left` goes negative and nothing more is suggested.
- Of equally good tests, the earliest in the catalog is suggested.
- Repairs are compared exactly, so two are equally good only if their probabilities per minute are
  exactly the same.
- The errors that list the commands name them all, whatever the model.
- A `confirm` line that arrived whole may count even if its connection drops before the reply.
- If a session is confirmed again after `error in_doubt`, the first repair that was saved stands,
  and the reply names it.
- If `abandon ID` ends a session whose own connection is still alive, that connection goes on
  getting advice, and only finds out when it confirms.
- Counts are kept by name, so those of a model or fault that's taken out of the catalog are ignored,
  and come back with it.
- Blank lines are ignored.
- A request's 20 seconds for a stalled disk cover all of its waits. `result`, `discard`, `tried`,
  `catalog` and `quit` never wait for the disk. Nor does a mistyped id, unless it has the older
  form.

# Notes

## Open questions
- **May a dropped session be picked up again?** The spec says that it adds no count "even if it
  reconnects", so a session ends for good with its connection, or with a restart of the server. The
  technician opens a new one and reports the results again.
- **Where do the faults, the tests and their odds come from?** The spec doesn't say, so the shop
  writes them in a catalog file. Only the counts of faults are learned.
- **Who sets the time budget?** The technician does, when opening the session.

## Rules that must always hold
1. I'm never told to run a test that I've already run in this session.
2. I'm never told to run a test that takes longer than the time I have left.
3. Of the tests that I can still run, I'm told the one that's expected to tell me most per minute.
4. A repair that I confirm counts exactly once, for that fault on that model, and a restart doesn't
   lose it.
5. A session that I abandon, or whose connection drops, never counts, even if I reconnect.
6. The probabilities that I'm shown for a model's faults add up to one.

# Reviews

## 2027-01-07, at f5f6708
No bug was found. All of this was tried on the built server.
- **Advice.** 46,000 replies agreed with a separate model in exact fractions. They mixed `result`,
  `discard`, `tried`, confirmations, hang-ups and restarts, on the example catalog and on generated
  ones with many ties, percentages of 1 and 99, and counts and times of 1 and 1,000,000.
- **Counts.** They matched what technicians were told, through 500 races of `confirm` with
  `abandon ID`, 900 confirmations at once, and restarts while 30 technicians were busy. They did so
  too with writes and syncs that failed, and syncs that hung. A second server on the same data was
  refused, even through a link.
- **Input.** Lines at and over 16 KB, a `confirm` with no line ending, stray bytes, HTTP, floods from
  another client, and 716 slips in an id. Catalogs that were cut short, doubled, or had a repeated
  or misspelled name were refused.
- **Size.** With 2,000 faults and 1,000 tests, a reply took 0.1 s. With 10,000 faults and 2,000
  symptoms named, it took under 3 s.

### For the owner to decide
These could hurt a user, but each is deliberate or comes from the server library. The examples use
example_catalog.json and no data.
1. **After a discard, the advice can be a long repair when the reading should be taken again.** This
   is the open question in NOTES.md. `open petrol-hatchback 60 overheats white-smoke` gives
   `next combustion-gas 15 …` and `do test 21.2`. After `result combustion-gas fail` and
   `discard combustion-gas`, it's `fix head-gasket 600 611.5` and `do fix`. The probabilities are as
   they were and 45 minutes are left, so that test would still save 21.2 minutes.
2. **A laptop that sleeps for five minutes loses its session.** NOTES.md gives a silent session 72
   hours, but that holds only while its machine stays reachable. A client that ignored all packets
   for 3 minutes kept its session. After 5 minutes, its next `result` found the connection closed,
   so everything has to be typed again. Many tests and repairs take longer than that.
3. **A repair can be lost, with no warning, if the data folder is swapped while the server runs.**
   Confirm a repair, rename the folder, put a copy in its place, and at once confirm another. In 3
   of 4 tries the reply was `confirmed` and the log said nothing, but after a restart that repair
   hadn't counted. With a pause of 0.2 s or more, it was always refused and logged. README.md could
   say to stop the server before moving or restoring its data.
4. **A log that's cut short after a crash loses confirmed repairs, and the server still starts.**
   Cutting the written part of the log in half left 9 of 20, and `abandon ID` said `abandoned` for
   the last one. Only the server's own log mentions it. After a clean stop, the same damage is
   refused with exit code 4.
5. **An upgrade after a crash doesn't start,** as README.md warns. A build that differed by one word
   of an error exited with 2. Its message names `DATA_NEW_RULES=1`, which kept the counts.
6. **Another server answers `abandoned` for a session that counted,** as README.md warns. A
   technician who asks the wrong one may enter the repair twice.

Two more were seen, which the owner has already accepted.
- `do` weighs only the `next` test. `open petrol-hatchback 60 cranks-no-start dim-lights` gives
  `do fix`, though `charging-voltage` would save 20.5 minutes.
- There's no sign-in. Anyone may add counts, or end a session whose id they know.

# Reviews

## 2027-01-07, second review, at ec12755
One bug was found. It needs a large catalog, many sessions and a small memory limit. No count was
wrong, and no confirmed repair was lost unless the data had been damaged.

### Bug: a server that's short of memory cuts off open sessions, and never says `error full`
**Input.** This Python prints a catalog of 1.3 MB, with 100 models that have 40 faults each.

    import json
    F = [f"m{m}-f{f}" for m in range(100) for f in range(40)]
    odds = lambda i: {"given": {f: 90 for f in F[i % 7::7]}, "otherwise": 3}
    print(json.dumps({
        "models": {f"m{m}": {"faults": {f: 5 for f in F[m*40:m*40+40]}} for m in range(100)},
        "symptoms": {f"s{i}": odds(i) for i in range(50)},
        "tests": {f"t{i}": {"minutes": 5, "failure": odds(i)} for i in range(100)}}))

Serve it with `STET_MEMORY=256M`, which sets the limit that a small container would. On each of 250
connections, send `open m0 100 s0 s1 s2 s3 s4`. Then send `result t0 pass` on each, then
`result t1 pass`, and so on up to `t11`.

**Right answer.** Every session that was opened gets its advice, and a newcomer who doesn't fit gets
`error full`. NOTES.md says that a full server tells a newcomer so, and never closes an open session
to make room. README.md says the same.

**What it did.** All 250 sessions opened. From `result t9 pass` on, 34 to 37 of them were reset with
no reply, in each of three runs. Those technicians lose their sessions and have to start again. The
log has `task stopped: Memory`.
- With 300 technicians who came one after another and stayed, 199 got through. The other 101 were
  reset at `open`, and none got `error full`.
- With 50 sessions that each reported all 100 tests, 18 were reset.
- With a limit of 1 GB, the 250 sessions all finished, in 243 MB. With the other 99 models taken out
  of the catalog, they took 13 MB. The example catalog gave `error full` as it should, even in 64 MB.

### What else was tried
All of this was on the built server, and looks where the first review didn't.
- **A long history.** 1.1 million confirmations over 28 restarts, some by a kill during shutdown.
  Counts and sampled ids matched what technicians were told. A start took at most 0.6 s, and each
  copy of the data that was taken while it ran opened with its repairs.
- **Data.** Each file removed, emptied, zeroed or with a bit flipped. The folder removed, or moved
  and put back, while in use. One data folder inside another, and a limit on file size. Data passed
  back and forth between this build and real builds of 8d1e7ab and 06e4fb9.
- **Connections.** Half-closed ones, CRLF, Unicode spaces, odd numbers and ids, and a line left half
  typed for over 10 minutes. 128 file descriptors, five kinds of signal, and a pause of 25 s.
- **Order and ties.** 210,000 sets of findings on the example catalog, each entered in two shuffled
  orders, gave the same advice both times. Every ranking was in the exact order, with ties as the
  catalog has them.
- **Catalogs.** Fractions, exponents, escaped names, a byte order mark, one fault, no models, names
  such as `ok`, and 3,000 models in 87 MB.

### For the owner to decide
These could hurt a user, but break no rule. The examples use example_catalog.json and no data.
1. **A fault that's misspelled in one model gives wrong advice, with no warning,** if another model
   spells it correctly. Change `battery` to `batery` in the `faults` of `diesel-van`, and the server
   starts. After `open diesel-van 30 no-crank dim-lights` and `result battery-load fail`, it ranks
   `alternator` first at 0.9363, and `batery` has 0.0003. Unchanged, `battery` has 0.9223. A fault
   that no symptom or test names is allowed today. Should it be refused, or logged?
2. **One typo in a batch can count a repair for the wrong model,** and nothing takes a count back.
   NOTES.md allows sending without waiting. Send `open petrol-hatchback 30`, `confirm thermostatt`,
   `open diesel-van 30` and `confirm battery` at once. The second and third are refused, so the last
   gives `confirmed petrol-hatchback battery`. README.md could say to wait for the reply to `open`
   before confirming.
3. **Closing the server's terminal counts as a crash.** SIGHUP ends it without a last snapshot. The
   same build restarts with every count, but a new build then exits with 2, as in point 5 below.
   SIGINT stops it cleanly.
4. **After a crash, one flipped bit in the last saved repair drops it, and the server still starts.**
   Only its own log says so. This is like point 4 below. Flips in earlier repairs were refused with
   exit code 4.

## 2027-01-07, at f5f6708
No bug was found. All of this was tried on the built server.
- **Advice.** 46,000 replies agreed with a separate model in exact fractions. They mixed `result`,
  `discard`, `tried`, confirmations, hang-ups and restarts, on the example catalog and on generated
  ones with many ties, percentages of 1 and 99, and counts and times of 1 and 1,000,000.
- **Counts.** They matched what technicians were told, through 500 races of `confirm` with
  `abandon ID`, 900 confirmations at once, and restarts while 30 technicians were busy. They did so
  too with writes and syncs that failed, and syncs that hung. A second server on the same data was
  refused, even through a link.
- **Input.** Lines at and over 16 KB, a `confirm` with no line ending, stray bytes, HTTP, floods from
  another client, and 716 slips in an id. Catalogs that were cut short, doubled, or had a repeated
  or misspelled name were refused.
- **Size.** With 2,000 faults and 1,000 tests, a reply took 0.1 s. With 10,000 faults and 2,000
  symptoms named, it took under 3 s.

### For the owner to decide
These could hurt a user, but each is deliberate or comes from the server library. The examples use
example_catalog.json and no data.
1. **After a discard, the advice can be a long repair when the reading should be taken again.** This
   is the open question in NOTES.md. `open petrol-hatchback 60 overheats white-smoke` gives
   `next combustion-gas 15 …` and `do test 21.2`. After `result combustion-gas fail` and
   `discard combustion-gas`, it's `fix head-gasket 600 611.5` and `do fix`. The probabilities are as
   they were and 45 minutes are left, so that test would still save 21.2 minutes.
2. **A laptop that sleeps for five minutes loses its session.** NOTES.md gives a silent session 72
   hours, but that holds only while its machine stays reachable. A client that ignored all packets
   for 3 minutes kept its session. After 5 minutes, its next `result` found the connection closed,
   so everything has to be typed again. Many tests and repairs take longer than that.
3. **A repair can be lost, with no warning, if the data folder is swapped while the server runs.**
   Confirm a repair, rename the folder, put a copy in its place, and at once confirm another. In 3
   of 4 tries the reply was `confirmed` and the log said nothing, but after a restart that repair
   hadn't counted. With a pause of 0.2 s or more, it was always refused and logged. README.md could
   say to stop the server before moving or restoring its data.
4. **A log that's cut short after a crash loses confirmed repairs, and the server still starts.**
   Cutting the written part of the log in half left 9 of 20, and `abandon ID` said `abandoned` for
   the last one. Only the server's own log mentions it. After a clean stop, the same damage is
   refused with exit code 4.
5. **An upgrade after a crash doesn't start,** as README.md warns. A build that differed by one word
   of an error exited with 2. Its message names `DATA_NEW_RULES=1`, which kept the counts.
6. **Another server answers `abandoned` for a session that counted,** as README.md warns. A
   technician who asks the wrong one may enter the repair twice.

Two more were seen, which the owner has already accepted.
- `do` weighs only the `next` test. `open petrol-hatchback 60 cranks-no-start dim-lights` gives
  `do fix`, though `charging-voltage` would save 20.5 minutes.
- There's no sign-in. Anyone may add counts, or end a session whose id they know.

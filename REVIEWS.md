# Reviews

## 2027-01-07, at a1d303a
One small bug, which loses no data. Nothing that I tried gave a published roster that broke the
rules as NOTES.md has them.

### What I tried
All of it was over TCP, against the built server.
- **A model** written for this review, over 140,000 random requests by four planners, with kills and
  changes of the clocks in four zones. It compared what's accepted, each draft's size and problem
  ids, the notices, `ABSENT`, `PRESENT`, `FREE`, `GAPS`, `SHIFTS`, `PREVIEW` and `ABSENCES`. Of blame,
  it checked only that a new problem names its publication, and that a planner's own edit adds nobody
  outside `hours`.
- **Odd input:** times, huge numbers, bad UTF-8, repeated names, and lines that are cut short, too
  long or half sent when a notice is due. Strangers, and a planner who isn't a supervisor.
- **Thirteen planners at once,** killed six times. All 1,719 confirmed drafts were kept.
- **Storage:** a log that's cut, changed, missing or can't grow, a linked folder, and a second server.
- **Size:** drafts near 5,000 changes, 20,000 absences, and a client that never reads. I didn't repeat
  README.md's runs with a million shifts or 100 full drafts.

### Bugs
1. **Outside UTC, the first or last allowed day is refused.**
   - Input: with `--zone Europe/Paris`, `GAPS 2000-01-01 2999-12-30`. With `--zone America/New_York`,
     `GAPS 2000-01-02 2999-12-31`.
   - Right answer: the list and `OK`, as in Europe/London. Times are local, and NOTES.md says that
     years are 2000 to 2999. These are the dates that someone would type to see everything.
   - It answered `ERR syntax a year is from 2000 to 2999`. New York also accepts a time in 1999, as in
     `ABSENT pc1 1999-12-31T20:00 2001-01-01`.

### For the owner to decide
I saw each of these. They aren't counted as bugs, since README.md or NOTES.md allows for them, but
they could hurt. The worst is first.

1. **Going home sick erases the hours already worked.** pc1 is on 08:00 to 20:00, and is `ABSENT` from
   19:00 to 20:00. That takes them off the whole duty, so `FREE` offers them for 20:00 to 08:00 as
   `fills 0h`, and it's published. They'd have an hour's rest after working eleven. Should the part
   before an absence still count?
2. **An absence can let a draft remove a witness from court.** `court` has `driver @pc2`, with pc1 and
   pc2. Ann drafts `UNASSIGN court pc2` and `ASSIGN court pc3`, a driver, and is told that it would
   lack `@pc2`. Once pc1 is absent she's sent `CLEARED`, and can publish it without pc2. Should a
   draft be able to swap one vacancy for another?
3. **`PRESENT` doesn't say which duties it left out** (the open question in NOTES.md). After the first
   case above, `PRESENT` for that day gets only `OK`. Once the night is canceled, the same request is
   `missing`, so a planner has to `ASSIGN` them. The reply is as silent about a duty that has moved
   outside the `PRESENT`'s time, and an unrelated `ABSENT` and `PRESENT` then put the officer back on it.
4. **An absence that's entered and undone drops a planner's `UNASSIGN`.** Ann drafts pc2 in place of
   pc1. After `ABSENT` and `PRESENT` for pc1, she publishes both officers, and is told of no problem.
5. **A `DUTY` with a name that's in use moves the old duty, with no warning.** Ann enters next week's
   `mon`. This week's is gone from `ROSTER`, and its crew is on hers. Likewise, `CANCEL mon` and a new
   `DUTY mon` in one draft are an edit, so `PRESENT` puts an absent officer on the new one, though the
   ticket says that a canceled duty is forgotten.
6. **The wrong colleague can be named,** in the ways that README.md gives. Bob is still named for a
   driver whom he has put back. With twelve clashes, he's named beside Sue for one that's only hers.
7. **Two things are slow.** Entering a month of 1,600 two-officer duties in one draft took 26 s in all.
   `PRESENT` for 2,500 minute-long shifts took 24 s, which no real roster would have.

One more isn't written down. If the data folder is swapped for a copy while the server runs, it goes
on confirming writes, and they're missing when it restarts on the copy. Stop it before a restore.

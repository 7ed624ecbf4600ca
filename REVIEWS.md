# Reviews

## 2027-01-07, at a1d303a
One small bug, which loses no data. Nothing that I tried gave a published roster that broke the
rules as NOTES.md has them.

### What I tried
All of it was over TCP, against the built server.
- **A model** written for this review, over 140,000 random requests by four planners, with kills and
  changes of the clocks in four zones. It compared what's accepted, each draft's size and problem
  ids, the notices, `ABSENT`, `PRESENT`, `FREE`, `GAPS`, `SHIFTS`, `PREVIEW` and `ABSENCES`. Of blame,
  it checked only that a new problem names its publication, and that a planner's own edit adds nobody
  outside `hours`.
- **Odd input:** times, huge numbers, bad UTF-8, repeated names, and lines that are cut short, too
  long or half sent when a notice is due. Strangers, and a planner who isn't a supervisor.
- **Thirteen planners at once,** killed six times. All 1,719 confirmed drafts were kept.
- **Storage:** a log that's cut, changed, missing or can't grow, a linked folder, and a second server.
- **Size:** drafts near 5,000 changes, 20,000 absences, and a client that never reads. I didn't repeat
  README.md's runs with a million shifts or 100 full drafts.

### Bugs
1. **Outside UTC, the first or last allowed day is refused.**
   - Input: with `--zone Europe/Paris`, `GAPS 2000-01-01 2999-12-30`. With `--zone America/New_York`,
     `GAPS 2000-01-02 2999-12-31`.
   - Right answer: the list and `OK`, as in Europe/London. Times are local, and NOTES.md says that
     years are 2000 to 2999. These are the dates that someone would type to see everything.
   - It answered `ERR syntax a year is from 2000 to 2999`. New York also accepts a time in 1999, as in
     `ABSENT pc1 1999-12-31T20:00 2001-01-01`.

### For the owner to decide
I saw each of these. They aren't counted as bugs, since README.md or NOTES.md allows for them, but
they could hurt. The worst is first.

1. **Going home sick erases the hours already worked.** pc1 is on 08:00 to 20:00, and is `ABSENT` from
   19:00 to 20:00. That takes them off the whole duty, so `FREE` offers them for 20:00 to 08:00 as
   `fills 0h`, and it's published. They'd have an hour's rest after working eleven. Should the part
   before an absence still count?
2. **An absence can let a draft remove a witness from court.** `court` has `driver @pc2`, with pc1 and
   pc2. Ann drafts `UNASSIGN court pc2` and `ASSIGN court pc3`, a driver, and is told that it would
   lack `@pc2`. Once pc1 is absent she's sent `CLEARED`, and can publish it without pc2. Should a
   draft be able to swap one vacancy for another?
3. **`PRESENT` doesn't say which duties it left out** (the open question in NOTES.md). After the first
   case above, `PRESENT` for that day gets only `OK`. Once the night is canceled, the same request is
   `missing`, so a planner has to `ASSIGN` them. The reply is as silent about a duty that has moved
   outside the `PRESENT`'s time, and an unrelated `ABSENT` and `PRESENT` then put the officer back on it.
4. **An absence that's entered and undone drops a planner's `UNASSIGN`.** Ann drafts pc2 in place of
   pc1. After `ABSENT` and `PRESENT` for pc1, she publishes both officers, and is told of no problem.
5. **A `DUTY` with a name that's in use moves the old duty, with no warning.** Ann enters next week's
   `mon`. This week's is gone from `ROSTER`, and its crew is on hers. Likewise, `CANCEL mon` and a new
   `DUTY mon` in one draft are an edit, so `PRESENT` puts an absent officer on the new one, though the
   ticket says that a canceled duty is forgotten.
6. **The wrong colleague can be named,** in the ways that README.md gives. Bob is still named for a
   driver whom he has put back. With twelve clashes, he's named beside Sue for one that's only hers.
7. **Two things are slow.** Entering a month of 1,600 two-officer duties in one draft took 26 s in all.
   `PRESENT` for 2,500 minute-long shifts took 24 s, which no real roster would have.

One more isn't written down. If the data folder is swapped for a copy while the server runs, it goes
on confirming writes, and they're missing when it restarts on the copy. Stop it before a restore.

## 2027-01-07, a second look, at 45379ae
One more small bug, which loses no data and lets no bad roster be published. No code has changed
since the review above, so its bug and its questions still stand.

### What I tried
All of it was over TCP, against the built server, where the first review hadn't looked.
- **Blame,** against a new model, over 133,000 random edits and publications. For `posts` it checked
  that whoever brings or worsens the problem is named, and no bystander. For the other kinds it
  compared exactly who is named. It didn't go past ten clashes.
- **Upgrades.** I built five earlier versions, and had each write 40 random data folders. This one
  listed the same roster, drafts, problems and publications, and a harmless publication changed no
  problem or blame.
- **Races:** 319,000 requests on three connections for each of five planners. No notice was missed or
  came in the middle of a reply, and each connection's notices added up to its `CHECK`.
- **Size:** a million shifts sent as one stream, new rules over all of them (3 s), 100 full drafts,
  3,000 listeners, and 200,000 requests on one connection. README.md's figures for a million shifts
  and 100 drafts roughly held.
- **Stopping:** 25 kills and copies of a busy data folder whose log kept being rewritten, which lost
  no confirmed publication. SIGTERM, a hang-up and too little memory during a long publication.
- **Odd input:** silent and slow clients, names that begin with each other, other ways to write a
  time, clocks that change at midnight, and malformed `PLANNERS`.

### Bugs
1. **A short duty is said to lack a specialist who is on it, when any officer would do.**
   - Input, from a supervisor:

         OFFICER pc1 driver medic
         OFFICER pc2 driver
         OFFICER pc3
         DUTY p 2027-03-06T08:00 2027-03-06T16:00 driver medic any
         ASSIGN p pc1 pc2 pc3
         PUBLISH
         ABSENT pc3 2027-03-06 2027-03-07
         GAPS 2027-03-06 2027-03-06
         ROSTER 2027-03-06

   - Right answer: the `GAP` is for `any`, pc1 is still `as medic`, and pc2 `as driver`. Only the
     officer with no skill has gone, and `FREE p` agrees that another with none `fills`.
   - It answered `GAP p 2027-03-06T08:00 2027-03-06T16:00 medic`, `CREW p pc1 as driver` and
     `CREW p pc2 as any`. So the roster takes the only medic off that post, and sends a planner to
     find another. A draft's `UNASSIGN p pc3` likewise gets `p would lack medic`.
   - The number lacking is right, and no written rule says which post stays empty. I count it since
     the answer turns on the officers' names: swap pc1's and pc2's skills, and it's `any`. With the
     posts `any:2 medic`, it also happens to a medic who has no other skill.

### For the owner to decide
I saw each of these. None breaks a written rule, but they could hurt. The worst is first.

1. **A pasted batch is published without its refused lines.** `UNASSIGN a pc1`, `ASSIGN a pc22` (a
   slip for pc2) and `PUBLISH`, sent together, get `OK`, `ERR missing` and `OK 4`. Half of the swap is
   live, and `a`, which has no posts, has nobody. Loading an existing roster from a file has the same
   risk. Should a refusal stop a `PUBLISH` that was sent with it?
2. **Rules with a mistyped date can't be removed, and take over later.** After
   `RULES 2027-06-01 11h 12h 60h`, a supervisor sets `RULES 2027-01-06 11h 12h 16h` and gets only
   `OK`. A 36-hour week in June is then published. Should the reply say when the new rules end?
3. **A last day is included in a query, but not in an absence.** `ABSENT pc1 2027-06-07 2027-06-09`
   leaves pc1 on duty on the 9th, which `SHIFTS` lists for the same two dates.
4. **`OFFICER pc1` looks like a query, as `RULES` is, but publishes pc1 with no skills,** unless a
   duty needs them.
5. **With too little memory, colleagues' drafts stop a publication.** With `STET_MEMORY=512M`, ten
   planners each drafted the same 4,999 officers for one day. The first `PUBLISH` had its connection
   reset, with no `ERR`. Nothing was lost, and the server went on, but only its log says why.
6. **The data doesn't remember its zone.** Restarted with `--zone Europe/Paris`, a London duty at
   08:00 is listed at 09:00, with no warning.

# Duty roster with drafts

This is a server that keeps a police force's duty roster, for the planners who staff patrols, court
dates and big events from one pool of officers. Each planner tries out changes in a private draft
that is laid over the live roster, and can publish it once it keeps the force's rules for rest,
hours, skills and absence. Whenever someone publishes, the server rechecks every other draft, and
tells its planner which changes no longer work, and who caused that.

## Running it

These commands build the server, and start it with two planners, of whom Ann is a supervisor:

    stet build
    export PLANNERS=ann:ann-0123456789abcdef,bob:bob-0123456789abcdef
    tmp/main --listen 127.0.0.1:7400 --zone Europe/London --supervisor ann

`PLANNERS` has each planner's name and token. For real use, make the tokens with
`openssl rand -hex 16`. Repeat `--supervisor` for each planner who may set the rules, and the
officers' skills and absences. Everything is saved in the folder `data`, or the one that `--data`
names. The connection isn't encrypted, so reach it from another machine through a tunnel.

A name is one planner, and their draft stays when they leave. Before you give the name to someone
else, have the draft discarded, by signing in with that name's token and sending `DISCARD`.

Planners connect over TCP with any line client, such as `nc 127.0.0.1 7400`. The example below runs
on a fresh server, and only the times in its `PUBLISHED` lines will differ. Type what follows `ann>`
in one connection, and what follows `bob>` in another. Ann adds an officer, and drafts a match:

    ann> LOGIN ann-0123456789abcdef
         OK ann 0
    ann> OFFICER pc1 driver medic
         * PUBLISHED 1 ann 2027-01-06T09:00+00:00
         OK 1
    ann> DUTY match 2027-03-06T08:00 2027-03-06T18:00 medic
         * BROKEN posts/match | DUTY match | match would lack medic | your own
         OK
    ann> ASSIGN match pc1
         * CLEARED posts/match
         OK

Bob can't see that, and gives the same officer the night before:

    bob> LOGIN bob-0123456789abcdef
         OK bob 1
    bob> DUTY night 2027-03-05T18:00 2027-03-06T02:00
         OK
    bob> ASSIGN night pc1
         OK
    bob> PUBLISH
         * PUBLISHED 2 bob 2027-01-06T09:05+00:00
         OK 2

Ann is told at once:

         * PUBLISHED 2 bob 2027-01-06T09:05+00:00
         * BROKEN clash/match/pc1/night | ASSIGN match pc1 | pc1 would rest 6h between match and night, and needs 11h | by bob in 2
    ann> PUBLISH
         ERR broken your draft has 1 problem

By default an officer needs 11 hours of rest, and may work 12 hours in a shift and 60 in any seven
days. So Ann starts the match later, and then she can publish it:

    ann> DUTY match 2027-03-06T13:00 2027-03-06T18:00 medic
         * CLEARED clash/match/pc1/night
         OK
    ann> PUBLISH
         * PUBLISHED 3 ann 2027-01-06T09:10+00:00
         OK 3

## What is proved, and what is only tested

The compiler proves these of the code, for every request that runs to its end:
- The live roster never has an officer double-booked, short of rest, on duty while absent, or over
  their hours in a shift or in the seven days that end with one.
- A new or edited duty is filled, with nobody counted twice, and only an absence leaves a duty
  lacking more officers than before.
- A draft is published whole or not at all.
- No query or notice depends on another planner's draft.
- Every draft is rechecked at each publication, so its saved problems are never out of date.
- An absence takes away no time that was worked before it, and an officer who comes back is put only
  on duties that an absence took them off.

These are only tested, mostly against a slow model and on a simulated network and disk:
- A draft that keeps the rules is accepted.
- Only a planner with a token can sign in, and only a supervisor can set rules, skills and absences.
- Requests are read correctly, and replies and notices are sent, with the right lines and words.
- What the server has confirmed survives a crash, and an earlier release's data still opens.

Whom a problem names is partly proved and partly tested. [The proofs and tests in
full](#the-proofs-and-tests-in-full) says which parts, and what the proofs take on trust.

## What to watch out for

- **Read the replies before you send `PUBLISH`.** Most refusals don't stop the lines after them, so
  a `PUBLISH` that's pasted after a refused line publishes the rest of the draft.
- **An absence doesn't include its end date, though a query includes its last day.**
  `ABSENT pc1 2027-06-07 2027-06-09` leaves pc1 on duty on the 9th, and `SHIFTS` for the same two
  dates lists that duty.
- **`OFFICER pc1` alone takes away their skills.** It isn't a query, and always sets the whole list.
- **`DUTY` with a name that's in use moves that duty and its crew,** with no warning. Give next
  week's Monday a different name from this week's.
- **Rules with a later date take over, even from ones that were set more recently.** Rules can be
  replaced but not removed, so list them with `RULES` after you set any.
- **Always give the same `--zone`.** The data doesn't remember it, so a London duty at 08:00 is
  listed at 09:00 if the server restarts in Europe/Paris.
- **Stop the server before you swap its data folder,** as for a restore. Otherwise it goes on
  confirming writes, and they're missing when it restarts.
- **Back up the data folder before you upgrade,** since an earlier release may not open it
  afterwards.

## The protocol

A request is one line of words. Its reply is any lines that it lists and then `OK`, or else
`ERR code message`. A request that's refused changes nothing.

| Request | What it does |
|-|-|
| `LOGIN token` | Comes first. The reply has your name and the latest publication's number. |
| `DUTY name start end post...` | Drafts a new duty, or new times and posts for one, which keeps its crew. |
| `CANCEL duty` | Drafts the removal of a duty and its crew. |
| `ASSIGN duty officer...`, `UNASSIGN duty officer...` | Drafts putting officers on a duty, or taking them off. |
| `DROP duty [officer]` | Takes back your change to that officer, or your `DUTY` or `CANCEL`. |
| `DISCARD` | Empties your draft. |
| `DRAFT`, `CHECK` | Lists your changes, or their problems. |
| `PUBLISH` | Publishes your whole draft, if it has no problems. The reply has its number. |
| `PUBLICATION number` | Lists what was published. |
| `ROSTER day`, `PREVIEW day` | Lists a day's duties and who fills which post: live, or with your draft. |
| `SHIFTS officer first-day last-day` | Lists an officer's shifts, with your draft. |
| `FREE duty` | Lists the officers whom you could assign to it, with your draft. |
| `GAPS first-day last-day` | Lists the live duties that are short, as `GAP duty start end post...`, by start and then name. |
| `ABSENCES first-day last-day` | Lists each absence that overlaps those days, whole, by officer and then start. |
| `OFFICERS`, `RULES` | Lists the officers, or the force's rules. |
| `OFFICER name skill[/until]...` | Supervisors only. Publishes an officer, with all of their skills. |
| `RULES from rest shift week` | Supervisors only. Publishes the least rest, the longest shift and the most hours in any seven days, as in `RULES 2027-04-01 11h 10h30 48h`. |
| `ABSENT officer start end` | Supervisors only. Publishes an absence, and takes the officer off each live duty that it overlaps. The reply lists those, earliest first, as `UNASSIGN duty officer`, and then the `DUTY` and `ASSIGN` for any part worked. |
| `PRESENT officer start end` | Supervisors only. Publishes that the officer isn't absent in that time, and puts them back on duties that an absence took them off. The reply lists those, earliest first, as `ASSIGN duty officer`, and then those that it left out, as `SKIPPED duty officer kind`. It's refused as `missing` if none of that time is absent. |

- A **name** is 1 to 64 of `a-z 0-9 - _ .`
- A **time** is local, as in `2027-03-06T08:00`, and a date alone is the start of that day. In the
  hour that the clocks repeat, add an offset, as in `2027-10-31T01:30+01:00`. Its local date has to
  be in 2000 to 2999.
- A **post** is a skill (`medic`), several of one (`driver:2`), any officer (`any:40`), or one
  officer (`@pc1`), as for a court date. You say who is on a duty, and the server works out who fills
  which post. It fills as many as it can. Where that leaves a choice, it fills named officers' posts
  first, then skills in the duty's order, and `any` last.

The codes are `syntax`, `missing`, `denied`, `full`, `empty`, `broken`, `unknown` and `down`. The
last two close the connection, and so does a failure to sign in. `down` says whether the request may
have been saved. If it may, or no reply came, sign in again and look at `DRAFT`. A slow disk may
still be saving the request, so a publication can land just after that, with its usual notice.

### Absence and cover

An absence may leave a live duty short. It can stay so, but nothing else may leave it lacking more
officers, and a draft that changes its times or posts has to fill it. To run it short, lower its
posts in the same draft. A draft may swap one vacancy for another, but never takes off an officer
whom one of the duty's posts names.

The examples in this section run in order on another fresh server, which you can start with
`--data leave`. Ann adds three officers, and puts pc1 on two days:

    ann> LOGIN ann-0123456789abcdef
         OK ann 0
    ann> OFFICER pc1 medic
         * PUBLISHED 1 ann 2027-01-06T10:00+00:00
         OK 1
    ann> OFFICER pc2 medic
         * PUBLISHED 2 ann 2027-01-06T10:00+00:00
         OK 2
    ann> OFFICER pc3
         * PUBLISHED 3 ann 2027-01-06T10:00+00:00
         OK 3
    ann> DUTY mon 2027-03-22T08:00 2027-03-22T16:00 medic
         * BROKEN posts/mon | DUTY mon | mon would lack medic | your own
         OK
    ann> ASSIGN mon pc1
         * CLEARED posts/mon
         OK
    ann> DUTY tue 2027-03-23T08:00 2027-03-23T16:00
         OK
    ann> ASSIGN tue pc1
         OK
    ann> PUBLISH
         * PUBLISHED 4 ann 2027-01-06T10:00+00:00
         OK 4

Then pc1 takes both days off, and she looks for cover:

    ann> ABSENT pc1 2027-03-22 2027-03-24
         * PUBLISHED 5 ann 2027-01-06T10:05+00:00
         UNASSIGN mon pc1
         UNASSIGN tue pc1
         OK 5
    ann> GAPS 2027-03-22 2027-03-23
         GAP mon 2027-03-22T08:00 2027-03-22T16:00 medic
         OK
    ann> FREE mon
         FREE pc2 fills 0h medic
         FREE pc3 spare 0h
         OK

`FREE` lists each officer who isn't on the duty, and whose shift on it would have no `clash`,
`length`, `hours` or `absent` problem. They're `fills` if the duty would then lack one officer fewer,
even by moving others between posts, and else `spare`. Next come the hours that they already have in
the 168 that end with the duty, and their skills that count for it. Those who fill are first, then
it's by fewest hours, then by name.

`PRESENT` puts the officer back on each live duty that an `ABSENT` took them off, if it overlaps
that time and they're no longer absent for any of it. Whoever covered for them stays on. Here pc1
can work on Monday after all, and from noon on Tuesday, which is too late for that day's duty:

    ann> PRESENT pc1 2027-03-22 2027-03-23
         * PUBLISHED 6 ann 2027-01-06T10:10+00:00
         ASSIGN mon pc1
         OK 6
    ann> PRESENT pc1 2027-03-23T12:00 2027-03-24
         * PUBLISHED 7 ann 2027-01-06T10:10+00:00
         SKIPPED tue pc1 absent
         OK 7

An edited duty goes by its times now. A duty is forgotten once it's canceled, or they've been back on
it. **One that would now double-book them, or break their rest, shift length or hours, is left
out.** The reply has a `SKIPPED` line for each duty in its time that still waits, by start and then
name, with the first of `absent`, `clash`, `length` and `hours` that kept them off. `PUBLICATION`
doesn't list those. An `ABSENT` that was published before `PRESENT` did this has nobody to put back.

An officer who goes home sick keeps the hours that they worked. If the duty starts before the
absence, and has started by the server's clock, the same publication adds a duty for that part. It
has no posts, and is named for the publication's number, or the next that no live duty has. Here Ann
enters a duty in the past, which pc2 left an hour early:

    ann> DUTY day 2020-12-14T08:00 2020-12-14T20:00
         OK
    ann> ASSIGN day pc2
         OK
    ann> PUBLISH
         * PUBLISHED 8 ann 2027-01-06T10:15+00:00
         OK 8
    ann> ABSENT pc2 2020-12-14T19:00 2020-12-14T20:00
         * PUBLISHED 9 ann 2027-01-06T10:15+00:00
         UNASSIGN day pc2
         DUTY worked.9 2020-12-14T08:00 2020-12-14T19:00
         ASSIGN worked.9 pc2
         OK 9

From then on it's an ordinary duty. **`PRESENT` doesn't remove it,** so a planner has to `CANCEL`
one that's wrong. **A duty that hasn't started is lost whole,** however little of it the absence
overlaps.

### Notices

A notice begins with `*`, and never comes in the middle of a reply. Those that a request causes come
before its reply, and your draft's problems all come before the reply to `LOGIN`.

    * PUBLISHED number planner time
    * BROKEN id | your changes | what's wrong | "your own", or "by planner in number, ..."
    * CLEARED id
    * BYE reason

A `BROKEN` replaces any earlier one with the same id. The id begins with the kind of problem:

| Kind | Problem |
|-|-|
| `clash` | An officer would be double-booked, or short of rest. |
| `length`, `hours` | An officer would work too long in one shift, or in seven days. |
| `absent` | An officer would be on duty while absent. |
| `posts` | A duty would have posts that nobody fills. If you change only its crew, it has to lack more officers than it does live, or lose one whom a post names. The problem gives all of its vacancies. |
| `gone` | An officer is assigned to a duty that's no longer there. |
| `edited` | A colleague has changed a duty since you drafted your own version (`edited/duty`), or put a new officer on it since you drafted its `CANCEL` (`edited/duty/officer`). To overrule them, `DROP` your change and make it again. |

## The proofs and tests in full

### Proved
1. **The live roster keeps the rules,** after every change that the server can make, and that
   includes new rules, skills and absences. Nobody is double-booked, short of rest or on duty while
   absent, no shift is too long, and no seven days that end with a shift are over their hours.
   **Only `ABSENT` leaves a duty lacking more officers than before,** and a new or edited duty is
   filled, with a qualified officer for each post and nobody counted twice. Nor does anything
   else take an officer off a duty that still asks for them by name.
2. **A draft is published whole or not at all.** If it's refused, nothing changes. Otherwise the
   roster has each of its changes and no others, and the publication lists them. One case is checked
   on every call instead: a publication with an assignment to a missing duty would be abandoned.
3. **A publication doesn't undo a colleague's edit of a duty's times or posts.** It replaces or
   cancels a duty only if that's still the version that was saved with the change. That this is the
   version that was live when you drafted it is only tested.
4. **A draft is private.** No query, refusal of a query or notice depends on another planner's draft
   or its problems. Editing a draft changes nothing else, and a colleague's publication takes from
   it only the changes that the roster now has.
5. **Every draft is rechecked** at each publication and edit, so its saved problems are those that a
   check would find now. If a check finds none, publishing the draft would keep the rules.
6. **A problem names the publications that brought it or made it worse.**
   - Most problems, and each week that's over its hours, name just those, with each colleague's
     latest. Nobody is forgotten, and your own edit adds nobody.
   - `hours` names a publication that brings it, and everyone who is blamed for one of the shift's
     weeks. Anyone else whom it names brought the problem, or was blamed by an earlier release.
   - `posts` names a publication that brings it, or makes it worse and leaves a kind of post
     shorter. One that brings it isn't blamed for a kind that the live duty lacks just as many of.
     A colleague who is blamed for a kind of post stays named while it's vacant, and after that only
     if the vacancy may have moved. Blame from an earlier release stays until the problem is gone.
7. **A bystander isn't named.** If a publication leaves a problem as it was, and for `hours` each of
   its weeks, the problem names nobody who wasn't already blamed for it or for one of those weeks.
8. **A `CANCEL` stands down only the crew that it was drafted with.** It's saved with the live crew,
   and isn't published while anyone else is on the duty. One from an earlier release has no such
   check.
9. **An empty draft has room for any one change,** so no duty is too large to move or cancel.
10. **A supervisor's `ABSENT` is refused only for an unknown officer.** It makes them absent for all
    of its time, and takes them off just the duties that it overlaps. **It takes away no time that
    was worked:** for each minute before it that has begun by the server's clock, everyone is on
    duty just if they were. The only shift that it adds is its officer's, on a new duty with no
    posts that ends as it starts. That duty's name, keeping the minutes of it that are still to
    come, and that their other absences are kept and joined, are only tested.
11. **`FREE` finds just the officers who could take the duty:** those who aren't on it, and whose
    shift would keep to the rest, length and hours, and overlap no absence. That the store's index
    gives each shift once is checked on every call. That it goes by your draft, and who `fills`, are
    only tested.
12. **`PRESENT` puts its officer only on duties that an absence took them off,** and takes nobody
    off any. Such a duty waits until it's canceled or they're back on it. Of those that overlap its
    time, it leaves one out only if they're still absent for it, or it would break their rest, shift
    length or hours, given the duties that they end up with. It's never refused for that. Its saved
    publication has just the duties that it gave back, and its reply is written from the same list,
    and one of just the duties in its time that still wait. That it ends the absence, for just its
    own time, tries the earliest duty first, and gives the right kind for each `SKIPPED`, is only
    tested.

### Where the proofs stop
- They're about calls that return, and not those that panic or run out of time.
- They trust the store: that its tables work, and that it saves a change whole or discards it.
- They start from an empty server, and take saved data to be what the server left there. The store
  won't open a damaged log, but the force's rules aren't checked again at startup.
- They mostly say what's never accepted. A server that refused every draft would meet them too. Where
  they say that something isn't refused, a check on the save (below) or a failing disk could still
  stop it.
- They begin after a request has been parsed and its planner signed in, and say nothing of timing.
  That each request is passed on with the right planner and arguments is only tested.
- They end before anything is written out. That a reply or a notice is sent, and has all of its
  lines, in the right order and words, is only tested. So is which saved problems are shown, and
  which changes each lists.
- They don't say that a planner's edit is put in their draft, or who may set rules, skills and
  absences.
- The proofs of blame take a check's word for what's wrong, and by how much. These are only tested:
  - finding the weeks that are over, the vacancies in the draft and live, and how much of a shift is
    absent;
  - that a recheck is told the right publication, and that blame follows a vacancy that moves;
  - who is named for a newly listed clash, while one of the draft's shifts has, or just had, more
    than ten.

### Checked on every save
Nothing is saved unless it passes these, at run time. They look at all that the change can bear on,
with their own copy of each rule. They share the code that looks up shifts, crews and absences,
and that matches a crew to posts.
- Each booking has a known officer and its duty's times, and keeps to the rest, length and hours.
- Nobody is on duty while absent.
- A new or edited duty is filled. Any other lacks no more officers than its old crew would, without
  those who are absent.
- The roster changes only along with a new publication, and no publication is edited or removed.

### Only tested
Random planners play against a slow model, which keeps its own roster and drafts, to the minute and
over more than a year. After each step it checks the whole roster, and compares:
- whether the command was accepted, so a draft that keeps the rules can be published, and its reply;
- every draft, and so which changes are kept and which versions they're based on;
- every problem, with its size, the changes that it names and the publications that it blames;
- each planner's notices;
- the absences, the parts worked, the duties that wait for an officer, and what `GAPS` and `FREE`
  list;
- which posts are left empty.

Two servers play the same games over the protocol, one with a private draft and one without, and
everyone else must be sent the same lines. That covers the replies to writes too.

Other tests cover the rest: that no other seven days can be busier, that as many posts are filled as
can be and in the right order, blame past ten clashes, opening an earlier release's data and
rechecking its drafts, local times and the allowed years, signing in, what only a supervisor may do,
planners who act at once, and that what's confirmed survives a crash or a failing disk.

## Who is named
A publication is named for a problem that it brings or makes worse. Each colleague is named once,
with their latest such publication, oldest first. A problem that names nobody is "your own". Blame
lasts until the problem is gone, except as follows.

- **`hours`.** Each seven days is blamed on its own, and is known by the duty whose shift ends it. A
  publication is blamed if it puts them over, or further over, until they're no longer over. A
  shift's problem gives its worst week, and names everyone who is blamed for any of its weeks.
- **`posts`.** Each kind of post is blamed on its own. A publication that makes the problem worse is
  blamed for the kinds that it leaves shorter, until the duty no longer lacks that kind. If a
  vacancy only moves, as when an officer with two skills changes posts, its blame moves too. The
  limit is that vacancies of one kind aren't told apart: if Bob takes your driver, you ask for a
  second, and he puts the first back, he's still named. And he's let off if his vacancy moves to
  another kind in a step that also makes the problem worse.
- **`clash`.** A shift lists ten clashes at most, and the rest share their blame. So past ten, a
  colleague may be named for another's clash, and swapping one clash for another of the same size
  names nobody.

## Size
With 5,000 officers and a year of shifts (a million), the server used under 400 MB and restarted in
under 2 s. Rechecking a draft of 5,000 officers for one duty takes about 0.05 s, and other writes
wait meanwhile. So under 100 such drafts a publication took 6 s. Each week that's over is saved, so
one that broke all their changes, and several weeks for each officer, took 40 s and 4.5 GB, and the
next restart 13 s. If the server runs out of memory during a publication, nothing is lost, but that
planner's connection is reset with no `ERR`, and only the log says why.

Other drafts cost more. One with 60,000 problems took 0.25 s, and 20 to 50 MB for each of its
planner's connections. One that moved 1,000 duties, which colleagues then gave 100 officers each,
took 1.4 s, and one that put an officer on 5,000 duties in one week took 0.7 s. Every edit rechecks
its whole draft, so entering 4,000 duties in one took 30 s. A duty that's short takes about three
times as long to match as one that's filled: 0.4 s for 5,000 officers of 64 skills each. A draft
with a `posts` problem is also rechecked at each restart.

With that year of shifts, `FREE` took 0.1 s, and `GAPS` for the whole year 0.5 s. `FREE` took 0.2 s
with another 5,000 officers of 64 skills each, and 0.5 s when each officer had 60 shifts in ten days.

`PRESENT` gave back a year of shifts in 0.01 s, and 20,000 daily ones in 0.5 s. It checks each
against all of the officer's others within eight days, so it's slow if the rules allow thousands of
tiny shifts in that time: 1,000 took 2.4 s, and 2,500 took 27 s, while other writes waited.

## The code

The modules are in src/:
- **working_time** and **staffing** are the force's rules, and **problems** applies them to a draft.
  **cover** finds who is free for a duty.
- **blame** works out whom each problem names, **findings** saves that, and **warnings** is what a
  planner is shown of it.
- **state** publishes and rechecks, and its part **absence** has `ABSENT` and `PRESENT`. **roster**,
  **drafts** and **stand_downs** are its other tables.
- **old_data** has all that an earlier release's data needs.
- **lawful** states the rules for a whole roster, for the proofs. **audit** checks every save.
- **talk** handles a connection, with **access**, **protocol**, **commands**, **queries**, **news**
  and **wording**. **calendar** reads and writes times.

A module's own tests are beside it. src/scenes/ runs the whole server, with a file for each subject,
and src/model/ has the slow model and its random games. The scripts in test/ run the built server
under load, on old data, and through this page's examples. To check everything, run
`stet prove --thorough` and `stet test --thorough --scripts`.

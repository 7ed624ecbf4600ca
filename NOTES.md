# Notes

## Rules that must always hold
1. No officer is ever booked for two duties at once.
2. No officer is left short of rest or over their hours, across midnight or a change of the clocks.
3. Only an absence ever leaves a published duty lacking more officers than before, and a new duty is
   always filled. An officer with two skills fills only one post.
4. A draft is published whole or not at all, and what the server has confirmed is never lost.
5. Nobody else sees or edits my draft, and it changes nothing until I publish it.
6. When a colleague's publication breaks one of my changes, I'm told at once which change, and who
   did it.
7. My draft never silently undoes a colleague's later edit of a duty's times or posts.
8. Whoever puts one of my shift's weeks over, or further over, is named for just as long as that
   week is over.
9. A publication that leaves my problem as it was (for `hours`, in each of its weeks) is never named
   for it.
10. My `CANCEL` never stands down an officer who wasn't on the duty when I drafted it.
11. No officer is ever on a published duty while they're absent.
12. `FREE` lists everyone whom I could assign without a problem for their shift, and nobody else.
13. `PRESENT` puts an officer only on duties that an absence took them off, and takes nobody off any.
14. The reply to `PRESENT`, and its publication, list exactly the duties that it put them back on.
    The reply also lists each duty in its time that still waits for them.
15. An absence never takes away time that its officer had worked before it began.
16. No draft takes an officer off a duty that still asks for them by name.
17. Which posts are empty never turns on the officers' names, and `any` is never filled at the cost
    of another post.

## Other rules
- This server holds the live roster itself, and an existing one is loaded by publishing it.
- Until a supervisor sets the force's rules, they are 11 hours of rest, 12 hours in a shift, and 60
  hours in any seven days.
- Each duty is a whole shift, so court until noon and a patrol from noon need the full rest between
  them.
- A draft that changes a duty's times or posts must fill it. To run it short, a planner lowers its
  posts in the same draft. One that changes only its crew may leave it lacking as many officers as
  it does live, even for other posts, so long as it takes off nobody whom a post names.
- A supervisor can't tighten a rule that a live shift would break, or change a skill so that a duty
  would lack more officers, until planners have moved those shifts.
- An absence may be of any length, and is never refused for what it breaks, or for being known
  already. It isn't work, so it needs no rest and adds no hours.
- An absence takes its officer off the whole of each live duty that it overlaps. An officer's
  absences that overlap or touch are one.
- A duty has started from the first instant of its start. Its part worked then runs up to the
  absence, even if that's still to come.
- A part worked is a new duty, so a drafted shift's clash with it, or the week that it ends, is new
  too, and names the supervisor who published the absence.
- `PRESENT` puts its officer back on each live duty that an `ABSENT` took them off, if the duty's
  times now overlap its own, and they're no longer absent for any of it. Whoever covered stays on.
- It tries those duties by start and then name, so of two that no longer fit together, the earlier
  is given back. One that's left out, for the force's rules or for more absence, waits for a later
  `PRESENT` that overlaps it. Like any other, that one has to have some time that's absent.
- `SKIPPED` gives what was in the way when that duty was tried, and so not a clash with a later one
  that the same `PRESENT` gave back.
- An officer goes back even if they no longer have the skill for a post, and is then spare.
- A duty stops waiting for an officer once they've been back on it, by `PRESENT` or a published
  `ASSIGN`, or once its `CANCEL` is published. None waits for an `ABSENT` from an earlier release.
- An officer whom a draft has on duty while absent still counts for that duty's posts.
- `FREE` gives each skill that lasts to the end of the duty, whether or not a post asks for it, and
  without its `until`.
- An officer whom my draft takes off a duty isn't `FREE` for it if the draft has given them a shift
  that clashes with it, or overfills its week.
- A shift is governed by the rules in force at its start: its length, the rest before it, and the
  hours in the 168 that end with it.
- Rules last until the next ones by date, whichever were set first. They can be replaced, but not
  removed.
- A skill with an `until` counts for duties that end by then. That's how to end a skill that past
  duties relied on.
- An officer is never removed, and the past can be edited like any other day.
- A duty lasts at most 24 hours, and may have more officers than posts.
- A draft may hold changes that don't work. One that names an unknown duty or officer is refused.
- `CANCEL` also takes back the draft's changes to that duty's crew. A `DUTY` after it replaces it,
  and so keeps the live crew.
- A `CANCEL` has a problem for each officer on the live crew who wasn't on it when that `CANCEL` was
  drafted, until they come off. One of the original crew may come off and go back. A `CANCEL` that
  was saved without its crew, by an earlier release, has none of these.
- The order of a duty's posts counts as part of it, so reordering them is an edit.
- A change leaves a draft once the live roster has it, as when a colleague publishes the same one. So
  an absence takes my `UNASSIGN` out of my draft, and a `PRESENT` may then put that officer back.
- If a colleague moves a duty, an assignment to it moves too, and is flagged only if it breaks a rule.
- A `posts` problem lists the draft's `DUTY`, each `UNASSIGN` whose officer would help to fill a
  post, and each `ASSIGN` whose officer fills none.
- A `posts` problem on a duty that's short live is measured by all of its vacancies, and not just
  those that I add. So an absence that opens another is named. A colleague who fills a live vacancy
  that my draft had filled too isn't named for a problem that I already had.
- A shift names everyone who is blamed for any of its weeks, even if I add it to a week that they've
  already overfilled. It's the one case where a change that never worked isn't "your own".
- A publication that brings a `posts` problem to a draft that changes only the crew isn't blamed for
  a kind of post that the live duty lacks just as many of.
- A publication that breaks a shift by moving it into a week that's already over, and puts none of
  its weeks further over, is named until that shift's `hours` problem is gone.
- Blame that was saved before weeks and kinds of post were blamed on their own stays until its
  problem is gone.
- A draft that an earlier release saved has today's problems from startup. One that's only new for
  that reason is "your own".
- A problem is worse when it would take more minutes to put right, or, for `edited`, at each further
  edit. `absent` is worse when more of the shift is absent. `posts` is worse when the duty would
  lack more officers, or when those that it lacked would no longer fill it.
- A shift lists at most ten clashes at a time. The rest are blamed as one, so a clash that enters
  the list names everyone who made the unlisted ones worse, or was blamed for one that left the list
  while the shift had more than ten.
- A draft may hold 5,000 changes, where a `DUTY` or a `CANCEL` also counts the duty's live crew. An
  empty draft has room for any one change, however large that crew is.
- A duty has up to 64 kinds of post, an officer 64 skills, and a line 64 KB.
- A day or a time is allowed just if its date in the force's zone is in 2000 to 2999, whatever
  offset it's written with. So the last time is 2999-12-31T23:59. Others that were published stay as
  they are.
- A saved draft with a `DUTY` outside those years is refused as `broken`, and the refusal names it.
  `CHECK` has no problem for it.
- A client has 30 s to sign in, and to finish a line that it has begun, or it's disconnected.
- A draft belongs to its planner, and outlasts connections and restarts. Tokens are read at startup.
- Planners are trusted, and have no quota. Only a draft's size is limited, and it may grow past that
  as colleagues staff its duties. Publications are kept for good.

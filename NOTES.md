# Notes

## Rules that must always hold
1. The live roster never has an officer on two duties at once, short of rest, over their hours or on
   duty while absent, even across midnight or a change of the clocks.
2. Only an absence ever leaves a published duty lacking more officers than before, or takes an
   officer off a duty that still asks for them by name. A new duty is always filled.
3. An officer with two skills fills only one post. Which posts are empty never turns on the
   officers' names, and `any` is never filled at the cost of another post.
4. A draft is published whole or not at all, and what the server has confirmed is never lost.
5. Nobody else sees or edits my draft, and it changes nothing until I publish it.
6. My draft never silently undoes a colleague's later edit of a duty's times or posts, and my
   `CANCEL` never stands down an officer who wasn't on the duty when I drafted it.
7. When a colleague's publication breaks one of my changes, I'm told at once which change, and who
   did it. Whoever puts one of my shift's weeks over, or further over, is named for just as long as
   that week is over. A publication that leaves my problem as it was (for `hours`, in each of its
   weeks) is never named for it.
8. `FREE` lists everyone whom I could assign without a problem for their shift, and nobody else.
9. An absence never takes away time that its officer had worked before it began.
10. `PRESENT` puts an officer only on duties that an absence took them off, and takes nobody off any.
    Its reply and its publication list exactly those that it gave back, and the reply also lists
    each duty in its time that still waits.

## Other rules
These are the ones that neither SPEC.md nor README.md gives.

### Duties, officers and the force's rules
- This server holds the live roster itself, and an existing one is loaded by publishing it.
- Each duty is a whole shift, so court until noon and a patrol from noon need the full rest between
  them. It lasts at most 24 hours, and may have more officers than posts.
- A shift is governed by the rules in force at its start: its length, the rest before it, and the
  hours in the 168 that end with it.
- A supervisor can't tighten a rule that a live shift would break, or change a skill so that a duty
  would lack more officers, until planners have moved those shifts.
- A skill with an `until` counts for duties that end by then. That's how to end a skill that past
  duties relied on. `FREE` gives each skill that counts, whether or not a post asks for it, and
  without its `until`.
- An officer is never removed, and the past can be edited like any other day.

### Drafts
- A draft may hold changes that don't work. One that names an unknown duty or officer is refused.
- `CANCEL` also takes back the draft's changes to that duty's crew. A `DUTY` after it replaces it,
  and so keeps the live crew.
- A `CANCEL`'s problem with a new officer lasts until they come off. One of the crew that it was
  drafted with may come off and go back.
- The order of a duty's posts counts as part of it, so reordering them is an edit.
- A change leaves a draft once the live roster has it, as when a colleague publishes the same one. So
  an absence takes my `UNASSIGN` out of my draft, and a `PRESENT` may then put that officer back.
- If a colleague moves a duty, an assignment to it moves too, and is flagged only if it breaks a
  rule.
- An officer whom a draft has on duty while absent still counts for that duty's posts.
- A `posts` problem lists the draft's `DUTY`, each `UNASSIGN` whose officer would help to fill a
  post, and each `ASSIGN` whose officer fills none.

### Absence
- An absence may be of any length, and isn't work, so it needs no rest and adds no hours. An
  officer's absences that overlap or touch are one.
- A duty has started from the first instant of its start. Its part worked then runs up to the
  absence, even if that's still to come.
- `PRESENT` tries duties by start and then name, so of two that no longer fit together, the earlier
  is given back. `SKIPPED` gives what was in the way when its duty was tried, and so not a clash with
  a later one that the same `PRESENT` gave back.
- A duty that's left out waits for a later `PRESENT` that overlaps it, and has some time that's
  absent.
- An officer goes back even if they no longer have the skill for a post, and is then spare.

### Who is named
- A problem is worse when it would take more minutes to put right, or, for `edited`, at each further
  edit. `absent` is worse when more of the shift is absent. `posts` is worse when the duty would
  lack more officers, or when those that it lacked would no longer fill it.
- A `posts` problem on a duty that's short live is measured by all of its vacancies, and not just
  those that I add. So an absence that opens another is named. A colleague who fills a live vacancy
  that my draft had filled too isn't named for a problem that I already had.
- A shift that I add to a week that colleagues have already overfilled names them. It's the one case
  where a change that never worked isn't "your own".
- A publication that breaks a shift by moving it into a week that's already over, and puts none of
  its weeks further over, is named until that shift's `hours` problem is gone.
- A part worked is a new duty, so a drafted shift's clash with it, or the week that it ends, is new
  too, and names the supervisor who published the absence.
- A clash that enters a shift's list of ten names everyone who made the unlisted ones worse, or was
  blamed for one that left the list while the shift had more than ten.

### Old data
- A draft that an earlier release saved has today's problems from startup. One that's only new for
  that reason is "your own".
- A saved draft with a `DUTY` outside the allowed years is refused as `broken`, and the refusal names
  it. `CHECK` has no problem for it.

### Limits
- A draft may hold 5,000 changes, where a `DUTY` or a `CANCEL` also counts the duty's live crew. It
  may grow past that as colleagues staff its duties. Planners are trusted, and have no other quota.
- A duty has up to 64 kinds of post, an officer 64 skills, and a line 64 KB.
- The allowed years go by the force's zone, whatever offset a time is written with. So the last time
  is 2999-12-31T23:59.
- A client has 30 s to sign in, and to finish a line that it has begun, or it's disconnected.
- A draft outlasts connections and restarts, and publications are kept for good. Tokens are read at
  startup.

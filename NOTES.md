# Notes

## Open questions
SPEC.md is a short brief. These are the places where the owner may want another answer.

1. **What is mirrored?** No other roster system is named, so this server holds the live roster
   itself, and an existing one is loaded by publishing it.
2. **What are the force's rules?** A supervisor sets them, from a date on. Until then they are 11
   hours of rest, 12 hours in a shift, and 60 hours in any seven days.
3. **May one shift hold two duties?** No. Each duty is a whole shift, so court until noon and a
   patrol from noon need the full rest between them. That's the safer reading.
4. **May a duty be published short of officers?** No. To run it short, a planner lowers its posts in
   the same draft, which leaves a record. For the same reason, a supervisor can't tighten a rule or
   end a skill until planners have moved the shifts that would break.

## Rules that must always hold
1. No officer is ever booked for two duties at once.
2. No officer is left short of rest or over their hours, across midnight or a change of the clocks.
3. Every published duty has its posts filled, and an officer with two skills fills only one of them.
4. A draft is published whole or not at all, and what the server has confirmed is never lost.
5. Nobody else sees or alters my draft, and it changes nothing until I publish it.
6. When a colleague's publication breaks one of my changes, I'm told at once which change, and who
   did it.
7. Publishing never silently undoes a colleague's edit of the same duty.

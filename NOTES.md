# Notes

## Open questions about the spec

None.

## Rules that must always hold

1. My rest is the time that really passes from my sign-off to my next sign-on, across midnight and clock changes.
2. No two of my duties overlap, so my rest is never negative.
3. If an amendment shrinks my rest below the minimum, the planner sees it, and an email to me is queued with the old and new times. Superseding the amendment doesn't lose that warning while the rest is still short.
4. I'm never emailed about an amendment that was superseded before the email's last check. After that check, the email can't be recalled.
5. I get at most one email for each amendment.
6. Only a signed-in planner can see or change crew, diagrams and amendments.
7. If a current amendment shifts one of my duties, my diagram has that amendment's times.
8. An email gives my rests and times as they are at its last check.
9. If a duty is added beside my shifted one, and the shift leaves me short, the planner sees it.

## Other rules

- Several amendments can be current at once. Each is current until another names it in `supersedes`.
- A superseding amendment replaces the whole of the earlier one, so duties that it doesn't list go back to their planned times. An amendment can be superseded only once.
- Only one current amendment may shift a duty. Another gets 409 unless it supersedes that one.
- An amendment that would make two duties overlap is refused as a whole, with 409. That includes an overlap caused by a duty going back to its plan.
- The minimum rest and the operator's clocks are settings, which default to 12 hours and Europe/London.
- A rest of exactly the minimum is enough. An amendment is judged by the minimum in force when it's loaded.
- A diagram may be planned with a short rest. That shows in the diagram, and an amendment reports such a rest only if it shrinks it. If two duties change places, the rest between them counts as new.
- A load shows only the rests that it shrinks, and the warnings that it repeats. So a reply with no notices doesn't mean that everyone it touched has the minimum.
- A rest between an added duty and a shifted one counts if it's below that amendment's minimum, and either it's shorter than the shifted duty's planned times would leave, or at those times the two would overlap or change places. No other rest beside an added duty is reported.
- A superseding amendment repeats the earlier one's warnings for rests that are still short, even if their emails have gone, and even if the rest has grown or is in the past. That goes on down a chain until the rest is no longer short. If another duty has come between the two, the rest after the first and the rest before the second both count.
- In a notice, the "old" times of a duty that the amendment shifts are its planned ones, since the crew member may never have heard of the superseded amendment. For a duty that goes back to its plan, they're the times that it had just before. One that doesn't move keeps the old times that the superseded amendment's warning gave it. So after a chain, they can be those of a superseded amendment whose email never went.
- An email is worked out afresh at each try, including after a planner's retry. For each rest in its notice, it covers the rest that now follows the first duty, and the rest that now precedes the second. It lists those still below its amendment's minimum, each once, in time order. The notice itself keeps its rests as first found.
- An email's new times are the duties' present ones. Its old times are those that the notice gave the duty, or else its planned ones. It says when these were read.
- If any try finds no such rest still short, even while the relay is down, the notice is `not_needed` for good. `superseded` comes first where both apply.
- If an email's rests or times change while the relay is taking it, that copy isn't completed, and it's tried again, even if its three days are up.
- A lost email is better than a second copy. One that may have gone is never sent again, and shows as `unconfirmed`.
- No all-clear is sent when a rest is restored.
- Rests in the past are treated like any other.
- A clock time that's skipped, or that happens twice, is refused unless it has an offset. Times are whole minutes on the operator's clocks, up to the year 9998. In London that rules out any before December 1847.
- A duty's id is unique across all crew and dates. A duty stays with its crew member, so to reassign it, remove it and add it again. Adding it gets 409 while a current amendment lists it, so first supersede that amendment with one that leaves it out, which repeats its other warnings.
- All planners see and change everything. A disabled planner's amendments stay in force.

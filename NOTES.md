# Notes

## Rules that must always hold

1. My rest is the time that really passes from my sign-off to my next sign-on, across midnight and clock changes.
2. No two of my duties overlap, so my rest is never negative.
3. Every duty is in exactly one diagram, or in none while it's canceled.
4. If a current amendment lists a duty, it's worked when and by whom that amendment says. Handing it over never moves it, unless the planner gives its times.
5. If an amendment leaves me short, the planner sees it, whether it shrinks my rest, hands or returns a duty to me, or has shifted one that a duty is then added beside. An email to me that covers that rest is queued, with the old and new times, unless that would break rule 6. Superseding the amendment doesn't lose the warning while the rest is still short.
6. I get at most one email for each amendment. One that may have reached me counts, since a lost email is better than a second copy.
7. I'm never emailed about an amendment that was superseded before the email's last check.
8. An email gives my rests and times as they are at its last check, and calls my duty unchanged only if it's as planned for me.
9. Cover lists exactly those who could take the duty, as the diagrams stand.
10. While someone is removed, they're never offered as cover, and no email to them passes its last check. Removing them loses no amendment and no notice.
11. Only a signed-in planner can see or change crew, diagrams and amendments.

## Other rules

### Amendments

- Several amendments can be current at once, and each can be superseded only once.
- When an amendment is superseded, its duties that the new one doesn't list go back to their planned crew member and times. One that it lists with no `crew` goes back to its planned crew member too.
- Only one current amendment may shift a duty. Another gets 409 unless it supersedes that one. Handing a duty over and canceling it both count as shifting it. Naming its planned crew member makes an ordinary shift, and hands nothing over.
- An amendment that would make two duties overlap is refused as a whole, with 409. That includes an overlap caused by a duty going back to its plan, since other duties may be added where one has left. Only the outcome is judged, so two people can swap duties.
- `times_needed` comes after `already_amended` for any of the amendment's entries, and before an overlap or a full diagram. It applies even if `crew` names the duty's planned or present crew member. A canceled duty is at its planned times, so it needs none.
- In an entry of `shifts`, a null is the same as a field that's left out. `"canceled": false` gets 400.

### Which rests are reported

- A rest of exactly the minimum is enough. An amendment is judged by the minimum in force when it's loaded. Rests in the past are treated like any other.
- A diagram may be planned with a short rest, which shows in the diagram. A load reports only the short rests that it shrinks, those beside new duties, and the warnings that it repeats. So a reply with no notices doesn't mean that everyone it touched has the minimum. If two duties change places, the rest between them counts as shrunk.
- For an amendment, a duty is *new* to someone if that amendment hands it to them, or if it wasn't in their diagram just before. That includes one that comes back.
- A superseding amendment repeats the earlier one's warnings for rests that are still short, even if their emails have gone, and even if the rest has grown or is in the past. That goes on down a chain until the rest is no longer short. If another duty has come between the two, the rest after the first and the rest before the second both count.
- A rest between an added duty and a shifted one counts if it's below that amendment's minimum, and either it's shorter than the shifted duty's planned times would leave, or at those times the two would overlap or change places. If the shifted one is handed over, any rest below that minimum counts. No other rest beside an added duty is reported.
- A notice keeps each rest as it was found, and already shows a rest if it has the same two duties at the same new times. One that's `sending` gains no rest, even if the relay then defers or refuses that copy.

### Old times

A duty's old times are the first of these that applies. One that's shown as new has none, and its email says "New to your diagram".

| Where | Old times |
|-|-|
| A load's notice | None, if it's new, or if the superseded amendment's warning showed it as new and it hasn't just moved |
| | Its planned times, if this amendment shifts it away from them, since the crew member may never have heard of the superseded one |
| | The times that it had just before, if it has moved, as when it goes back to its plan |
| | Those that the superseded amendment's warning gave it, even if that email never went |
| | Its present times |
| A rest beside an added duty | Those that the notice has already given it |
| | Its planned times, or none if it's handed over |
| An email | Those that the notice gave it, unless they're its present times |
| | Its planned times, or none if it's handed over |

### Emails

- An email is worked out afresh at each try, including after a planner's retry, and says when its times were read. For each rest in its notice, it covers the rest that now follows the first duty, and the rest that now precedes the second. It goes by its reader's own diagram, so a duty that has left them covers no rest. It lists those still below its amendment's minimum, each once, in time order.
- If any try finds no such rest still short, even while the relay is down, the notice is `not_needed`. Only a rest that counts beside an added duty revives it. `superseded` comes first where both apply.
- If an email's rests or times change while the relay is taking it, that copy isn't completed, and it's tried again, even if its three days are up. Gaining a rest doesn't restart a waiting email's three days.
- Only a short rest leads to an email. None is sent for just gaining or losing a duty, and there's no all-clear when a rest is restored.

### Duties and cover

- A clock time that's skipped, or that happens twice, is refused unless it has an offset. Times are whole minutes on the operator's clocks, up to the year 9998. In London that rules out any before December 1847.
- A duty's id is unique across all crew and dates. Removing a duty removes it wherever it is. To change whom it's planned for, remove it and add it again. Adding it gets 409 while a current amendment lists it, so first supersede that amendment with one that leaves it out, which repeats its other warnings.
- A duty counts toward the 2,000 of its planned crew member, even while it's away, and of whoever it's handed to. So its planned crew member always has room for it.
- Duties in `away` are in the order of their planned sign-on, and then of their ids.
- Cover goes by the minimum that's now in force. It doesn't allow for what else would change if the duty's amendment were superseded, as it has to be before the duty can be handed over.

### Crew and planners

- Removing a crew member removes the duties that are planned for them, including shifted and canceled ones, and changes nobody else's diagram. A hand-over holds up the removal however old it is. Their id and name stay in amendments and notices, which show the new name if they come back under one.
- A removal ends their queued emails as `not_needed` at once, and so does retrying a `failed` one while they're removed. Coming back doesn't revive those. A `failed` one that's retried after they're back is worked out afresh, like any other. So is one that had passed its last check and is then deferred, if they're back by its next try.
- Which admin was added first goes by what the clock said as each was added.
- All planners see and change everything. A disabled planner's amendments stay in force.

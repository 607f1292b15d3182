# Notes

## Rules that must always hold

1. My rest is the time that really passes from my sign-off to my next sign-on, across midnight and clock changes.
2. No two of my duties overlap, so my rest is never negative.
3. If an amendment shrinks my rest below the minimum, the planner sees it, and an email to me is queued with the old and new times. Superseding the amendment doesn't lose that warning while the rest is still short.
4. I'm never emailed about an amendment that was superseded before the email's last check. After that check, the email can't be recalled.
5. I get at most one email for each amendment.
6. Only a signed-in planner can see or change crew, diagrams and amendments.
7. If a current amendment lists a duty, it's worked when and by whom that amendment says.
8. An email gives my rests and times as they are at its last check.
9. If a duty is added beside my shifted one, and the shift leaves me short, the planner sees it.
10. Every duty is in exactly one diagram, or in none while it's canceled.
11. If a duty that's handed or returned to me leaves me short, the planner sees it and my email is queued.
12. Cover lists exactly those who could take the duty, as the diagrams stand.
13. Someone who has been removed is never offered as cover, and no email passes its last check for them while they're removed.
14. Removing someone loses no amendment and no notice.
15. Handing a duty over never moves it, unless the planner gives its times.
16. If an added duty's rest counts, and no email for that amendment can have reached me, one that covers it is queued. I still get at most one.
17. An email calls my duty unchanged only if it's as planned for me.

## Other rules

- Several amendments can be current at once. Each is current until another names it in `supersedes`.
- A superseding amendment replaces the whole of the earlier one, so duties that it doesn't list go back to their planned crew member and times. One that it lists with no `crew` goes back to its planned crew member too. An amendment can be superseded only once.
- Only one current amendment may shift a duty. Another gets 409 unless it supersedes that one. Handing a duty over and canceling it both count as shifting it. Naming its planned crew member makes an ordinary shift, and hands nothing over.
- `times_needed` comes after `already_amended` for any of the amendment's entries, and before an overlap or a full diagram. It applies even if `crew` names the duty's planned or present crew member. A canceled duty is at its planned times, so it needs none.
- In an entry of `shifts`, a null is the same as a field that's left out. `"canceled": false` gets 400.
- An amendment that would make two duties overlap is refused as a whole, with 409. That includes an overlap caused by a duty going back to its plan, since other duties may be added where one has left. Only the outcome is judged, so two people can swap duties.
- A duty counts toward the 2,000 of its planned crew member, even while it's away, and of whoever it's handed to. So its planned crew member always has room for it.
- The minimum rest and the operator's clocks are settings, which default to 12 hours and Europe/London.
- A rest of exactly the minimum is enough. An amendment is judged by the minimum in force when it's loaded.
- A diagram may be planned with a short rest. That shows in the diagram, and an amendment reports such a rest only if it shrinks it, or it's beside a new duty. If two duties change places, the rest between them counts as shrunk.
- For an amendment, a duty is *new* to someone if that amendment hands it to them, or if it wasn't in their diagram just before. That includes one that comes back. The load reports every rest below the minimum beside a new duty. Gaining or losing a duty with no short rest sends no email.
- A load shows only the rests that it shrinks, those beside new duties, and the warnings that it repeats. So a reply with no notices doesn't mean that everyone it touched has the minimum.
- A rest between an added duty and a shifted one counts if it's below that amendment's minimum, and either it's shorter than the shifted duty's planned times would leave, or at those times the two would overlap or change places. If the shifted one is handed over, any rest below that minimum counts, and that duty is shown as new. No other rest beside an added duty is reported. Rule 5 comes before rule 11 here, so someone who may have had that amendment's email gets no second one. A notice that's `sending` gains no rest, even if the relay then defers or refuses that copy.
- A notice already shows a rest if it has the same two duties at the same new times. A duty in a gained rest keeps any old times that the notice has given it, there and in emails and repeated warnings. Gaining a rest doesn't restart a waiting email's three days.
- A superseding amendment repeats the earlier one's warnings for rests that are still short, even if their emails have gone, and even if the rest has grown or is in the past. That goes on down a chain until the rest is no longer short. If another duty has come between the two, the rest after the first and the rest before the second both count.
- In a notice, the "old" times of a duty that the amendment shifts are its planned ones, since the crew member may never have heard of the superseded amendment. For a duty that goes back to its plan, they're the times that it had just before. One that doesn't move keeps the old times that the superseded amendment's warning gave it. So after a chain, they can be those of a superseded amendment whose email never went.
- A new duty has no old times, and its email says "New to your diagram". A repeated warning keeps that, unless its own amendment changes the times that the duty had just before.
- An email is worked out afresh at each try, including after a planner's retry. For each rest in its notice, it covers the rest that now follows the first duty, and the rest that now precedes the second. It goes by its reader's own diagram, so a duty that has left them covers no rest. It lists those still below its amendment's minimum, each once, in time order. The notice itself keeps each rest as it was found.
- An email's new times are the duties' present ones. Its old times are those that the notice gave the duty. If the notice doesn't name it, or those are its present times, it has its planned ones, or is shown as new if it isn't planned for the reader. The email says when these were read.
- If any try finds no such rest still short, even while the relay is down, the notice is `not_needed`. Only a rest that counts beside an added duty revives it. `superseded` comes first where both apply.
- If an email's rests or times change while the relay is taking it, that copy isn't completed, and it's tried again, even if its three days are up.
- A lost email is better than a second copy. One that may have gone is never sent again, and shows as `unconfirmed`.
- No all-clear is sent when a rest is restored.
- Rests in the past are treated like any other.
- A clock time that's skipped, or that happens twice, is refused unless it has an offset. Times are whole minutes on the operator's clocks, up to the year 9998. In London that rules out any before December 1847.
- A duty's id is unique across all crew and dates. Removing a duty removes it wherever it is. To change whom it's planned for, remove it and add it again. Adding it gets 409 while a current amendment lists it, so first supersede that amendment with one that leaves it out, which repeats its other warnings.
- Removing a crew member removes the duties that are planned for them, including shifted and canceled ones, and changes nobody else's diagram. Their address is erased. Their id and name stay in amendments and notices, which show the new name if they come back under one.
- Removing someone gets 409 while a duty is handed to them or from them, however old it is, until the planner supersedes that amendment or removes the duty.
- A removal ends their queued emails as `not_needed` at once, and so does retrying a `failed` one while they're removed. Coming back doesn't revive those. A `failed` one that's retried after they're back is worked out afresh, like any other. So is one that had passed its last check and is then deferred, if they're back by its next try.
- Cover goes by the minimum that's now in force. It doesn't allow for what else would change if the duty's amendment were superseded, as it has to be before the duty can be handed over.
- Duties in `away` with the same planned sign-on are in the order of their ids.
- Which admin was added first goes by what the clock said as each was added.
- All planners see and change everything. A disabled planner's amendments stay in force.

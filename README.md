# Crew Rest Amendment Notifier

An HTTP service on Postgres. A planner loads a timetable amendment, and the service recomputes each diagram that it touches, shows which crew fall below the minimum rest, and emails each of them the old and new times. An email goes out only if its amendment is still current, and gives the rests and times as they are then. To cure a short rest, a planner can find cover for a duty and hand it over, or cancel it. Any number of copies can share the database.

## Running it

With `DATABASE_URL` naming a database on Postgres 14 or later:

    stet release
    export ADMIN_NAME=admin ADMIN_PASSWORD='choose a long password'
    MAIL_FROM=planning@example.com SMTP=log out/main

| Setting | |
|-|-|
| `ADMIN_NAME`, `ADMIN_PASSWORD` | An admin, who adds the other planners. Each name is added only once, with the password that's then given |
| `MAIL_FROM` | The sender's address |
| `SMTP` | The relay's HOST:PORT, or `log` to print emails while you try it out |
| `SMTP_LOGIN` | user:password@HOST, if the relay needs it |
| `SMTP_TLS` | `false` for a relay on the same machine that has no TLS |
| `TIME_ZONE` | The operator's clocks. The default is `Europe/London` |
| `MINIMUM_REST` | Such as `11h30m`. The default is `12h` |
| `HOST`, `PORT`, `HOSTS` | Where it listens (127.0.0.1:8080), and the names that it answers to. Put TLS in front of it |

To upgrade, stop the older copies first. A release from before crew could be removed would still offer them as cover, and won't start again once the database has been migrated.

To replace an admin, restart with an `ADMIN_NAME` that no planner has had, and a new `ADMIN_PASSWORD`. Sign in as the new admin, find the old one's id in `GET /planners`, and send `DELETE /planners/:id`. Their token and password then stop working for good, whatever `ADMIN_NAME` later says. Planners whom they added keep their access, so check the rest of that list too.

In another shell, give a driver two duties, and then make the first one end later:

    TOKEN=$(curl -s 127.0.0.1:8080/login --json '{"name":"admin","password":"choose a long password"}' |
      sed 's/.*"token":"\([^"]*\)".*/\1/')
    api() { route=$1; shift; curl -s "127.0.0.1:8080$route" -H "Authorization: Bearer $TOKEN" "$@"; }

    api /crew/D1042 -X PUT --json '{"name":"Ann Lee","email":"ann@example.com"}'
    api /crew/D1042/duties --json '{"duties":[
      {"id":"LE101","sign_on":"2027-03-27T12:00","sign_off":"2027-03-27T20:00"},
      {"id":"LE102","sign_on":"2027-03-28T10:00","sign_off":"2027-03-28T18:00"}]}'
    api /amendments --json '{"title":"Works at Crewe","shifts":[
      {"duty":"LE101","sign_on":"2027-03-27T14:00","sign_off":"2027-03-27T22:00"}]}'

22:00 to 10:00 looks like 12 hours, but the clocks go forward that night. So the reply shows a rest of 660 minutes, and Ann is emailed. To withdraw the amendment, supersede it with one that shifts nothing:

    api /amendments --json '{"title":"Works canceled","supersedes":1,"shifts":[]}'

To see who could take Ann's second duty, and then hand it to one of them:

    api /crew/D2077 -X PUT --json '{"name":"Bo Ray","email":"bo@example.com"}'
    api /duties/LE102/cover
    api /amendments --json '{"title":"Cover for Ann","shifts":[{"duty":"LE102","crew":"D2077"}]}'

## Routes

All but `/login` and `/healthz` need a planner's token. Times are on the operator's clocks, unless they have an offset, as in `2027-10-31T01:30+01:00`. Lists of crew, cover, amendments and notices take `limit`, and `after` with the last page's `next`.

| Route | |
|-|-|
| `POST /login`, `POST /logout` | `name` and `password` get a `token` |
| `POST /password` | `old_password`, `new_password` |
| `POST /planners`, `GET /planners`, `DELETE /planners/:id` | An admin adds (`name`, `password`), lists and disables planners. They can disable an admin who was added before them, and get 403 for themselves or a later one |
| `PUT /crew/:id`, `GET /crew` | Saves (`name`, `email`) and lists crew |
| `DELETE /crew/:id` | Removes a crew member who has left, with their duties and their address. They're sent nothing more, and amendments still show their shifts and notices. Saving the same id brings them back, with an empty diagram. While a duty is handed to them or from them, it gets 409 (`handed_over`), so first supersede that amendment or remove the duty |
| `GET /crew/:id` | The diagram as it now runs, with the rest before each duty. `away` has their planned duties that are handed over or canceled, each with its `id`, `amendment_id` and `crew_id`, which is null if it's canceled |
| `POST /crew/:id/duties`, `DELETE /duties/:id` | Adds and removes planned duties. A diagram holds up to 2,000, counting those that are away. Adding may reply with `short_rests`, as below |
| `GET /duties/:id/cover` | The crew who have room for the duty, no overlap, and the minimum rest on both sides, apart from whoever works it now. Each has `id`, `name`, `minutes_before` and `minutes_after`, which are null where no duty lies on that side. Grade and route knowledge are for the planner to judge |
| `POST /amendments` | Loads a `title`, up to 2,000 `shifts`, and optionally the id that it `supersedes`. With an `idempotency-key` header, it's safe to repeat for a day |
| `GET /amendments`, `GET /amendments/:id` | An amendment has a *notice* for each crew member whom it leaves short |
| `GET /notices?status=…` | Finds notices by the status of their email |
| `POST /notices/:id/retry` | Queues a `failed` email again, to the crew member's present address |

| An entry in `shifts` has `duty`, and | |
|-|-|
| `sign_on` and `sign_off` | Its planned crew member works it at those times |
| `crew`, with both times or neither | It's handed to that crew member, at those times. They can be left out only while the duty is at its planned times, which it then keeps. Otherwise the whole amendment gets 409 (`times_needed`), naming the duty |
| `"canceled": true` | It's in nobody's diagram |

In a notice, `old_times` is null for a duty that's new to the crew member, such as one that's handed to them or comes back.

Adding duties gets 204, unless an amendment's shift leaves a short rest beside one of them. They're still added, and the reply is then 200, with those rests in time order:

    {"short_rests":[{"minutes":660,"amendment_id":1,"notice_id":7}]}

The crew member gets a notice with that amendment's rests, which is emailed like any other. If they already have one that's `queued`, `not_needed` or `failed`, it gains the rests that it doesn't yet show, and is then `queued`. But one that's `sending`, `sent` or `unconfirmed` stays as it is, and `notice_id` is null. There's no second email, so **if `notice_id` is null, contact the crew member yourself**.

| An email's status | |
|-|-|
| `queued` | It's waiting, or being tried again. That includes a refusal that may pass, such as for a full mailbox or the relay's own policy |
| `sending`, `sent` | `sent` means that the relay accepted it |
| `superseded` | It was stopped, because its amendment was |
| `not_needed` | It was stopped, because none of its rests was still short, or its crew member was removed. The notice still shows them as they were found. Adding a duty can queue it again, as above |
| `failed` | The relay refused its address or its text, or didn't take it within three days |
| `unconfirmed` | A crash or a lost reply came just as it was being completed. It may have gone, so it's never sent again. **Contact the crew member another way** |

## What's proved

These proofs stop at the database and the libraries. They show which functions are called and with what, but not what a SQL statement reads or writes, or that the libraries lock, queue, send and sign in as they say. A *load* is the loading of one amendment.

**Diagrams**

- Rest is the next sign-on minus the last sign-off, and is never negative in a valid diagram. Duties make a valid diagram exactly when no two that its crew member works overlap.
- A diagram has each of the duties that it was given for its crew member to work, once, and no others. Their planned ones that someone else or nobody works are in `away`.
- In a recomputed diagram, the listed duties get their new crew member and times, or are canceled, and belong to the new amendment. The superseded amendment's others go back to their planned crew member and times and belong to none, and the remainder stay as they were. Recomputing fails only for an overlap, or a duty that another current amendment shifts.
- In a recomputed diagram, a listed duty is worked at new times only if its entry gives those. A load succeeds only if each duty that it hands over without times is found at its planned ones. Which refusal the planner gets is only tested.
- When a load hands someone a duty that they didn't have, it recomputes their diagram with that duty in it. Looking up the listed duties, and finding the other diagrams to recompute, are only tested.
- A load refuses a recomputed diagram as full exactly when it has over 2,000 duties, counting those that are away.
- A load asks for the lock on the timetable before it reads a diagram. It asks to save every changed duty that's worked in a recomputed diagram, or canceled from one.
- Removing a crew member deletes no duties while one is handed to them or from them.

**Warnings**

- A rest in a recomputed diagram is reported exactly when it's below the minimum, and has shrunk, is beside a new duty, or was reported by the superseded amendment. NOTES.md says what counts as those.
- Each reported rest has its duties' real new times, and the old times that NOTES.md gives, which are none for a new duty. Both duties are shown as unchanged only in a repeated warning, and only if neither has moved from the old times that the earlier one gave.
- A load recomputes each diagram with the shifts that it was given, and looks in it for rests below the operator's minimum. If it finds any, it adds a notice with them, and asks for its email to be queued.
- Adding duties reports exactly the rests between an added duty and a shifted one that NOTES.md counts as short, in time order. Each has its duties' real times. The old times are the planned ones, or none for a duty that's handed over. The proof assumes that a duty isn't already shifted when it's added.
- Adding duties makes a notice only if it finds none for that crew member and amendment, and then asks for its email to be queued. If it finds one, a `not_needed` or `failed` email of a current amendment is queued again, and the rests are saved in the notice exactly when it's then read as queued. That those rests lead to a notice at all is only tested.
- A notice that gains rests keeps its own, and has after them just the new ones that it didn't show. A duty that it had named has old times that it had given that duty.

**Emails**

Each try at sending an email has a *last check*, when the relay has all of it but its final line. Superseding the amendment, changing the diagram or removing the crew member after that can't recall the email, which then shows as `sending` or `sent`. The proofs limit what can be sent. That a wanted email does go out is only tested.

- For each rest in its notice, an email looks at the rest that now follows the first duty, and the one that now precedes the second. It lists exactly those that are below the minimum, once each and in time order, with the diagram's times and the old times that NOTES.md gives.
- An email gives a duty the same old and new times only if it's planned for its reader at those times. That it says "Unchanged" of just those is only tested.
- An email is completed only if its last check finds, under the amendment's lock, that:
  - It's still queued, and its amendment is current.
  - The diagram still gives the very rests and times that it was written from.
  - The crew member has an address. That a removal erases it is only tested. If it's changed during a try, the email still goes to the old one.
- A try drops a queued email of a current amendment exactly when it has no rest to list, or there's no address.
- The rules for an email's status trust the relay when it refuses or defers one. However tries overlap, fail or are queued again, those rules ensure that:
  - At most one copy can reach the relay, and none has if it shows as `queued`, `superseded`, `not_needed` or `failed`.
  - It shows as `sent` only if the relay accepted it. `sent`, `superseded` and `unconfirmed` are final, and only the step for an added duty's rest changes `not_needed`.
  - A deferred email is queued again if its amendment is current, unless it has become `unconfirmed` or three days are up.
- Another try is asked for when a planner's retry or an added duty queues an email again, or when a job ends by saving the relay's answer and the email is still queued. Trying again in other cases, as when the last check stops a copy, is only tested.

**Access**

- Every route but `/login` and `/healthz` needs a token.

## What's checked as it runs

- Before each commit, the database refuses a new or moved duty that overlaps another in the diagram of whoever works it, a shifted duty whose times aren't its amendment's, a change that leaves a duty with someone other than its amendment says, and superseding an amendment that still shifts a duty.
- It also refuses to remove a crew member who still works a duty, or has one planned.
- A duty is one row, which names at most one crew member to work it, so it can't be in two diagrams.
- A unique key allows one notice for each crew member and amendment.
- The server checks a diagram for overlaps whenever it reads or changes one.

## What's only tested

- Turning clock times into instants, across midnight and both changes of clocks, for every hour of four years. The zone data is built in, so rebuild if the law on clocks changes.
- Finding the diagrams that an amendment touches and the earlier warnings, saving them, and what the planner is shown. The server is compared with a plain model on random amendments, which also hand duties over and cancel them, while crew are removed and come back.
- Reading the entries in `shifts` and showing them back, the order of `away`, and the limit on a diagram when duties are added.
- Cover, which is one SQL query. It's compared with that model, and with what handing the duty to each crew member really does. A script times it with 2,000 crew and a month's roster.
- Looking up each amendment's minimum when duties are added, which of their rests go into which notice, and the reply. A warning is the same whether the roster or the amendment comes first.
- That removing and adding duties never leaves a diagram at odds with a current amendment.
- That someone who's removed leaves the crew list and cover, that their emails end, and that no amendment or notice is lost. Tests race a removal with adding a duty, a hand-over, a retry and a last check.
- The wording and address of the email, and that it's worked out from the right diagram, notice and minimum. Tests read each email after random changes, and make each kind of change in the middle of one.
- That the last check locks the right amendment and is committed in time, and that jobs are run. Tests supersede an amendment in the middle of an email, kill the server, cut off the database and the relay, and race two servers.
- Signing in, that only admins manage planners, which admin can disable which, that a stranger or a disabled planner can't tell from any reply that crew or amendments have been added, and planners who act at the same time.

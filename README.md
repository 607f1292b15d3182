# Crew Rest Amendment Notifier

A railway's drivers and guards must have a minimum rest between one spell of work and the next. A change to the timetable can quietly cut that rest short, especially across midnight or a change of clocks. This HTTP service shows crew planners who is left short by a change, and emails each of those people their old and new times. It keeps its data in Postgres.

- A *duty* is one spell of work, from signing on to signing off.
- A *diagram* is one crew member's duties, in time order. A *rest* is the time from one duty to the next.
- An *amendment* is a change to the timetable, which a planner *loads*. Each of its *shifts* moves a duty, hands it to someone else or cancels it. An amendment is *current* until a later one *supersedes* it, which replaces the whole of it.
- A *notice* records the short rests that one amendment leaves one crew member, and how far their email has got.

## Trying it

You need Stet, curl, and `DATABASE_URL` set to an empty database on Postgres 14 or later. Build the server and start it. With `SMTP=log`, it prints emails instead of sending them.

    stet release
    export ADMIN_NAME=admin ADMIN_PASSWORD='choose a long password'
    MAIL_FROM=planning@example.com SMTP=log out/main

In another shell, sign in, give a driver two duties, and load an amendment that makes the first one two hours later:

    TOKEN=$(curl -s 127.0.0.1:8080/login --json '{"name":"admin","password":"choose a long password"}' |
      sed 's/.*"token":"\([^"]*\)".*/\1/')
    api() { route=$1; shift; curl -s "127.0.0.1:8080$route" -H "Authorization: Bearer $TOKEN" "$@"; }

    api /crew/D1042 -X PUT --json '{"name":"Ann Lee","email":"ann@example.com"}'
    api /crew/D1042/duties --json '{"duties":[
      {"id":"LE101","sign_on":"2027-03-27T12:00","sign_off":"2027-03-27T20:00"},
      {"id":"LE102","sign_on":"2027-03-28T10:00","sign_off":"2027-03-28T18:00"}]}'
    api /amendments --json '{"title":"Works at Crewe","shifts":[
      {"duty":"LE101","sign_on":"2027-03-27T14:00","sign_off":"2027-03-27T22:00"}]}'

From 22:00 to 10:00 looks like the minimum of 12 hours, but the clocks go forward that night. So the reply has a notice with a rest of 660 minutes, and the server's log has this email to Ann, dated when you ran it:

    Subject: Your rest is below the minimum: amendment 1, Works at Crewe

    Dear Ann Lee,

    Amendment 1 (Works at Crewe) leaves you less than the minimum rest of 12h 00m.

    You have 11h 00m of rest between these duties:
      Duty LE101
        Old times: Sat 27 Mar 2027 12:00 GMT to Sat 27 Mar 2027 20:00 GMT
        New times: Sat 27 Mar 2027 14:00 GMT to Sat 27 Mar 2027 22:00 GMT
      Duty LE102
        Unchanged: Sun 28 Mar 2027 10:00 BST to Sun 28 Mar 2027 18:00 BST

    Rest is the time that really passes, so it allows for any change of clocks.
    These were your times at Thu 7 Jan 2027 21:44 GMT, when this email was written.
    Please contact your crew planner.

To cure her short rest, ask who could *cover* her second duty, and hand it to one of them:

    api /crew/D2077 -X PUT --json '{"name":"Bo Ray","email":"bo@example.com"}'
    api /duties/LE102/cover
    api /amendments --json '{"title":"Cover for Ann","shifts":[{"duty":"LE102","crew":"D2077"}]}'

To withdraw an amendment, supersede it with one that shifts nothing:

    api /amendments --json '{"title":"Works canceled","supersedes":1,"shifts":[]}'

## Running it for real

The settings are environment variables. Any number of copies of the server can share the database.

| Setting | |
|-|-|
| `ADMIN_NAME`, `ADMIN_PASSWORD` | An admin, who adds the other planners. Each name is added only once, with the password that's then given |
| `MAIL_FROM` | The sender's address |
| `SMTP` | The relay's HOST:PORT, or `log` to print emails while you try it out |
| `SMTP_LOGIN` | user:password@HOST, if the relay needs it |
| `SMTP_TLS` | `false` for a relay on the same machine that has no TLS |
| `TIME_ZONE` | The operator's clocks. The default is `Europe/London` |
| `MINIMUM_REST` | Such as `11h30m`. The default is `12h` |
| `HOST`, `PORT`, `HOSTS` | Where it listens (127.0.0.1:8080), and the names that it answers to. Put TLS in front of it |

Changes to the timetable take turns, and several large loads at once can hold up other requests, including reads, and delay emails. A request that waits too long gets 503, so send large amendments one at a time.

No route resets a planner's password, or enables them again once they're disabled. Their name stays taken, so add them under another.

To replace an admin, restart with an `ADMIN_NAME` that no planner has had, and a new `ADMIN_PASSWORD`. Sign in as the new admin, find the old one's id in `GET /planners`, and send `DELETE /planners/:id`. Their token and password then stop working for good, whatever `ADMIN_NAME` later says. Planners whom they added keep their access, so check the rest of that list too.

To upgrade, stop the older copies first. A release from before crew could be removed would still offer them as cover, and won't start again once the database has been migrated.

## Routes

All but `/login` and `/healthz` need a planner's token. Times are on the operator's clocks, unless they have an offset, as in `2027-10-31T01:30+01:00`. Lists of crew, cover, amendments and notices take `limit`, and `after` with the last page's `next`.

| Route | |
|-|-|
| `POST /login`, `POST /logout` | `name` and `password` get a `token` |
| `POST /password` | Changes the caller's password, given `old_password` and `new_password` |
| `POST /planners`, `GET /planners`, `DELETE /planners/:id` | An admin adds (`name`, `password`), lists and disables planners. They can disable an admin who was added before them, and get 403 for themselves or a later one |
| `PUT /crew/:id`, `GET /crew` | Saves (`name`, `email`) and lists crew |
| `DELETE /crew/:id` | Removes a crew member who has left, with their duties and their address. They're sent nothing more, and amendments still show their shifts and notices. Saving the same id brings them back, with an empty diagram. While a duty is handed to them or from them, it gets 409 (`handed_over`), so first supersede that amendment or remove the duty |
| `GET /crew/:id` | The diagram as it now runs, with the rest before each duty. `away` has their planned duties that are handed over or canceled, each with its `id`, `amendment_id` and `crew_id`, which is null if it's canceled |
| `POST /crew/:id/duties`, `DELETE /duties/:id` | Adds and removes planned duties. A diagram holds up to 2,000, counting those that are away. Adding may reply with `short_rests`, as below |
| `GET /duties/:id/cover` | The crew who have room for the duty, no overlap, and the minimum rest on both sides, apart from whoever works it now. Each has `id`, `name`, `minutes_before` and `minutes_after`, which are null where no duty lies on that side. Grade and route knowledge are for the planner to judge |
| `POST /amendments` | Loads a `title`, up to 2,000 `shifts`, and optionally the id that it `supersedes`. With an `idempotency-key` header, it's safe to repeat for a day |
| `GET /amendments`, `GET /amendments/:id` | Lists amendments, and shows one with its `shifts` and `notices` |
| `GET /notices?status=…` | Finds notices by the status of their email |
| `POST /notices/:id/retry` | Queues a `failed` email again, to the crew member's present address |

### Shifts

| An entry in `shifts` has `duty`, and | |
|-|-|
| `sign_on` and `sign_off` | Its planned crew member works it at those times |
| `crew`, with both times or neither | It's handed to that crew member, at those times. They can be left out only while the duty is at its planned times, which it then keeps. Otherwise the whole amendment gets 409 (`times_needed`), naming the duty |
| `"canceled": true` | It's in nobody's diagram |

In a notice, `old_times` is null for a duty that's new to the crew member, such as one that's handed to them or comes back.

### Adding duties

Adding duties gets 204, unless an amendment's shift leaves a short rest beside one of them. They're still added, and the reply is then 200, with those rests in time order:

    {"short_rests":[{"minutes":660,"amendment_id":1,"notice_id":7}]}

The crew member gets a notice with that amendment's rests, which is emailed like any other. If they already have one that's `queued`, `not_needed` or `failed`, it gains the rests that it doesn't yet show, and is then `queued`. But one that's `sending`, `sent` or `unconfirmed` stays as it is, and `notice_id` is null. There's no second email, so **if `notice_id` is null, contact the crew member yourself**.

### Emails

Each try at sending an email has a *last check*, when the mail relay has all of it but its final line. Superseding the amendment, changing the diagram or removing the crew member after that can't recall the email. If the crew member's address is changed during a try, the email still goes to the old one.

| An email's status | |
|-|-|
| `queued` | It's waiting, or being tried again. That includes a refusal that may pass, such as for a full mailbox or the relay's own policy |
| `sending`, `sent` | `sent` means that the relay accepted it |
| `superseded` | It was stopped, because its amendment was |
| `not_needed` | It was stopped, because none of its rests was still short, or its crew member was removed. The notice still shows them as they were found. Adding a duty can queue it again, as above |
| `failed` | The relay refused its address or its text, or didn't take it within three days |
| `unconfirmed` | A crash or a lost reply came just as it was being completed. It may have gone, so it's never sent again. **Contact the crew member another way** |

## What's proved

The proofs cover what the server decides, given the data that it has read. They stop at the database and the libraries: they don't show what a SQL statement reads or writes, or that locking, queuing, mail and signing in work.

- **A rest is the time that really passes** from sign-off to the next sign-on. No two duties in a diagram overlap, so it's never negative.
- **A recomputed diagram follows the amendment.** No duty is lost or repeated. A listed duty is worked at new times only if the planner gave them, and the superseded amendment's other duties go back to their plan.
- **The right rests are reported.** In each diagram that a load recomputes, a rest goes into a notice exactly when it's below the minimum and has shrunk, is beside a new duty, or was reported by the superseded amendment. The load then asks for that notice's email to be queued. Adding duties finds exactly the rests beside them that count as short, assuming that none is already shifted when it's added. NOTES.md defines these terms.
- **An email is true at its last check.** It's completed only if that check finds that its amendment is current, its reader has an address, and the diagram still gives the rests and times that it was written from. It leaves out no warning in its notice whose rest is still short.
- **The rules for an email's status let it go at most once,** however tries overlap or fail. It shows as `sent` only if the relay accepted it, and no copy has gone if it's `queued`, `superseded`, `not_needed` or `failed`. This trusts a relay that says it has refused or deferred an email.
- **Removing a crew member deletes no duties** while one is handed to them or from them.
- **Every route needs a token,** apart from `/login` and `/healthz`.

`stet prove --list-claims` prints the exact claims.

## What's checked as it runs

The database refuses overlapping duties, a shifted duty that's at odds with its amendment, removing a crew member who still has duties, and a second notice for the same crew member and amendment.

## What's only tested

- **That a wanted email does go out,** to the right address and in the right words, and that it's worked out from the right diagram, notice and minimum. Tests change things in the middle of an email, kill the server, and cut off the database and the relay.
- **That a load finds every diagram that it touches** and the earlier warnings, and what's then saved and shown. The server is compared with a plain model, on random amendments and changes to duties and crew.
- **Reading clock times,** which is tried for every hour of four years. The zone data is built in, so rebuild if the law on clocks changes.
- **Finding cover,** putting an added duty's rests into the right notice, and the rest of removing a crew member.
- **Reading requests,** and which refusal a planner gets.
- **Signing in,** and who may add or disable a planner.
- **That the locks work** when planners, emails and two servers act at the same time.

`stet test --scripts` runs the tests, and gives the built server 2,000 crew and the largest requests. slow/full_diagrams.sh does that with every diagram full.

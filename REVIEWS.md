# Reviews

## 2027-01-07, at 6c8f807

**No bug found.** All of this ran against the built server, with Postgres and a scripted SMTP relay.

- 7,200 random steps over both changes of clocks: adding and removing duties and crew, shifting, handing over, canceling and superseding. Refusals, diagrams and cover matched a separate model. No shrunk rest went unreported, and nobody had two emails for one amendment.
- Odd times, names, titles, addresses, paths and paging, misspelled fields, repeated idempotency keys, and a disabled planner.
- Superseding, removing a crew member and bringing them back in the middle of an email, and a lost reply. Seven kinds of refusal by the relay held up good addresses by under 3 s. Killing the server during 200 emails left 195 `sent` and 5 `unconfirmed`, with one copy each.
- Removals racing with hand-overs and added duties.
- Two servers, with 2,000 crew and a year's roster. Loading or superseding 2,000 shifts took under 5 s. Of 286 crew removed while the emails went out, none had one afterwards.

### For the owner to decide

Each of these was seen. They follow NOTES.md or aren't ruled out by it, but could hurt someone. The worst is first. Unless it says otherwise, Ann works A1 on 1 June and A2 on 2 June, both 08:00 to 16:00, and amendment 1 moves A1 to 14:00 to 22:00.

1. **Correcting a duty can cancel the only warning.** While Ann's email is waiting, remove A2, and a few seconds later add it again from 07:00. She has 9 hours of rest and is never emailed: her notice is `not_needed`, and the reply's `notice_id` is null. That null is all that tells the planner to call her. Should a notice that sent nothing be queued again?
2. **A leaver who once covered a duty can't be removed without rewriting the past.** Hand one of Bo's duties in June 2026 to Cy. Removing Cy gets 409 `handed_over`, where the ticket says 204. Withdrawing that amendment lets Cy go, but Bo's diagram then shows him working the duty, and he's emailed about a short rest of last June that he never had. This is the open question in NOTES.md.
3. **An email can call a moved duty "Unchanged".** Amendment 1 instead moves A1 to 12:00 to 20:00, which leaves 12 hours and sends nothing. Amendment 2 moves A2 to 06:00. Ann's only email says that A1 is "Unchanged" at 12:00 to 20:00, though her plan says 08:00.
4. **No all-clear follows an email.** Once Ann has hers, supersede amendment 1 with one that moves A1 to 06:00 to 12:00. She's sent nothing, so the last that she heard is a sign-on 8 hours too late.
5. **Reusing an id changes the record of who was warned.** Remove Ann Lee after her email is sent, and save her id as Zed Fox. Amendment 1 then shows its notice as `sent` to Zed Fox, and her name is gone.
6. **A corrected address misses an email that has begun.** Change Ann's address while the relay is taking her email, before its last check. It goes to the old address and shows as `sent`, so it can't be retried.

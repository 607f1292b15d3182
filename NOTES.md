# Notes

## Open questions about the spec

- **Is there one current amendment, or several?** Several. An amendment is current until another names it in `supersedes`. If every load superseded the last, one planner's unrelated amendment would silence another's emails.
- **What is the minimum rest, and whose clocks count?** The spec gives neither, so both are settings. They default to 12 hours and Europe/London.
- **Is a lost email better than a second copy?** The spec says "at most one", so yes. An email that may have gone is never sent again. It shows as `unconfirmed`, for a planner to follow up.
- **Should crew hear that a later amendment has restored their rest?** The spec asks only for warnings, so no all-clear is sent.

## Rules that must always hold

1. My rest is the time that really passes from my sign-off to my next sign-on, across midnight and clock changes.
2. No two of my duties overlap, so my rest is never negative.
3. If an amendment shrinks my rest below the minimum, the planner sees it, and an email to me is queued with the old and new times. Superseding the amendment doesn't lose that warning while the rest is still short.
4. I'm never emailed about an amendment that has been superseded.
5. I get at most one email for each amendment.
6. Only a signed-in planner can see or change crew, diagrams and amendments.

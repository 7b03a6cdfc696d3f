# Notes

## Open questions about the spec
- **Is memory that's too full to save any objection an outage?** Taken as yes, since quiet periods would
  otherwise run while objections are refused (rule 18). README.md says when that happens.

## Rules that must always hold
1. When I ask what governs a component, each topic has at most one answer.
2. Replacing part of my decision leaves the rest of it in force, and what was replaced stays on record.
3. No part of my decision is overridden unless I was called in to review that, or proposed it myself.
4. Silence never approves a proposal that's hard to reverse.
5. If I'm called in, my silence never counts unless I was present for 24 hours of the quiet period.
6. Nothing is approved while I'm on the team and object to it, and nobody else can answer in my name.
7. What we approved is never rewritten or lost.
8. If I'm called in, my silence only counts once I've had the whole quiet period to answer.
9. No public reply shows an unapproved proposal, a review or an absence, even by a count or a refusal.
10. Once I've been retired, no session, password or unused invitation of mine lets me back in.
11. Silence never approves a proposal whose quiet period held an outage of over an hour.
12. Silence never replaces, or makes an exception to, any part of a decision that we reviewed as hard.
13. A choice never governs at or after its `until`, or after its repeal.
14. A temporary exception to my decision is never prolonged, for any part of its component, unless I was
    called in or proposed that myself.
15. Silence never repeals any part of a decision that we reviewed as hard.
16. A choice is never shown as governing, or as an exception, while it's only pending.
17. If I'm signed in, and approving an open proposal now would change what governs my component, my
    `pending_count` includes it.
18. Full memory never turns my objection into silence.
19. Silence never approves a proposal that was once reviewed as hard.
20. Silence never puts a value where a hard repeal ended the last choice.
21. If I send a token to `/governing`, I'm either told what's pending or refused.
22. Someone who isn't signed in never sees what's pending.

## Other rules
- What governs a component, and approved decisions, are public to whoever can reach the server. A
  decision's id may show when it was proposed.
- Pending choices go by the order in which their proposals were made, even if the clock was set back.
- Ended choices go in reverse order of the approvals and expiries that ended them, even if the clock was set
  back. Those that an earlier version saved come last, and go by `replaced_at`.
- The quiet period is 72 hours, and a hard proposal needs two teammates. Replacing part of a hard
  decision, or making an exception to one, is hard.
- If a required reviewer fell short of 24 hours, the proposal waits for their answer or a new quiet
  period, even once they're back. When they approve, the silence of the others counts as usual.
- A proposal can't be edited. Its author withdraws it and makes another, and can't review it.
- A review replaces that engineer's earlier one. An objection is lifted by approving, which begins
  the quiet period again.
- When a decision is approved, each open proposal that overlaps it starts its review again: its
  reviewers are worked out afresh, it may turn hard, approvals are dropped, objections stay, and a new quiet
  period begins. So does each one that overlapped a choice which is replaced, is repealed or expires.
- A proposal that an earlier version turned from hard to easy, and saved as that, stays easy.
- If a choice expires while nothing can be saved, the new quiet periods begin once something can.
- Expiry goes by the server's clock. If that's set back to before a choice's `until`, it governs again,
  unless its topic has had a decision since it expired.
- A repeal whose choice has ended meanwhile stays open, and ends whatever is there when it passes. It still
  shows the wider choice as `widened`, and calls in its owner.
- A hard repeal also protects each exception that it ended by `replaces_exceptions`. One that found nothing
  left to end protects nothing.
- A proposal that lapses is closed at its earliest `until`, even if its quiet period ends at that moment.
- A proposal that's withdrawn or lapses keeps the reviews and required reviewers that it had just before.
- If several of a proposal's choices end an earlier one, the most specific of them says whether it's
  replaced or repealed.
- A choice that had already worn down to easy under an earlier version stays easy. To make it hard,
  propose it again as hard.
- If an earlier version saved an open proposal as easy, and it's now hard, its review starts again as
  after an approval. So does that of one which would undo a hard repeal, even if it was already hard.
- A wider decision isn't overlapped where an exception stands between it and the new choice, for as long
  as both of those last.
- The quiet period is clock time, and includes weekends.
- Short outages don't add up. So a server that keeps stopping, but works for a moment in every 55
  minutes, lets quiet periods run.
- A clock that jumps forward by over an hour counts as an outage.
- Once a disk has refused changes for over an hour, `quiet_until` stays 72 hours ahead until it works.
- On an earlier version's data, a quiet period starts again unless that version was running when it ended,
  or afterward.
- Nobody is sent mail. Being called in means that the proposal is in your inbox.
- Anyone on the team can record an absence for a teammate, even in the past, which doesn't undo an
  approval. Only the absent engineer can end it. An absence includes `from`, and not `until`.
- A decision's owner is its author, or their successor once they've retired. Retiring is final. It
  withdraws the leaver's open proposals, drops their reviews, and restarts each review that they had
  answered or were required for.
- An admin is trusted: they could invite accounts of their own, or retire someone who objects. They
  can't retire themselves. Starting the server with a new `ADMIN_NAME` adds another admin.
- An invitation code works once, within a week. Retiring an admin ends every unused code, whoever made it.
- There's no password reset, so an engineer who forgets theirs is invited under a new name, which then
  succeeds the old one.
- Topics and components aren't registered, so a misspelled one is a new one. A name has up to 64 of
  `a-z`, `0-9`, `-`, `_` and `.`, and starts with a letter or a digit. A component's path has up to 200.
- A proposal has 1 to 20 choices, and only one for a topic and component. A title or a value has up to
  200 characters, a comment 2,000, and a rationale 10,000.
- Each engineer may have 20 open proposals, and 10,000 in all. They may record 2,000 absences, their
  own or a teammate's.
- A proposal that adds a component to a topic is refused if it would leave that with over 500 choices
  in force. Those already open may still pass.
- When the server's memory is full, new proposals and approvals get 507, and an absence is still saved.

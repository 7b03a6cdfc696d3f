# Notes

## Rules that must always hold
1. When I ask what governs a component, each topic has at most one answer.
2. Replacing part of my decision leaves the rest of it in force.
3. No part of my decision is overridden, and no temporary exception to it is prolonged for any part of its
   component, unless I was called in to review that or proposed it myself.
4. Silence never approves a proposal that's hard to reverse, or that was once reviewed as hard.
5. If I'm called in, my silence only counts once I've had the whole quiet period to answer, and was present
   for 24 hours of it.
6. Nothing is approved while I'm on the team and object to it, and nobody else can answer in my name.
7. What we approved is never rewritten or lost, and stays on record once it has ended.
8. Someone who isn't signed in never sees an unapproved proposal, a pending choice, a review or an absence,
   even by a count or a refusal.
9. Once I've been retired, no session, password or unused invitation of mine lets me back in.
10. Silence never approves a proposal whose quiet period held an outage of over an hour.
11. Silence never replaces, repeals or makes an exception to any part of a decision that we reviewed as hard.
12. Silence never puts a value where a hard repeal ended the last choice.
13. A choice never governs at or after its `until`, or after its repeal.
14. A choice is never shown as governing, or as an exception, while it's only pending.
15. If I'm signed in, and approving an open proposal now would change what governs my component, my
    `pending_count` includes it.
16. If I send a token to `/governing`, I'm either told what's pending or refused.
17. Full memory never turns my objection into silence.

## Other rules
### Proposals and reviews
- A proposal can't be edited. Its author withdraws it and makes another, and can't review it.
- A review replaces that engineer's earlier one. An objection is lifted by approving, which begins
  the quiet period again.
- Nobody is sent mail. Being called in means that the proposal is in your inbox.
- A wider decision isn't overlapped where an exception stands between it and the new choice, for as long
  as both of those last.
- A wider proposal that leaves a hard exception standing can still be easy.
- When a decision is approved, each open proposal that overlaps it starts its review again: its
  reviewers are worked out afresh, it may turn hard, approvals are dropped, objections stay, and a new quiet
  period begins. So does each one that overlapped a choice which is replaced, is repealed or expires.
- A proposal that lapses is closed at its earliest `until`, even if its quiet period ends at that moment.
- A proposal that's withdrawn or lapses keeps the reviews and required reviewers that it had just before.

### Quiet periods and absences
- The quiet period is clock time, and includes weekends.
- If a required reviewer fell short of 24 hours, the proposal waits for their answer or a new quiet
  period, even once they're back. When they approve, the silence of the others counts as usual.
- Anyone on the team can record an absence for a teammate, even in the past, which doesn't undo an
  approval. Only the absent engineer can end it. An absence includes `from`, and not `until`.

### Repeals and temporary choices
- A repeal gets 409 unless a choice is in force for exactly its topic and component. That overlap's `effect` is
  `repealed`. The choice that would take over is `widened`, which calls in its owner but makes nothing hard.
- A repeal whose choice has ended meanwhile stays open, and ends whatever is there when it passes. It still
  shows the wider choice as `widened`, and calls in its owner.
- An overlap with a hard repeal has no `value`, and its `effect` is `undone`. An easy repeal is never overlapped.
- A hard repeal also protects each exception that it ended by `replaces_exceptions`. One that found nothing
  left to end protects nothing.
- If several of a proposal's choices end an earlier one, the most specific of them says whether it's
  replaced or repealed.
- The exceptions inside a choice stay when it expires.
- A new value is an exception to each wider choice that's due to govern its component before it ends. That one is
  `narrowed`, so its owner is called in and its hardness counts.

### What replies show
- Proposals, decisions and overlaps each show both `reversal` and `reviewed_as`.
- A decision's id is public, and may show when it was proposed.
- A decision's `status` counts each ended choice as replaced. It ignores its own repeals, even once they're undone.
- An expired choice has no `replaced_by`, and its `replaced_at` is its `until`.
- Ended choices go in reverse order of the approvals and expiries that ended them, even if the clock was set back.
- `pending` includes repeals, and proposals with an objection. The first proposal that was made comes first, even
  if the clock was set back, and one proposal's choices go by component.
- A pending entry has the choice's `component`, `value` or `repeal`, `until` and `replaces_exceptions`, and its
  `proposal`'s id, `title`, `author`, `reviewed_as` and `quiet_until`. Each is shown, or left out, as in
  `/proposals/:id`.
- A topic that has only pending choices for a component is listed for the team, with a null `governing`.

### Accounts
- A decision's owner is its author, or their successor once they've retired. Retiring is final. It
  withdraws the leaver's open proposals, drops their reviews, and restarts each review that they had
  answered or were required for.
- An admin is trusted: they could invite accounts of their own, or retire someone who objects. They
  can't retire themselves. Starting the server with a new `ADMIN_NAME` adds another admin.
- An invitation code works once, within a week. Retiring an admin ends every unused code, whoever made it.
- There's no password reset, so an engineer who forgets theirs is invited under a new name, which then
  succeeds the old one.

### Names, sizes and quotas
- Topics and components aren't registered, so a misspelled one is a new one. A name has up to 64 of
  `a-z`, `0-9`, `-`, `_` and `.`, and starts with a letter or a digit. A component's path has up to 200.
- A proposal has 1 to 20 choices, and only one for a topic and component. A title or a value has up to
  200 characters, a comment 2,000, and a rationale 10,000.
- Each engineer may have 20 open proposals, and 10,000 in all. They may record 2,000 absences, their
  own or a teammate's.
- A proposal that adds a component to a topic is refused if it would leave that with over 500 choices
  in force. Those already open may still pass.

### Outages, memory and the clock
- Short outages don't add up. So a server that keeps stopping, but works for a moment in every 55
  minutes, lets quiet periods run.
- Once a disk has refused changes for over an hour, `quiet_until` stays 72 hours ahead until it works.
- If a choice expires while nothing can be saved, the new quiet periods begin once something can.
- When the server's memory is full, new proposals and approvals get 507, and an absence is still saved.
- An objection is also shortened as it is with memory full if its reply doesn't fit in the memory that's left. If
  that reply doesn't fit either, it leaves out `away_throughout` and any restart that isn't saved yet. A reply
  always shows the comment as it was saved.
- A clock that jumps forward by over an hour counts as an outage.

### An earlier version's data
- A quiet period starts again unless that version was running when it ended, or afterward.
- If it saved an open proposal as easy, and that's now hard, its review starts again as after an approval. So
  does that of one which would undo a hard repeal, even if it was already hard.
- The ended choices that it saved are listed last, and go by `replaced_at`.

# Reviews

## 2027-01-08, at 5083813
**No bug found.**

### What was tried
On the built server:
- Odd input: misspelled and repeated fields, control characters, leap seconds, times in years 0 and 9999,
  unusual engineers' names, and made-up or stale cursors.
- Five engineers at once, who made 1,791 random proposals with repeals and expiries, through five kills.
  Nothing that was acknowledged was lost, and nobody was overridden unasked. What governs, `pending_count`
  and the number of ended choices matched a separate model.
- A second server on the same data, and a data file cut short. It refuses to start in both cases.
- Repeats under an `idempotency-key`, with replies of 170 KB, and objections under one with memory full.
- 20 topics of 480 choices with 100 open proposals, 180,000 ended choices, and 180,000 topics. No request
  that was timed took over 0.1 s.

With a simulated clock and disk: the clock moved forward and back, repeated short stops, and proposals that
lapse on a full disk while a quiet period ends. Not tried: a quiet period that ends while memory is full.

### For the owner to decide
Each of these was seen. The documents allow it or leave it open, but it could hurt someone.

1. **Silence can undo a hard repeal.** Ann's hard `db /billing mongo` is repealed, with a hard review. Di
   proposes the same choice again as easy. Nobody is called in, and it passes after 72 hours, while the
   repeal still shows as `in_force`. Should that call in the repeal's owner, or count as hard (rule 12)?
2. **An ended token hides what's pending.** Sessions last 30 days. On day 31, Bo's `/governing` gets 200 with
   no `pending`, and no topic that's only pending. Just a `www-authenticate` header says why. That's the
   surprise that the last ticket set out to prevent. Should a token that's sent, but has ended, get 401?
3. **Short outages don't add up.** The server worked for one second in every 50 minutes, or about 90 seconds
   in all. A proposal to replace Bo's choice passed by his silence.
4. **A clock that's briefly wrong leaves lasting harm.** It ran 20 days fast for three minutes, and was put
   right. An open easy proposal's `quiet_until` stayed 23 days ahead. Another, whose `until` was 8 days
   away, had lapsed for good.
5. **A long objection is refused when memory is full,** though quiet periods go on. A comment of 1,100 bytes
   was saved, and one of 1,500 got 507.
6. **A misspelling avoids review.** With a hard `database /billing` in force, both `db /billing` and
   `database /biling` are easy and call nobody in. Nothing says that the name is new.
7. **One admin can override a hard decision over its owner's objection.** Ann invited two accounts of her own,
   retired Bo with herself as successor, and approved her own proposal with those accounts.
8. **A temporary choice can end a permanent one for good.** `db / mongo` until hour 80 replaced Ann's
   `db / pg` by silence at hour 72. At hour 81 nothing governs `db`.
9. **An old repeal ends a newer choice.** Di's repeal stayed open after its choice expired, and then passed by
   silence against the one that Cy made later. Cy was called in, with a new quiet period.
10. **An easy proposal that overlaps nothing passes while all four teammates are away.**
11. **Nobody can remove a past absence that was recorded by mistake.** Its engineer gets 409, and whoever
    recorded it gets 403.

## 2027-01-08, at 3869c0a
**Two bugs found.** Both need full memory, and a proposal that overlaps thousands of choices.

### Bug 1: an objection with no comment is refused, and silence then approves the proposal
**Input.** Start the built server with `STET_MEMORY=128M`, and the usual five engineers. All proposals are easy.
1. On each of the topics `t0` to `t4`, Cy has 480 choices approved, for `/c0x0` to `/c23x19`, with values of
   100 letters. He then has `/ old` approved on all five.
2. At hour 0, Di makes one proposal of `/ m` on all five, which calls Cy in.
3. At hour 70, fill memory as `fill_memory` in test/full_memory.py does, and again before each objection.
4. Cy sends `PUT /proposals/:id/review` with `{"stance": "object"}`, three times, 41 minutes apart.

**Right answer.** 200, and the proposal stays open. NOTES.md says that with memory full, "an absence or an
objection is still saved, unless its comment is over about 1,000 bytes".

**What it did.** Each objection got 507. After hour 72 the proposal was approved by `silence`, and replaced
Cy's five choices for `/`. Unlike in gap 5 above, he has no shorter objection to send.

At 128M, an objection was saved with 1,920 overlaps, usually refused with 2,400, and always with 3,840. With
9,600 it was refused at 256M, and saved at 512M.

### Bug 2: with memory full, a proposal stays open after its quiet period
**Input.** As in bug 1, but Cy has no choices for `/`, and Di's five say `"replaces_exceptions": true`. Cy's
objections are refused here too, so the proposal has none, and nobody is away.

**Right answer.** A proposal in that state is approved at hour 72, since NOTES.md says that with memory full,
"quiet periods go on". One that replaced 400 choices was approved.

**What it did.** It was still open 97 minutes after its `quiet_until`, and the old choices governed. Only the
log said why: "wake_at is stuck at row …: it ran out of memory".

### What else was tried
All on the built server. To let days pass, its clock was moved by up to 50 minutes between heartbeats.
- With memory full: smaller proposals passing by silence, an expiry, and a start after 80 hours stopped.
- With memory to spare: silence replacing 9,980 choices at once, while 99 rivals were open.
- An expiry and a lapse at an `until` that falls between two milliseconds.
- Random histories saved by builds of 1d20245, b3fe3de and fa7831e, upgraded directly and in turn, and then
  rolled back. Nothing was lost, and every open proposal could still be approved. The first two builds refuse
  to start on upgraded data.
- Retiring engineers whose names need escaping in a path, inviting a leaver again, a week-old code, and
  starting with a retired admin's or an engineer's name as `ADMIN_NAME`.
- One `idempotency-key` from two engineers, across a kill, on an invitation, and with a reply of 12 MB.
- Data that's reached through a link, has a byte changed, or is removed or replaced while in use.

### For the owner to decide
Each of these was seen. The numbers go on from the last review's.

12. **A late retry can lift an objection.** Di approved a hard proposal under an `idempotency-key`, and then
    objected. Her first request was sent again 26 hours later, and the proposal passed. A repeated proposal
    was made twice too. README.md says that retries are safe, and not that keys last only a day.
13. **Retiring someone erases their objection.** Cy objected to replacing his choice, and was retired. His
    successor was called in, but wasn't shown the objection or its comment, and silence approved it.
14. **Silence can change the exceptions to a hard decision.** Ann's hard `db / pg` kept Bo's earlier, easy
    `db /billing mongo`. Bo changed that to `oracle` by silence, and Ann wasn't called in. From the same
    start, one proposal that repeals `/billing` and adds `/billing/pdf sqlite` calls her in, but also passes
    by silence. Adding it after the repeal is hard. Should rule 12 cover these?
15. **A hard temporary choice can become permanent, and easy, by silence.** Di proposed making Ann's permanent,
    which was reviewed as hard and had no `quiet_until`. Once Ann's expired it was easy, called nobody in,
    and passed.
16. **A temporary choice can do a repeal's work without its review.** Bo replaced his permanent exception with
    one that ends at hour 73. Ann's wider choice then took over, and she was never called in.
17. **A short deploy can make a proposal lapse.** Its earliest `until` was two minutes after its
    `quiet_until`, and the server was stopped for five minutes across both.
18. **A stranger at the same address can keep an engineer from signing in.** While wrong passwords were sent
    for Bo, his right one got 429 nine times in a row. His existing session still worked. Behind a proxy all
    callers share an address until `STET_BEHIND_PROXY` is set, which README.md doesn't mention.
19. **`/healthz` says `ok` while nothing can be saved.** The data folder was swapped for a copy while in use.
    Writes got 503 for the next 75 seconds, when the trial ended, and `/healthz` stayed 200. In one run an
    approval sent just after the swap got 200, and wasn't there after a restart.

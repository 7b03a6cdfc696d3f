# Reviews

## 2027-01-08, at 5083813
**No bug found.**

### What was tried
On the built server:
- Odd input: misspelled and repeated fields, control characters, leap seconds, times in years 0 and 9999,
  unusual engineers' names, and made-up or stale cursors.
- Five engineers at once, who made 1,791 random proposals with repeals and expiries, through five kills.
  Nothing that was acknowledged was lost, and nobody was overridden unasked. What governs, `pending_count`
  and the number of ended choices matched a separate model.
- A second server on the same data, and a data file cut short. It refuses to start in both cases.
- Repeats under an `idempotency-key`, with replies of 170 KB, and objections under one with memory full.
- 20 topics of 480 choices with 100 open proposals, 180,000 ended choices, and 180,000 topics. No request
  that was timed took over 0.1 s.

With a simulated clock and disk: the clock moved forward and back, repeated short stops, and proposals that
lapse on a full disk while a quiet period ends. Not tried: a quiet period that ends while memory is full.

### For the owner to decide
Each of these was seen. The documents allow it or leave it open, but it could hurt someone.

1. **Silence can undo a hard repeal.** Ann's hard `db /billing mongo` is repealed, with a hard review. Di
   proposes the same choice again as easy. Nobody is called in, and it passes after 72 hours, while the
   repeal still shows as `in_force`. Should that call in the repeal's owner, or count as hard (rule 12)?
2. **An ended token hides what's pending.** Sessions last 30 days. On day 31, Bo's `/governing` gets 200 with
   no `pending`, and no topic that's only pending. Just a `www-authenticate` header says why. That's the
   surprise that the last ticket set out to prevent. Should a token that's sent, but has ended, get 401?
3. **Short outages don't add up.** The server worked for one second in every 50 minutes, or about 90 seconds
   in all. A proposal to replace Bo's choice passed by his silence.
4. **A clock that's briefly wrong leaves lasting harm.** It ran 20 days fast for three minutes, and was put
   right. An open easy proposal's `quiet_until` stayed 23 days ahead. Another, whose `until` was 8 days
   away, had lapsed for good.
5. **A long objection is refused when memory is full,** though quiet periods go on. A comment of 1,100 bytes
   was saved, and one of 1,500 got 507.
6. **A misspelling avoids review.** With a hard `database /billing` in force, both `db /billing` and
   `database /biling` are easy and call nobody in. Nothing says that the name is new.
7. **One admin can override a hard decision over its owner's objection.** Ann invited two accounts of her own,
   retired Bo with herself as successor, and approved her own proposal with those accounts.
8. **A temporary choice can end a permanent one for good.** `db / mongo` until hour 80 replaced Ann's
   `db / pg` by silence at hour 72. At hour 81 nothing governs `db`.
9. **An old repeal ends a newer choice.** Di's repeal stayed open after its choice expired, and then passed by
   silence against the one that Cy made later. Cy was called in, with a new quiet period.
10. **An easy proposal that overlaps nothing passes while all four teammates are away.**
11. **Nobody can remove a past absence that was recorded by mistake.** Its engineer gets 409, and whoever
    recorded it gets 403.

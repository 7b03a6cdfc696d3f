# Notes

## Open questions about the spec
- **Does "anyone can ask" include people who aren't signed in?** Taken as yes: what governs a
  component, and approved decisions, are public to whoever can reach the server. Proposals under
  review, reviews and absences are for the team alone.
- **How much presence ends "away throughout"?** Taken literally: any moment of the quiet period. So
  someone who leaves a minute after a proposal is made still counts as silent.
- **What happens once a reviewer who was away throughout is back?** Their silence still doesn't
  count for that quiet period, so the proposal waits for their answer. Once they approve, the
  silence of the other reviewers counts as usual.
- **Can a proposal that calls itself easy undo a hard decision by silence?** Taken as no. If it
  replaces part of a hard decision, or makes an exception to one, it's reviewed as hard.
- **The spec gives no numbers.** The quiet period is 72 hours, so a weekend can't swallow it. A hard
  proposal needs two teammates, who with its author are a majority of five.

## Rules that must always hold
1. When I ask what governs a component, each topic has at most one answer.
2. Replacing part of my decision leaves the rest of it in force, and what was replaced stays on record.
3. No part of my decision is overridden unless I was called in to review that, or proposed it myself.
4. Silence never approves a proposal that's hard to reverse.
5. My silence never approves a proposal if I was away for all of its quiet period.
6. Nothing is approved while I object to it, and nobody else can answer in my name.
7. What we approved is never rewritten or lost.

# Small Team Decision Records

An HTTP service that approves engineering decisions according to how hard they are to undo, and
tracks which parts of older decisions remain in force.

## How it decides
A proposal makes *choices*. Each gives a value to a *topic*, such as `database`, for a *component*,
such as `/backend/billing`, and everything inside that. `/` is the whole system.

The most specific choice governs. A new choice replaces the one for the same topic and component,
and makes an exception to a wider one. Narrower ones stay as exceptions to it, unless it says
`"replaces_exceptions": true`. In all of these cases, the earlier decision's owner is called in as a
*required reviewer*, and finds the proposal in their inbox.

| `reviewed_as` | Approved at once by | Approved by silence |
|-|-|-|
| `easy` | Every required reviewer, and at least one teammate in all | After 72 hours, unless a required reviewer who hasn't answered was present for under 24 of them |
| `hard` | Every required reviewer, and at least two teammates in all | Never |

Any teammate's objection blocks a proposal. One that replaces or makes an exception to a hard
decision is reviewed as hard, and is a hard decision itself from then on. A wider one that leaves a hard
exception standing can still be easy. Once a proposal is reviewed as hard, it stays hard, whatever restarts
its review. Proposals, decisions and overlaps show what the author stated as
`reversal`, and what counts as `reviewed_as`. [NOTES.md](NOTES.md) has the finer rules.

An engineer is *present* whenever none of their absences covers them. A proposal's `away_throughout` lists
the required reviewers who haven't answered and fall short of 24 hours, going by the absences now recorded.

An *outage* is a stretch when the server is stopped, or its disk won't save changes. After one of over
an hour, each quiet period that was running when it began starts again, with a full 72 hours, and keeps
its approvals and objections. One of under 10 minutes, such as a deploy, changes nothing, and one in
between may do either. The first start on data from a version that didn't watch for outages counts as
following a long one. A server that's idle isn't in an outage.

## When memory is full
Memory is *full* once stored data takes 75% of `STET_MEMORY`. Quiet periods go on, and an objection still gets
200, however much the proposal overlaps. Only then, a comment is cut to its first 1,000 bytes, and the reply
leaves out `overlaps`. The same goes for an objection whose reply doesn't fit in the memory that's left. If the
shorter reply doesn't fit either, it also leaves out `away_throughout`, and any restart that isn't saved yet.
A reply always shows the comment as it was saved. Two limits remain:
- There may be no room to keep an objection's `idempotency-key` and reply, as when its comment has over about
  200 bytes. A repeat then objects again.
- Objections share the store's reserve with absences, sign-ins and an admin's changes. It ends at 77%, which a
  start with a lower `STET_MEMORY` can also pass. Objections may then get 507, so that counts as an outage. As
  with any outage, one of under an hour may leave quiet periods as they were, so send the objection again.

An ended choice takes up to 60% more memory than in the versions that didn't protect repeals. So if memory is
nearly full, raise `STET_MEMORY` before you upgrade from one of those.

## How a choice ends
**By repeal.** Propose `{"topic": "runtime", "component": "/billing", "repeal": true}`, with no `value` or
`until`. It gets 409 unless a choice is in force for exactly that topic and component. Once approved, it
ends the choice that's then there, if any. Narrower ones stay, unless it says `replaces_exceptions`. It's
reviewed as a replacement would be, and that overlap's `effect` is `repealed`. The choice that would take
over is `widened`, which calls in its owner but makes nothing hard.

If a repeal that was reviewed as hard ended the last choice for a topic and component, then proposing any value
there overlaps it. That proposal is hard, and calls in the repeal's present owner. The overlap has no `value`,
and its `effect` is `undone`. This covers exactly that component, so an easy choice for a wider or a narrower
one can still bring the value back by silence. An easy repeal is never overlapped, and undoing a repeal
doesn't change its decision's `status`.

**On a date.** Give a value an `until` in the future, as in `"until": "2030-06-01T00:00:00Z"`. The choice
expires at that moment with no review, even if it's hard, the server is stopped, or its disk or memory is
full. Exceptions inside it stay. To extend it, or make it permanent, propose it again. A new value counts
as an exception to each wider choice that's due to govern its component before it ends, so that one is
`narrowed`: its owner is called in, and its hardness counts. A proposal that's still open at its earliest
`until` has `lapsed`, and is treated like a withdrawn one. Expiry goes by the server's clock. So if that's set
back to before a choice's `until`, it governs again, unless its topic has had a decision since it expired.

Either way, the nearest wider choice takes over, if there is one, and what was replaced never comes back.
Open proposals that overlapped the choice start their review again. It stays on record, where `ended` is
`replaced`, `repealed` or `expired`. An expired one has no `replaced_by`, and its `replaced_at` is its
`until`. A decision's `status` counts each ended choice as replaced, and ignores its own repeals.

## What's about to change
If you're signed in, each topic in `GET /governing` has two more fields:
- `pending` lists the choices on that topic, in open proposals, whose component is the one that you asked
  for, is wider, or is inside it. That includes repeals, and proposals with an objection. The oldest proposal
  comes first, and one proposal's choices go by component. Only the first 20 are listed.
- `pending_count` says how many there are in all.

An entry has the choice's `component`, `value` or `repeal`, `until` and `replaces_exceptions`, and its
`proposal`'s id, `title`, `author`, `reviewed_as` and `quiet_until`. Each is shown, or left out, as in
`/proposals/:id`. A topic that has only pending choices there is listed too, with a null `governing`. A choice
stops being pending the moment that its proposal is approved, is withdrawn or lapses.

Open proposals are for the team alone. So without a token, you get neither field and no topic that's only
pending. A missing `pending_count` doesn't mean that nothing is pending. A token that's unknown or has ended
gets 401, as it does from `/inbox`.

## Running it
    stet build
    ADMIN_NAME=ann ADMIN_PASSWORD='a long password' tmp/main

It listens on `HOST`:`PORT` (127.0.0.1:8080), and saves its data in the folder `DATA` (data). In
another shell, have Ann invite Bo, make a decision with him, and ask what governs billing:

    api() { curl -s -H "Authorization: Bearer $1" "127.0.0.1:8080$2" "${@:3}"; }
    field() { python3 -c "import json, sys; print(json.load(sys.stdin)['$1'])"; }

    ann=$(curl -s 127.0.0.1:8080/login --json '{"name": "ann", "password": "a long password"}' | field token)
    code=$(api $ann /engineers --json '{"name": "bo"}' | field code)
    curl -s 127.0.0.1:8080/join --json '{"code": "'$code'", "password": "another password"}'
    bo=$(curl -s 127.0.0.1:8080/login --json '{"name": "bo", "password": "another password"}' | field token)

    id=$(api $ann /proposals --json '{"title": "One log format", "reversal": "easy",
      "choices": [{"topic": "logging", "component": "/backend", "value": "JSON lines"}]}' | field id)
    api $bo /proposals/$id/review -X PUT --json '{"stance": "approve"}'
    curl -s '127.0.0.1:8080/governing?component=/backend/billing'

## Routes
| Who | Route | What it does |
|-|-|-|
| Anyone | `GET /governing?component=&topic=` | For each topic, or just one: the `governing` choice, those it's an `exception_to`, the `exceptions` inside the component, and the latest `replaced` ones. The team also gets `pending` and `pending_count` |
| | `GET /replaced?component=&topic=` | All of the choices that have ended, latest first, even within a millisecond |
| | `GET /decisions/:id` | An approved proposal, and which of its choices remain in force |
| | `POST /join {code, password}`, `POST /login {name, password}`, `GET /healthz` | |
| The team | `POST /proposals {title, rationale?, reversal, choices}` | Makes a proposal, and shows what it overlaps and who is called in |
| | `GET /proposals?status=`, `GET /proposals/:id` | The status is `open`, `approved`, `withdrawn` or `lapsed` |
| | `GET /inbox` | The proposals that need the caller's answer |
| | `GET /expiring` | The temporary choices in force, each with its `topic`: soonest first, then by topic and component |
| | `PUT /proposals/:id/review {stance, comment?}` | The stance is `approve` or `object` |
| | `POST /proposals/:id/withdraw` | Is for its author |
| | `POST /absences {engineer?, from?, until}`, `GET /absences` | By default it's the caller's, and starts now. Times are RFC 3339 |
| | `DELETE /absences/:id` | Ends the caller's absence now, or cancels one that hasn't begun |
| | `GET /engineers`, `PUT /me/password {old_password, password}`, `POST /logout` | |
| An admin | `POST /engineers {name}` | Returns an invitation code to hand over |
| | `POST /engineers/:name/retire {successor}` | Closes an account, and hands its decisions on |

Lists, apart from `/engineers`, return `{items, next}`, and take `limit` (1 to 50) and `from` (the
last page's `next`). An error is `{error, message}`. A write to proposals or absences can be retried
safely with an `idempotency-key` header.

## What's proved, and what isn't
The numbers are those of the rules in [NOTES.md](NOTES.md). The proofs assume that the store works
as documented. They say nothing of a request that panics or runs out of time or room, which saves nothing.

**Proved of the functions that decide.** Reading a request for them, and turning their answers into a reply,
is only tested.
- A component covers just the paths that begin with all of its names, so `/api` doesn't cover `/api2`.
- Of a topic's choices in force that cover a component, exactly one is the most specific, and it governs (1).
- A choice never governs once the server's clock has reached its `until`, or after its repeal, and what it
  replaced doesn't come back (13).
- A decision changes nothing for a component that none of its choices covers, and only removes an
  exception if it asks to (2).
- Every decision that a proposal overlaps is found, and no other. Each comes with its cost and its present
  owner, however many people have retired in between.
- If a proposal would change what governs any component, the owner of what governs it now is a
  required reviewer, unless they're the author. If that decision was reviewed as hard, so is the
  proposal (3, 4, 11), even if it's a repeal (11). The same goes for the decision that's due to govern at
  any later time, as when an exception to it would be prolonged (3).
- If a topic and component have no stored choice, and their latest record is of a hard repeal, then a proposal of
  any value there is hard, and calls in the repeal's owner unless they're the author (12). That the records are
  in the right order, and which are marked as repealed, is only tested.
- An approval that was given before a decision passed never counts toward overriding it (3).
- If approving an open proposal now would change what governs a component, it's pending there, and is
  counted in `pending_count` (15). Nothing is pending once it's approved, is withdrawn or lapses.
- `governing` and `exceptions` only name decisions that made a choice there, and never a pending
  proposal (14). The values that they show, and `exception_to`, are only tested.
- Retiring someone leaves no open proposal of theirs, and no review of theirs on an open one.
- Whoever has room in their own quota can record anyone's absence, and that uses nobody else's (5).
- A proposal's *verdict*, which is whether it may be approved, follows the table in "How it decides". So
  nothing passes over an objection, silence never approves a hard proposal, and a required reviewer's silence
  never counts unless their recorded absences leave 24 hours of the quiet period (4, 5, 6).
- A working server saves the time each minute, as its *heartbeat*. A gap between heartbeats drops no review,
  and one of up to 55 minutes changes nothing. An expiry, a lapse or an upgrade in that gap has its usual effect.
- A review of someone else's open proposal is accepted until it lapses, and its stance is recorded. An
  objection leaves the proposal open (6).
- `/decisions/:id`, including its 404, doesn't depend on any unapproved proposal, review or absence (8).

**Proved of every route and job,** and also checked before each change is saved (`State.rules`):
- A proposal is never reworded or removed, and never changes once it's closed (7).
- A proposal that has been saved as hard stays hard, so silence never approves it (4).
- Nobody answers in another's name, or takes back the objection or proposal of someone who hasn't left (6).
- A proposal can only be approved or withdrawn before its earliest `until`, and never lapses before then.
- An approval has the verdict that it needs (4, 5, 6).
- An approval has at least the reviewers and the cost that its overlaps call for at that moment (3, 11).
  This is proved for data that began on a new server. For what an earlier version saved, it's only checked.
- A quiet period is never backdated, and begins again when a reviewer is added or an objection is
  lifted. So silence only approves a proposal that has had no objection, and has been waiting for
  each silent reviewer, for the last 72 hours by the server's clock (5).
- Silence never approves a proposal if a gap of over 55 minutes between heartbeats began in its quiet
  period (10). This holds from the first heartbeat on, if the clock isn't set back.
- An approval carries out all of its choices, and nothing else but an expiry changes what's in force (2, 7).
- A choice that has ended stays on record, and that record never changes. None is recorded as ended early (7).
- Only its engineer ends an absence, and the part that has passed stays (5).
- Only an admin hands someone's decisions to a successor, and that's final.

**Only checked at run time:** that a successor is someone else who hasn't left, that nobody retires
twice, that a choice in force comes from a closed proposal, and that a new proposal or replacement
doesn't reuse a key. The proofs above rely on these checks.

**Only tested:**
- That a valid proposal is accepted, and is approved as soon as it may be. Random histories, with
  repeals, expiries, outages, retirements and absences that end early, are played against a plain model.
  After each step they compare who is called in, the overlaps, the quiet periods, `/expiring`, what's pending,
  and what the public is told of governing choices, exceptions and ended ones.
- The order of ended choices, and that a withdrawn or lapsed proposal keeps the reviews that it last showed.
- That an objection is saved with memory full, and that memory past the store's reserve is an outage (17).
- That a proposal which turns hard because the clock was set back is saved as that (4). The next heartbeat
  does it, so it can turn easy again if the clock catches up before one is saved.
- That `/governing` refuses a token that it doesn't know (16), and shows a stranger nothing that's pending (8).
- Which choice a repeal widens, the word in `ended`, and that an expiry restarts only the reviews that
  overlapped it. That each route goes by the present time, so that an expiry or a lapse shows after a stop,
  or with the disk or memory full (13).
- The order of `pending`, its entries' fields and its limit. That it has the choices inside the component,
  and none from elsewhere or twice. That `/governing` gives the team all that's found, and pages a topic
  that's only pending (15).
- That a stop, or a full, failing or hung disk, leaves a gap between heartbeats, that an idle server
  leaves none, and that the new quiet period begins as the outage ends (10). That heartbeats go on with
  memory full has only been tried by hand.
- What the first start does to the open proposals that an earlier version saved (10, 11, 12).
- That `/governing` and `/replaced` tell a stranger nothing about unapproved proposals, reviews or
  absences (8). The server is run with and without each secret, and its public replies are compared. How
  long they take isn't.
- That only signed-in engineers propose and review, and that a leaver or a retired admin is kept out (9).
- The spelling of names, the inbox and the other replies, sign-in, races, crashes and disk faults.
- The limits. The scripts in test/ run the built server with full topics and the longest texts, with the
  deepest components, and with its memory full, when objections and absences still have to be saved.
  Those in slow/ are run by hand. One repeals 5,000 choices at once and lets 5,000 more expire, and the other
  undoes a hard repeal after 180,000 choices have ended.

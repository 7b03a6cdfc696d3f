# Small Team Decision Records

This HTTP service lets a small team make engineering decisions quickly, without quietly contradicting earlier
ones. It finds the decisions that a proposal overlaps, calls in their owners, and approves it according to how
hard it is to reverse. Anyone who can reach the server can ask what governs a part of the system.

## Try it
Build the server and start it, with Ann as its first admin:

    stet build
    ADMIN_NAME=ann ADMIN_PASSWORD='a long password' tmp/main

In another bash shell, have Ann invite Bo and make a decision with him. Then ask what governs billing.

    api() { curl -s -H "Authorization: Bearer $1" "127.0.0.1:8080$2" "${@:3}"; }
    field() { python3 -c "import json, sys; print(json.load(sys.stdin)['$1'])"; }

    ann=$(curl -s 127.0.0.1:8080/login --json '{"name": "ann", "password": "a long password"}' | field token)
    code=$(api $ann /engineers --json '{"name": "bo"}' | field code)
    curl -s 127.0.0.1:8080/join --json '{"code": "'$code'", "password": "another password"}'
    bo=$(curl -s 127.0.0.1:8080/login --json '{"name": "bo", "password": "another password"}' | field token)

    id=$(api $ann /proposals --json '{"title": "One log format", "reversal": "easy",
      "choices": [{"topic": "logging", "component": "/backend", "value": "JSON lines"}]}' | field id)
    api $bo /proposals/$id/review -X PUT --json '{"stance": "approve"}' | field status
    curl -s '127.0.0.1:8080/governing?component=/backend/billing' | python3 -m json.tool

That prints the following, with your own id and time:

    approved
    {
        "items": [
            {
                "topic": "logging",
                "governing": {
                    "component": "/backend",
                    "value": "JSON lines",
                    "decision": "06648773559ca880ec8204f8b8737115",
                    "title": "One log format",
                    "owner": "ann",
                    "approved_at": "2027-01-08T04:32:58.719Z"
                },
                "exception_to": [],
                "exceptions": [],
                "replaced": {
                    "items": [],
                    "next": null
                }
            }
        ],
        "next": null
    }

## Using it
[NOTES.md](NOTES.md) has the finer rules, and the limits on sizes and counts.

### How a proposal is approved
A proposal makes *choices*. Each gives a value to a *topic*, such as `database`, for a *component*,
such as `/backend/billing`, and everything inside that. `/` is the whole system.

The most specific choice governs. A new choice replaces the one for the same topic and component,
and makes an exception to a wider one. Narrower ones stay as exceptions to it, unless it says
`"replaces_exceptions": true`. In all of these cases it *overlaps* the earlier decision, whose owner is called
in as a *required reviewer*.

The author states a proposal's `reversal` as `easy` or `hard`, and `reviewed_as` shows how it counts. One that
replaces, repeals or makes an exception to a hard decision is hard too. Once it's hard, it stays hard.

| `reviewed_as` | Approved at once by | Approved by silence |
|-|-|-|
| `easy` | Every required reviewer, and at least one teammate in all | After a *quiet period* of 72 hours |
| `hard` | Every required reviewer, and at least two teammates in all | Never |

Any teammate's objection blocks a proposal. A required reviewer's silence only counts if their recorded absences
leave them 24 hours of the quiet period. `away_throughout` lists those who fall short and haven't answered.

### How a choice ends
**To repeal a choice,** propose `{"topic": "runtime", "component": "/billing", "repeal": true}`, with no `value`
or `until`. It's reviewed as a replacement would be. If it was hard, then proposing any value where it left
none is also hard, and calls in the repeal's owner. This covers exactly that component, so an easy choice for a
wider or a narrower one can still bring the value back by silence.

**To make a choice temporary,** give it a time in the future, as in `"until": "2030-06-01T00:00:00Z"`. It
expires at that moment with no review, even if it's hard. To extend it, or make it permanent, propose it again.
A proposal that's still open at its earliest `until` has `lapsed`, and is treated like a withdrawn one.

Either way, the nearest wider choice takes over, if there is one, and what was replaced never comes back. The
choice stays on record, where `ended` is `replaced`, `repealed` or `expired`.

### What's about to change
If you're signed in, each topic in `GET /governing` also has `pending`. That lists the first 20 choices in open
proposals whose component is the one that you asked for, is wider, or is inside it. `pending_count` says how
many there are in all.

Without a token you get neither field, so a missing `pending_count` doesn't mean that nothing is pending. A
token that's unknown or has ended gets 401.

### Routes
| Who | Route | What it does |
|-|-|-|
| Anyone | `GET /governing?component=&topic=` | For each topic, or just one: the `governing` choice, those it's an `exception_to`, the `exceptions` inside the component, and the latest `replaced` ones. The team also gets `pending` and `pending_count` |
| | `GET /replaced?component=&topic=` | All of the choices that have ended, latest first, even within a millisecond |
| | `GET /decisions/:id` | An approved proposal, and which of its choices remain in force |
| | `POST /join {code, password}`, `POST /login {name, password}`, `GET /healthz` | |
| The team | `POST /proposals {title, rationale?, reversal, choices}` | Makes a proposal, and shows what it overlaps and who is called in |
| | `GET /proposals?status=`, `GET /proposals/:id` | The status is `open`, `approved`, `withdrawn` or `lapsed` |
| | `GET /inbox` | The proposals that need the caller's answer |
| | `GET /expiring` | The temporary choices in force, each with its `topic`: soonest first, then by topic and component |
| | `PUT /proposals/:id/review {stance, comment?}` | The stance is `approve` or `object` |
| | `POST /proposals/:id/withdraw` | Is for its author |
| | `POST /absences {engineer?, from?, until}`, `GET /absences` | By default it's the caller's, and starts now. Times are RFC 3339 |
| | `DELETE /absences/:id` | Ends the caller's absence now, or cancels one that hasn't begun |
| | `GET /engineers`, `PUT /me/password {old_password, password}`, `POST /logout` | |
| An admin | `POST /engineers {name}` | Returns an invitation code to hand over |
| | `POST /engineers/:name/retire {successor}` | Closes an account, and hands its decisions on |

Lists, apart from `/engineers`, return `{items, next}`, and take `limit` (1 to 50) and `from` (the
last page's `next`). An error is `{error, message}`.

You can retry a write to proposals or absences if you send an `idempotency-key` header. A key lasts a day, so a
later retry acts again, and could lift an objection.

## Operating it
The server listens on `HOST`:`PORT` (127.0.0.1:8080), and saves its data in the folder `DATA` (data).
`/healthz` doesn't say whether changes can be saved.

Behind a proxy, callers share one address for sign-in limits until `STET_BEHIND_PROXY` is set. Set it to `https`
or `http`, whichever they use to reach the proxy.

### Outages and the clock
An *outage* is a stretch when the server is stopped, its disk won't save changes, or its memory is too full to
save any objection. Being idle isn't one. After an outage of over an hour, each quiet period that was running
when it began starts again, and keeps its approvals and objections. One of under 10 minutes, such as a deploy,
changes nothing, and one in between may do either.

A choice expires on time even in an outage, going by the server's clock. If that's set back to before a choice's
`until`, it governs again, unless its topic has had a decision since it expired.

### When memory is full
Memory is *full* once stored data takes 75% of `STET_MEMORY`. Quiet periods and expiries go on, and an objection
still gets 200, but its comment is cut to 1,000 bytes and its reply leaves out `overlaps`. These limits remain:
- Reading a proposal that has thousands of overlaps may get 503.
- There may be no room to keep an objection's `idempotency-key`, as when its comment has over about 200 bytes.
  A repeat then objects again.
- Objections share a reserve with absences, sign-ins and an admin's changes. It ends at 77%, which a start with
  a lower `STET_MEMORY` can also pass. Objections may then get 507, which is an outage. One of under an hour may
  leave quiet periods as they were, so send the objection again.

### Upgrading
An ended choice takes up to 60% more memory than in the versions that didn't protect repeals. If memory is nearly
full, raise `STET_MEMORY` before you upgrade from one of those.

The first start after a version that didn't watch for outages counts as following a long one. A proposal or a
choice that an earlier version turned from hard to easy stays easy, so propose it again as hard.

## What's proved, and what's only tested
`stet prove --thorough` checks the proofs, and `stet test --thorough --scripts` runs the tests. The numbers below
are those of the rules in [NOTES.md](NOTES.md). The proofs assume that the store works as documented. They say
nothing of a request that panics or runs out of time or room, which saves nothing.

### Proved of every route and job
These are also checked before each change is saved.
- A proposal is never reworded or removed, and never changes once it's closed (7). Once it's saved as hard, it
  stays hard (4).
- It can only be approved or withdrawn before its earliest `until`, and never lapses before then.
- Every approval follows the table in "How a proposal is approved". So nothing passes over an objection, silence
  never approves a hard proposal, and a required reviewer's silence needs their 24 hours (4, 5, 6).
- An approval has at least the reviewers and the hardness that its overlaps call for (3, 11). This is proved for
  data that began on a new server, and only checked for an earlier version's.
- Nobody answers in another's name, or takes back the objection or proposal of someone who hasn't left (6).
- Silence only approves a proposal that has had no objection, and has been waiting for each silent reviewer, for
  the last 72 hours by the server's clock (5).
- A working server saves a *heartbeat* each minute. Silence never approves a proposal if a gap of over 55 minutes
  between those began in its quiet period (10). This holds from the first one on, if the clock isn't set back.
- An approval carries out all of its choices, and nothing else but an expiry changes what's in force (2, 7).
- A choice that has ended stays on record, and that record never changes. None is recorded as ended early (7).
- Only its engineer ends an absence, and the part that has passed stays (5).
- Only an admin hands someone's decisions to a successor, and that's final.

### Proved of the functions that decide
Reading a request for them, and turning their answers into a reply, is only tested.
- Of a topic's choices in force that cover a component, exactly one is the most specific, and it governs (1). A
  component covers just the paths that begin with all of its names, so `/api` doesn't cover `/api2`.
- A choice never governs once the clock has reached its `until`, or after its repeal, and what it replaced
  doesn't come back (13).
- A decision changes nothing outside its components, and only removes an exception if it asks to (2).
- Every decision that a proposal overlaps is found, with its hardness and its present owner, and no other is.
- If a proposal would override what governs a component, or is due to later, that decision's owner is called in
  unless they're the author. If that decision is hard, so is the proposal (3, 11).
- The same goes for a value where there's no stored choice, and the latest record is of a hard repeal (12).
- An approval that was given before a decision passed never counts toward overriding it (3).
- If approving an open proposal would change what governs a component, `pending_count` includes it (15). Nothing
  is pending once it's closed.
- `governing` and `exceptions` only name decisions that made a choice there, and never a pending proposal (14).
- A review of someone else's open proposal is accepted until it lapses, and an objection leaves it open (6).
- Whoever has room in their own quota can record anyone's absence, and that uses nobody else's (5).
- Retiring someone leaves no open proposal of theirs, and no review of theirs on an open one.
- By itself, a gap between heartbeats drops no review, and one of up to 55 minutes changes nothing.
- `/decisions/:id`, including its 404, doesn't depend on any unapproved proposal, review or absence (8).

The proofs rely on a few checks at run time. The server checks that a successor is someone else who hasn't left,
that nobody retires twice, that a choice in force comes from a closed proposal, and that a new row has a new key.

### Only tested
- Random histories are played against a plain model. They check that a valid proposal is accepted and is approved
  as soon as it may be, which reviews start again, and which reviews a closed proposal keeps. They also check the
  values, fields and order in replies, and the order and kind of the records that rule 12 goes by.
- Tests of the whole server check that only the team proposes and reviews, and that leavers are kept out (9).
  They check that `/governing` refuses an unknown token (16), and that it and `/replaced` tell a stranger no
  secret (8), though how long those take isn't compared. They also cover names, paging, the inbox, sign-in,
  races, crashes and an earlier version's data.
- They check that a stop, a bad disk or memory past its reserve is an outage, and that idling isn't (10, 17). That
  heartbeats go on with memory full has only been tried by hand.
- They check that expiries and lapses show even when nothing can be saved (13).
- They check that a proposal which turns hard because the clock was set back is saved as hard (4). The next
  heartbeat does that, so it can turn easy again if the clock catches up first.
- The scripts in test/ run the built server at its limits, and check that objections and absences are saved with
  memory full (17). Those in slow/ are run by hand, and end up to 180,000 choices.

# Small Team Decision Records

An HTTP service that approves engineering decisions according to how hard they are to undo, and
tracks which parts of older decisions remain in force.

## How it decides
A proposal makes *choices*. Each gives a value to a *topic*, such as `database`, for a *component*,
such as `/backend/billing`, and everything inside that. `/` is the whole system.

The most specific choice governs. A new choice replaces the one for the same topic and component,
and makes an exception to a wider one. Narrower ones stay as exceptions to it, unless it says
`"replaces_exceptions": true`. In all of these cases, the earlier decision's owner is called in as a
*required reviewer*, and finds the proposal in their inbox.

| `reversal` | Approved at once by | Approved by silence |
|-|-|-|
| `easy` | Every required reviewer, and at least one teammate in all | After 72 hours, unless a required reviewer who hasn't answered was away for all of them |
| `hard` | Every required reviewer, and at least two teammates in all | Never |

Any teammate's objection blocks a proposal. One that replaces or makes an exception to a hard
decision is reviewed as hard. [NOTES.md](NOTES.md) has the finer rules and the open questions.

## Running it
    stet build
    ADMIN_NAME=ann ADMIN_PASSWORD='a long password' tmp/main

It listens on `HOST`:`PORT` (127.0.0.1:8080), and saves its data in the folder `DATA` (data). In
another shell, have Ann invite Bo, make a decision with him, and ask what governs billing:

    api() { curl -s -H "Authorization: Bearer $1" "127.0.0.1:8080$2" "${@:3}"; }
    field() { python3 -c "import json, sys; print(json.load(sys.stdin)['$1'])"; }

    ann=$(curl -s 127.0.0.1:8080/login --json '{"name": "ann", "password": "a long password"}' | field token)
    code=$(api $ann /engineers --json '{"name": "bo"}' | field code)
    curl -s 127.0.0.1:8080/join --json '{"code": "'$code'", "password": "another password"}'
    bo=$(curl -s 127.0.0.1:8080/login --json '{"name": "bo", "password": "another password"}' | field token)

    id=$(api $ann /proposals --json '{"title": "One log format", "reversal": "easy",
      "choices": [{"topic": "logging", "component": "/backend", "value": "JSON lines"}]}' | field id)
    api $bo /proposals/$id/review -X PUT --json '{"stance": "approve"}'
    curl -s '127.0.0.1:8080/governing?component=/backend/billing'

## Routes
| Who | Route | What it does |
|-|-|-|
| Anyone | `GET /governing?component=&topic=` | For each topic, or just one: the `governing` choice, those it's an `exception_to`, the `exceptions` inside the component, and the latest `replaced` ones |
| | `GET /replaced?component=&topic=` | All of the replaced choices, latest first |
| | `GET /decisions/:id` | An approved proposal, and which of its choices remain in force |
| | `POST /join {code, password}`, `POST /login {name, password}`, `GET /healthz` | |
| The team | `POST /proposals {title, rationale?, reversal, choices}` | Makes a proposal, and shows what it overlaps and who is called in |
| | `GET /proposals?status=`, `GET /proposals/:id` | The status is `open`, `approved` or `withdrawn` |
| | `GET /inbox` | The proposals that need the caller's answer |
| | `PUT /proposals/:id/review {stance, comment?}` | The stance is `approve` or `object` |
| | `POST /proposals/:id/withdraw` | Is for its author |
| | `POST /absences {engineer?, from?, until}`, `GET /absences` | By default it's the caller's, and starts now. Times are RFC 3339 |
| | `DELETE /absences/:id` | Ends the caller's absence now, or cancels one that hasn't begun |
| | `GET /engineers`, `PUT /me/password {old_password, password}`, `POST /logout` | |
| An admin | `POST /engineers {name}` | Returns an invitation code to hand over |
| | `POST /engineers/:name/retire {successor}` | Closes an account, and hands its decisions on |

Lists, apart from `/engineers`, return `{items, next}`, and take `limit` (1 to 50) and `from` (the
last page's `next`). An error is `{error, message}`. A write to proposals or absences can be retried
safely with an `idempotency-key` header.

## What's proved, and what isn't
**Proved,** of the functions that decide:
- Of a topic's choices that cover a component, exactly one is the most specific, and it governs.
- A decision changes nothing for a component that none of its choices covers.
- A choice never loses a component to a proposal without being reported as replaced or narrowed.
- The owner of each overlapped decision that was found is a required reviewer, unless they're the
  author, and a proposal is reviewed as hard if it says so or undoes part of a hard one.
- The verdict on a proposal is just what the table above says. So nothing passes over an objection,
  silence never approves a hard proposal, and a required reviewer's silence never counts if they were
  away throughout. Every stored absence of theirs is looked at.
- No route can erase the part of an absence that has passed.

The first three share the code's test of whether one component is inside another, which is only tested.

**Checked on every change** before it's saved (`State.rules`): proposals are never reworded or
removed, nobody answers in another's name or drops a teammate's objection, an approval has the
verdict and the reviewers that it needs, choices in force change only as a new decision says, and
replaced ones stay on record.

**Only tested:** gathering a proposal's overlaps from the stored topics, restarting reviews, and
waking a proposal on time, all against a plain model on random histories. So are the replies,
sign-in, retiring, races, crashes and disk faults. test/largest.py runs the built server with full
topics and the longest texts.

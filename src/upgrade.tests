// Starts on earlier_data/, which a scene saved with the last version that had no heartbeat. That
// version also took a decision to be as hard as its author had stated.
//
// Bo's "easy" pg16 has replaced Ann's hard choice of database for /backend. These are open, and
// were all reviewed as easy:
// - Ann's `ci / just`, whose quiet period ended while Ed was away
// - Bo's `database /backend mongo`
// - Di's `database /backend/search elastic`, with Cy's approval and Ed's objection
// - Ann's `logging / text`, which calls in Bo, and has Cy's approval
import server/scenarios { day, kill, start, wait }
import ./main
import ./scenes { approves, idle_for, signed_in, status_of }

with scenarios

const earlier_data = embed "earlier_data/"

data Open { just: Text, mongo: Text, elastic: Text, text: Text }

// The earlier version stopped at hour 74 of its scene.
fn after_upgrade(stopped_for: Duration, scene: fn(Open)) {
  scenarios.run(main.main, autostart: false, () => {
    for (name, bytes) in earlier_data { scenarios.write_file("data/{name}", bytes) }
    wait(74h + stopped_for)
    start([])

    list = signed_in("ann").get("/proposals?status=open")
    ids = List.filled_by(4, i => list.text_at("items.{i}.id"))
    scene(Open { just: ids[3], mongo: ids[2], elastic: ids[1], text: ids[0] })
  })
}

test "the first start on earlier data follows an outage" {
  stopped_for = each(1m, 80h)
  after_upgrade(stopped_for, (Open { just, text, .. }) => {
    ann = signed_in("ann")
    shown = ann.get("/proposals/{text}")
    expect shown.is_time_near("quiet_until", 72h) and shown.text_at("reviews.0.engineer") == "cy"
    expect ann.get("/proposals/{just}").is_time_near("quiet_until", -2h - stopped_for)

    idle_for(71h)
    expect status_of(ann, text) == "open"
    idle_for(2h)
    expect status_of(ann, text) == "approved" and status_of(ann, just) == "open"
  })
}

test "an open proposal to override what was reviewed as hard starts its review again, as hard" {
  after_upgrade(each(1m, 80h), (Open { mongo, elastic, .. }) => {
    ann = signed_in("ann")
    expect ann.get("/proposals/{mongo}").text_at("reviewed_as") == "hard"
    shown = ann.get("/proposals/{elastic}")
    expect shown.text_at("reviewed_as") == "hard"
    expect shown.int_at("reviews.size") == 1 and shown.text_at("reviews.0.stance") == "object"

    idle_for(7 * day)
    expect status_of(ann, mongo) == "open"
    expect approves(signed_in("cy"), mongo) == "open"
    expect approves(signed_in("di"), mongo) == "approved"
  })
}

test "an earlier version's choices are permanent, and those that are over were replaced" {
  after_upgrade(1m, _ => {
    ann = signed_in("ann")
    shown = ann.get("/governing?topic=database&component=/backend")
    expect shown.text_at("items.0.governing.value") == "pg16" and not shown.contains("until")
    expect shown.text_at("items.0.replaced.items.0.ended") == "replaced"
    expect shown.text_at("items.0.replaced.items.0.replaced_by")
      == shown.text_at("items.0.governing.decision")
    expect ann.get("/expiring").int_at("items.size") == 0
  })
}

// This was saved by the last version in which nothing overlapped a repeal. Bo's hard repeal has
// ended Ann's choices for /billing on db, queue and cache. Ed's easy choice of cache, which was
// proposed before all of those, then passed, and had an easy repeal. Di has an open proposal there
// on each topic, in that order. The first is easy, and the others are hard, with Bo's approval.
const earlier_repeals = embed "earlier_repeals/"

test "an earlier version's open proposals start their review again if they'd undo a hard repeal" {
  scenarios.run(main.main, autostart: false, () => {
    for (name, bytes) in earlier_repeals { scenarios.write_file("data/{name}", bytes) }
    wait(5m)
    start([])
    bo = signed_in("bo")
    list = bo.get("/proposals?status=open")
    (cache, queue, db) =
      (list.text_at("items.0.id"), list.text_at("items.1.id"), list.text_at("items.2.id"))
    for id in [db, queue] {
      shown = bo.get("/proposals/{id}")
      expect shown.text_at("reviewed_as") == "hard" and shown.json_at("waiting_for") == `["bo"]`
      expect shown.text_at("overlaps.0.effect") == "undone"
    }

    // That happens only once.
    expect approves(bo, queue) == "open"
    kill()
    start([])
    idle_for(7 * day)
    expect status_of(bo, db) == "open"
    for id in [queue, cache] { expect approves(signed_in("cy"), id) == "approved" }
  })
}

// What an outage does to quiet periods, on the whole server.
import runtime
import tasks
import server/scenarios { set_disk_fault, wait }
import ./conditions { Condition }
import ./scenes {
  Team, approves, goes_away, hour, idle_for, idle_until, objects, proposed, replacing_bos_choice,
  send_review, status_of, with_team,
}

with scenarios

test "a quiet period starts again after a long stop, even for the first request" {
  with_team((Team { ann, bo, cy, .. }) => {
    id = replacing_bos_choice(ann, bo)
    idle_for(1h)
    Condition.killed.last_for(80h)

    shown = send_review(cy, id, "approve")
    expect shown.text_at("status") == "open" and shown.json_at("waiting_for") == `["bo"]`
    expect shown.is_time_near("quiet_until", 72h)
    idle_for(71h)
    expect status_of(ann, id) == "open"
    idle_for(2h)
    expect ann.get("/proposals/{id}").text_at("approved_by") == "silence"
  })
}

test "a full disk approves nothing, and the approvals that were given before it still count" {
  with_team((Team { ann, bo, cy, .. }) => {
    id = replacing_bos_choice(ann, bo)
    idle_for(1h)
    expect approves(cy, id) == "open"
    idle_for(1h)
    set_disk_fault(:full)
    idle_for(1h)
    expect send_review(bo, id, "object").status() == 507
    idle_for(79h)
    set_disk_fault(:ok)
    idle_for(2h)

    shown = ann.get("/proposals/{id}")
    expect shown.text_at("status") == "open" and shown.text_at("reviews.0.engineer") == "cy"
    expect send_review(bo, id, "approve").text_at("approved_by") == "agreement"
  })
}

test "neither a short stop nor a lack of requests is an outage" {
  with_team((Team { ann, bo, .. }) => {
    id = replacing_bos_choice(ann, bo)
    idle_for(10h)
    Condition.killed.last_for(5m)
    idle_for(63h - 5m)
    expect ann.get("/proposals/{id}").text_at("approved_by") == "silence"
  })
}

test "short outages don't add up" {
  set_time_limit(120s)
  with_team((Team { ann, bo, .. }) => {
    id = replacing_bos_choice(ann, bo)
    for _ in 0..90 {
      Condition.killed.last_for(50m)
      wait(1s)
    }

    expect status_of(ann, id) == "approved"
  })
}

test "a stop of two hours is followed by a full quiet period" {
  with_team((Team { ann, bo, .. }) => {
    id = replacing_bos_choice(ann, bo)
    idle_for(10h)
    Condition.killed.last_for(2h)
    idle_for(71h)
    expect status_of(ann, id) == "open"
    idle_for(2h)
    expect status_of(ann, id) == "approved"
  })
}

test "a quiet period that ended before an outage doesn't start again" {
  with_team((Team { ann, bo, .. }) => {
    _ = goes_away(bo, -1h, 100h)
    id = replacing_bos_choice(ann, bo)
    stopped = each(110h, 72h + 5s)
    idle_for(stopped)
    Condition.killed.last_for(120h - stopped)
    idle_for(80h)

    shown = ann.get("/proposals/{id}")
    expect shown.text_at("status") == "open" and shown.json_at("waiting_for") == `["bo"]`
    expect shown.is_time_near("quiet_until", 72h - 200h)
  })
}

test "silence approves 72 hours after any long outage, and a short one changes nothing" {
  set_time_limit(5m)
  outage = each(Condition.all.filter(it => it is not :working))
  begins = each(30s, 40h, 72h - 30s)
  length = each(10m - 1s, 1h + 1s, 80h)
  with_team((Team { ann, bo, .. }) => {
    id = replacing_bos_choice(ann, bo)
    usual_end = Clock.now() + 72h
    idle_for(begins)
    outage.last_for(length)

    left = if length > 1h { 72h } else { usual_end - Clock.now() }
    if left > 0s {
      expect ann.get("/proposals/{id}").is_time_near("quiet_until", left)
      for list in ["/inbox", "/proposals", "/proposals?status=open"] {
        expect bo.get(list).is_time_near("items.0.quiet_until", left)
      }

      idle_for(left - 5s)
      expect status_of(ann, id) == "open"
    }

    idle_for(3m)
    expect ann.get("/proposals/{id}").text_at("approved_by") == "silence"
  })
}

test "a review that's saved in a full disk's reserve doesn't let silence count" {
  with_team((Team { ann, bo, cy, .. }) => {
    id = replacing_bos_choice(cy, bo)
    idle_for(72h - 10m)
    Condition.only_the_reserve.begin()
    idle_for(each(30m, 5h))
    expect approves(ann, id) == "open"
    idle_for(50m)
    Condition.only_the_reserve.end()

    idle_for(72h - 1m)
    expect status_of(ann, id) == "open"
  })
}

test "a disk that hangs for over an hour is an outage" {
  with_team((Team { ann, bo, .. }) => {
    id = replacing_bos_choice(ann, bo)
    idle_for(each(30s, 72h - 2m))

    // A sync may hold up this scene as well as the server, so this goes by the clock.
    length = each(1h + 1s, 3h)
    end = Clock.now() + length + 1m
    set_disk_fault(:slow(length))
    while Clock.now() < end { wait(1m) }
    set_disk_fault(:ok)
    wait(2m)  // The next heartbeat comes in this time, and a long wait's first jump would delay it.

    idle_for(72h - 3m)
    expect status_of(ann, id) == "open"
    idle_for(4m)
    expect status_of(ann, id) == "approved"
  })
}

test "reviews that race each other as an outage ends are kept, and nothing passes" {
  set_time_limit(120s)
  with_team((Team { ann, bo, cy, di, .. }) => {
    id = replacing_bos_choice(ann, bo)
    set_disk_fault(:full)
    wait(80h, jumps: 3)
    set_disk_fault(:ok)
    statuses = simulate(only: [], () => tasks.map_index(2, i => approves([cy, di][i], id)))
    expect statuses == ["open", "open"]

    idle_for(2m)
    shown = ann.get("/proposals/{id}")
    expect shown.text_at("status") == "open" and shown.int_at("reviews.size") == 2
  })
}

test "memory that's too full to save an objection is an outage" {
  with_team((Team { bo, cy, .. }) => {
    id = proposed(bo, "easy", ["db / pg"])
    idle_until(hour(70))
    runtime.simulate_memory_shortage(true)
    expect send_review(cy, id, "object").status() == 507
    idle_until(hour(73))

    runtime.simulate_memory_shortage(false)
    idle_until(hour(144))
    expect objects(cy, id) == "open"
  })
}

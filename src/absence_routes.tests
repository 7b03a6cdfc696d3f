import json
import server/scenarios { wait }
import ./scenes {
  Team, decided, goes_away, hour, idle_until, proposed, replacing_bos_choice, status_of, with_team,
}

with scenarios

test "ending an absence keeps the part that has passed" {
  with_team((Team { ann, bo, .. }) => {
    current = goes_away(bo, 0h, 100h)
    planned = goes_away(bo, 200h, 300h)
    wait(5h)
    expect ann.delete("/absences/{current}").status() == 403
    for id in [current, planned] { expect bo.delete("/absences/{id}").status() == 204 }

    shown = ann.get("/absences")
    expect shown.int_at("items.size") == 1 and shown.is_time_near("items.0.until", 0s)
    expect bo.delete("/absences/{current}").status() == 409
    expect bo.delete("/absences/{planned}").status() == 404
  })
}

test "an absence can be a teammate's, and has to end after it begins" {
  with_team((Team { ann, .. }) => {
    added = ann.post("/absences", `{"engineer":"Bo","until":"9999-12-31T23:59:59Z"}`)
    expect added.text_at("engineer") == "bo" and added.is_time_near("from", 0s)
    expect ann.post("/absences", `{"engineer":"zed","until":"2030-01-01T00:00:00Z"}`)
        .text_at("error")
      == "unknown_engineer"
    expect ann.post("/absences", `{"until":"2020-01-01T00:00:00Z"}`).text_at("error")
      == "empty_absence"
    expect ann.post("/absences", `{"until":"soon"}`).text_at("field") == "until"
  })
}

test "a teammate can't stop a reviewer from recording that they're away" {
  set_time_limit(120s)
  with_team((Team { ann, bo, cy, .. }) => {
    _ = decided(bo, "easy", ["db / pg"], [ann])
    long_ago = `{"engineer":"bo","from":"2000-01-01T00:00:00Z","until":"2000-01-02T00:00:00Z"}`
    for _ in 0..2_000 { expect cy.post("/absences", long_ago).status() == 201 }
    expect cy.post("/absences", long_ago).text_at("error") == "too_many_absences"

    expect bo.post("/absences", `{"until":"2030-01-01T00:00:00Z"}`).status() == 201
    id = proposed(cy, "easy", ["db / mysql"])
    wait(73h)
    expect status_of(cy, id) == "open"
  })
}

test "an absence's times are shown in RFC 3339, even if they're outside its years in UTC" {
  with_team((Team { ann, bo, .. }) => {
    always = `{"from":"0000-01-01T00:00:00+01:00","until":"9999-12-31T23:59:59-05:00"}`
    expect bo.post("/absences", always).status() == 201

    shown = ann.get("/absences")
    expect shown.text_at("items.0.until") == "9999-12-31T23:59:59.999Z"
    expect shown.text_at("items.0.from") == "0000-01-01T00:00:00.000Z"
  })
}

test "an absence that's recorded afterward doesn't undo an approval" {
  with_team((Team { ann, bo, cy, .. }) => {
    id = replacing_bos_choice(ann, bo)
    idle_until(hour(73))
    absence = json.object().put("engineer", "bo").put("from", hour(-1)).put("until", hour(100))
    expect cy.post("/absences", absence.finish()).status() == 201

    idle_until(hour(74))
    expect ann.get("/proposals/{id}").text_at("approved_by") == "silence"
    expect ann.get("/governing?component=/").text_at("items.0.governing.value") == "text"
  })
}

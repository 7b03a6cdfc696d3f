// The routes for absences. Anyone on the team can record one, as for a teammate who is ill, since
// it can only hold a proposal back. Only the engineer who is away can end it.
import error
import json { Json }
import time
import server/http { Request, Response, SignedIn }
import server/members { Members }
import server/verbs { Verbs }
import ./absences { Absence }
import ./accounts { active_engineer, name_of }
import ./paging { Page, Paging }
import ./state { database }
import ./workflow

pub fn add_routes(edit router: http.Router<Text>) {
  router.read("GET /absences", list)
  router.write("POST /absences", add)
  router.write("DELETE /absences/:id", end)
}

// A caller's UTC offset can take a time outside RFC 3339's years, and `time.format` keeps to those.
data AbsenceView is Json { id: Text, engineer: Text, from: Text, until: Text }

fn view(team: Members, id: Str, absence: Absence) -> AbsenceView {
  AbsenceView {
    id,
    engineer: name_of(team, absence.engineer),
    from: time.format(absence.from),
    until: time.format(absence.until),
  }
}

fn list(_: SignedIn<Text>, request: Request, wanted: Paging) -> Page<AbsenceView> {
  team = database.members()
  database.read(request, state => {
    rows = state.absences.all().reversed()
    page = rows.page(wanted.from, wanted.limit, (id, absence) => view(team, id, absence))
    Page { items: page.items, next: page.next }
  })
}

// By default it's the caller's, and begins now.
data NewAbsence is Json { engineer: Text? = none, from: Moment? = none, until: Moment }

fn add(caller: SignedIn<Text>, request: Request, new: NewAbsence) -> Response {
  database.write(request, caller, (state, tx) => {
    tx.allow_when_full()  // Quiet periods still end then, and an absence may hold one back.
    engineer = if new.engineer is some(name) {
      active_engineer(tx.members, name)
    } else {
      tx.user_id
    }

    from = new.from else tx.now
    error.check(from < new.until, "an absence has to end after it begins", code: "empty_absence")

    id = tx.new_id()
    absence = Absence { engineer, from, until: new.until }
    workflow.record_absence(edit state, tx, id, absence)
    http.json_of(201, view(tx.members, id, absence))
  })
}

fn end(caller: SignedIn<Text>, request: Request, id: Str) -> Response {
  database.write(request, caller, (state, tx) => {
    workflow.end_absence(edit state, tx, id)
    http.empty(204)
  })
}

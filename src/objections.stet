// Saves an objection, however short memory is. Quiet periods still end then, so one that was
// refused would pass for silence.
import error
import tasks
import server/http { Request, Response, SignedIn }
import server/saved_state { Tx }
import ./clock { read_time }
import ./memory_use
import ./proposal_views { view_as_given, view_in_detail }
import ./state { State, database }
import ./workflow

const max_comment_bytes_when_full = 1_000

pub fn save(caller: SignedIn<Text>, request: Request, id: Str, comment: Str) -> Response {
  is_full = memory_use.is_full()
  beginning = comment.first_bytes(max_comment_bytes_when_full)
  response = unless_out_of_memory(() => database.write(request, caller, (state, tx) => {
    record(edit state, edit tx, id, if is_full { beginning } else { comment })
    http.json_of(200, view_in_detail(state, tx.members, id, tx.now, lists_overlaps: not is_full))
  }))

  response else save_and_then_show(caller, id, beginning)
}

// A write builds its reply before it saves, and a request can't make a second one. So this is a
// plain change, which keeps no idempotency key.
fn save_and_then_show(caller: SignedIn<Text>, id: Str, comment: Str) -> Response {
  database.change(caller, (state, tx) => record(edit state, edit tx, id, comment))

  (saved, team, now) = (database.state(), database.members(), read_time())
  unless_out_of_memory(
    () => http.json_of(200, view_in_detail(saved, team, id, now, lists_overlaps: false))
  ) else http.json_of(200, view_as_given(team, id, error.found(saved.proposals.get(id))))
}

fn record(edit state: State, edit tx: Tx, id: Str, comment: Str) {
  tx.allow_when_full()
  workflow.review(edit state, tx, id, :object, comment)
}

// Without a task of its own, running out of memory would end the whole request.
fn unless_out_of_memory(respond: concurrent fn() -> Response fails error.Error) -> Response? {
  tasks.isolated(respond) catch failure {
    match failure {
      error.Error(refusal) => if refusal.cause is not :no_memory { fail refusal }
      tasks.StopReport(stop) => if stop.reason is not :memory {
        fail error.outcome_unknown("an objection was stopped", :unknown, :app)
      }
    }

    return none
  }
}

// The routes for proposals, which are for the team alone.
import json { Json }
import server/http { Request, Response, SignedIn }
import server/jobs
import server/verbs { Verbs }
import ./approval { Stance }
import ./clock { read_time }
import ./heartbeats
import ./objections
import ./paging { Page, PageSize, Paging, usual_page_size }
import ./proposal_views { ProposalView, view_as_given, view_for_list, view_in_detail }
import ./proposals { Status, Terms }
import ./restarts { caught_up }
import ./state { database }
import ./workflow

pub fn add_routes(edit router: http.Router<Text>) {
  router.read("GET /inbox", inbox)
  router.read("GET /proposals", list)
  router.read("GET /proposals/:id", show)
  router.write("POST /proposals", propose)
  router.write("POST /proposals/:id/withdraw", withdraw)
  router.write("PUT /proposals/:id/review", review)
  router.background(heartbeats.run)
  router.background(() => {
    jobs.when_due(database, state => state.proposals.times(it => it.wake_at), workflow.wake)
  })
}

data Listing is http.Query {
  status: Status? = none,
  from: Text = "",
  limit: PageSize = usual_page_size,
}

fn list(_: SignedIn<Text>, request: Request, wanted: Listing) -> Page<ProposalView> {
  team = database.members()
  now = read_time()
  database.read(request, state => {
    page = if wanted.status is some(status) {
      rows = state.proposals.all_with_key(it => it.status, status.name).reversed()
      rows.page(wanted.from, wanted.limit, (id, row) => {
        shown = view_for_list(state, team, id, row, now)
        if shown.status == status { shown } else { none }
      })
    } else {
      rows = state.proposals.all().reversed()
      rows.page(wanted.from, wanted.limit, (id, row) => view_for_list(state, team, id, row, now))
    }

    Page { items: page.items, next: page.next }
  })
}

// The open proposals that the caller has been called in to review, and hasn't answered, oldest
// first.
fn inbox(caller: SignedIn<Text>, request: Request, wanted: Paging) -> Page<ProposalView> {
  team = database.members()
  now = read_time()
  database.read(request, state => {
    rows = state.proposals.all_with_key(it => it.status, Status.open.name)
    page = rows.page(wanted.from, wanted.limit, (id, stored) => {
      proposal = caught_up(state, stored, now)
      if proposal.is_open() and proposal.round.awaited().has(caller.id) {
        view_as_given(team, id, proposal)
      } else {
        none
      }
    })

    Page { items: page.items, next: page.next }
  })
}

fn show(_: SignedIn<Text>, request: Request, id: Str) -> ProposalView {
  team = database.members()
  now = read_time()
  database.read(request, state => view_in_detail(state, team, id, now))
}

fn propose(caller: SignedIn<Text>, request: Request, terms: Terms) -> Response {
  database.write(request, caller, (state, tx) => {
    id = tx.new_id()
    workflow.propose(edit state, tx, id, terms)
    http.json_of(201, view_in_detail(state, tx.members, id, tx.now))
  })
}

fn withdraw(caller: SignedIn<Text>, request: Request, id: Str) -> Response {
  database.write(request, caller, (state, tx) => {
    workflow.withdraw(edit state, tx, id)
    http.json_of(200, view_in_detail(state, tx.members, id, tx.now))
  })
}

type Comment = Text where it.char_count() <= 2_000, "must be at most 2,000 characters"
data NewReview is Json { stance: Stance, comment: Comment = "" }

fn review(caller: SignedIn<Text>, request: Request, id: Str, new: NewReview) -> Response {
  if new.stance is :object { return objections.save(caller, request, id, new.comment) }
  database.write(request, caller, (state, tx) => {
    workflow.review(edit state, tx, id, :approve, new.comment)
    http.json_of(200, view_in_detail(state, tx.members, id, tx.now))
  })
}

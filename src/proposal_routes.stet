// The routes for proposals, which are for the team alone.
import json { Json }
import server/http { Created, Reply, Request, Response, SignedIn }
import server/verbs { Verbs }
import ./proposals { Terms }
import ./state { database }
import ./workflow

pub fn add_routes(edit router: http.Router<Text>) { router.write("POST /proposals", propose) }

data ProposalView is Json { id: Text, terms: Terms }

fn propose(caller: SignedIn<Text>, request: Request, terms: Terms) -> Response {
  database.write(request, caller, (state, tx) => {
    id = workflow.propose(edit state, edit tx, terms)
    Created(ProposalView { id, terms }).respond()
  })
}

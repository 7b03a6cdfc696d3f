// Proves that `GET /decisions/:id` doesn't depend on what's for the team alone. Nothing calls this.
// privacy_scenes.tests covers the other public routes, whose pages a proof can't compare.
import error
import server/members { Members }
import ../absences { Absence }
import ../approval { Round }
import ../decision_routes { DecisionView }
import ../proposals { Proposal }
import ../state { State }

pub type Secret = proposal(Text, Proposal) | round(Text, Round) | absence(Text, Absence)

// Saves a proposal that isn't approved, any proposal's reviews, or an absence. The cost that a
// decision was reviewed at is public.
fn save(edit state: State, secret: Secret) {
  match secret {
    :proposal(id, proposal) => {
      was_approved = state.proposals.get(id)?.status() == some(:approved)
      if not was_approved and proposal.status() is not :approved {
        state.proposals.put(id, proposal)
      }
    }
    :round(id, round) => {
      proposal = state.proposals.get(id) else return
      if not round.reviews.has(proposal.author) and round.cost == proposal.round.cost {
        state.proposals.put(id, Proposal { ..proposal, round })
      }
    }
    :absence(id, absence) => state.absences.put(id, absence)
  }
}

// A refusal could give a secret away too.
type Outcome = shown(DecisionView) | refused(error.Error)

fn outcome(state: State, team: Members, id: Str, now: Moment) -> Outcome {
  :shown(decision_routes.view(state, team, id, now) catch refusal { return :refused(refusal) })
}

pub fn a_decision_shows_no_secret(
  edit state: State,
  team: Members,
  id: Str,
  secret: Secret,
  now: Moment,
) -> ProofOnly<Bool> fails nothing {
  claim result

  before = outcome(state, team, id, now)
  save(edit state, secret)
  after = outcome(state, team, id, now)
  proof_only(identical(before, after))
}

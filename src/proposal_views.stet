// How proposals are shown to the team.
import json { Json }
import server/members { Members }
import ./accounts { name_of }
import ./approval { Basis, Cost, Stance }
import ./proposals { Proposal, Status }
import ./topics { Choice }

data ReviewView is Json { engineer: Text, stance: Stance, comment: Text, at: Moment }

pub data ProposalView is Json {
  id: Text,
  title: Text,
  rationale: Text,
  reversal: Cost,
  choices: List<Choice>,
  author: Text,
  proposed_at: Moment,
  status: Status,
  closed_at: Moment?,
  approved_by: Basis?,
  approvals_needed: Int,
  reviews: List<ReviewView>,
}

pub fn view(team: Members, id: Str, proposal: Proposal) -> ProposalView {
  round = proposal.round
  ProposalView {
    id,
    title: proposal.terms.title,
    rationale: proposal.terms.rationale,
    reversal: proposal.terms.reversal,
    choices: proposal.terms.choices,
    author: name_of(team, proposal.author),
    proposed_at: proposal.proposed_at,
    status: proposal.status(),
    closed_at: proposal.closing?.at,
    approved_by: proposal.closing?.basis,
    approvals_needed: round.cost.approvals_needed,
    reviews: round.reviews.map((engineer, review) => ReviewView {
      engineer: name_of(team, engineer),
      stance: review.stance,
      comment: review.comment,
      at: review.at,
    }),
  }
}

// How proposals are shown to the team.
import json { Json }
import server/members { Members }
import ./accounts { name_of }
import ./approval { Cost }
import ./proposals { Proposal, Status }
import ./topics { Choice }

pub data ProposalView is Json {
  id: Text,
  title: Text,
  rationale: Text,
  reversal: Cost,
  choices: List<Choice>,
  author: Text,
  proposed_at: Moment,
  status: Status,
  closed_at: Moment?,
}

pub fn view(team: Members, id: Str, proposal: Proposal) -> ProposalView {
  ProposalView {
    id,
    title: proposal.terms.title,
    rationale: proposal.terms.rationale,
    reversal: proposal.terms.reversal,
    choices: proposal.terms.choices,
    author: name_of(team, proposal.author),
    proposed_at: proposal.proposed_at,
    status: proposal.status(),
    closed_at: proposal.closing?.at,
  }
}

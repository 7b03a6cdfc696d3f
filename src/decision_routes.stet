// Approved decisions, and which of their parts remain in force. Anyone may read them.
import error
import json { Json }
import server/http { Anyone, Request }
import server/members { Members }
import server/verbs { Verbs }
import ./accounts { name_of }
import ./approval { Cost }
import ./endings
import ./spans { until_text }
import ./state { State, database }
import ./topics { Choice, Ending }

pub fn add_routes(edit router: http.Router<Text>) { router.read("GET /decisions/:id", show) }

pub type Force = in_force | partly_replaced | replaced

pub data ChoiceView is Json {
  topic: Text,
  component: Text,
  value: Text?,
  until: Text? = none,
  repeal: Bool? = none,
  ended: Ending? = none,
  replaced_by: Text? = none,
  replaced_at: Moment? = none,
  except_in: List<Text> = [],  // While it's in force, these parts have choices of their own.
}

pub data DecisionView is Json {
  id: Text,
  title: Text,
  rationale: Text,
  reversal: Cost,
  reviewed_as: Cost,
  author: Text,
  owner: Text,
  approved_at: Moment,
  status: Force,
  choices: List<ChoiceView>,
}

fn choice_view(state: State, id: Str, choice: Choice, now: Moment) -> ChoiceView {
  var shown = ChoiceView {
    topic: choice.topic,
    component: choice.component,
    value: choice.value,
    until: until_text(choice.until),
  }

  if choice.repeal {
    shown.repeal = true
  } else if endings.find(state, (choice.topic, choice.component, id), now) is some(record) {
    shown.ended = record.ended
    shown.replaced_by = record.by
    shown.replaced_at = record.at
  } else {
    shown.except_in = state.topics.read(
      choice.topic,
      topic => topic.exceptions(choice.component, now),
    ) else panic("a decision's topic isn't stored")
  }

  shown
}

fn force(choices: [ChoiceView]) -> Force {
  replaced = choices.count(choice => choice.ended is not none)
  if replaced == 0 {
    :in_force
  } else if replaced < choices.count(choice => choice.repeal is none) {
    :partly_replaced
  } else {
    :replaced
  }
}

// A proposal that isn't approved gets 404, since only the team may see it.
pub fn view(state: State, team: Members, id: Str, now: Moment) -> DecisionView {
  decision = error.found(state.proposals.get(id))
  closing = error.found(decision.closing)
  if closing.basis is none { fail error.not_found() }

  choices = decision.terms.choices.map(choice => choice_view(state, id, choice, now))
  DecisionView {
    id,
    title: decision.terms.title,
    rationale: decision.terms.rationale,
    reversal: decision.terms.reversal,
    reviewed_as: decision.round.cost,
    author: name_of(team, decision.author),
    owner: name_of(team, state.owner(decision.author)),
    approved_at: closing.at,
    status: force(choices),
    choices,
  }
}

fn show(_: Anyone, request: Request, id: Str) -> DecisionView {
  team = database.members()
  now = Clock.now()
  database.read(request, state => view(state, team, id, now))
}

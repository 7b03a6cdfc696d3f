// What governs a component, and the decisions behind that. Anyone may ask, without signing in.
import json { Json }
import server/http { Anyone, Request }
import server/members { Members }
import server/verbs { Verbs }
import ./accounts { name_of }
import ./components { Component, TopicName, covers }
import ./paging { Page, PageSize, usual_page_size }
import ./spans { until_text }
import ./state { State, database }
import ./topics { Ending, Ruling, Topic }

pub fn add_routes(edit router: http.Router<Text>) {
  router.read("GET /governing", governing)
  router.read("GET /replaced", replaced)
}

pub data RulingView is Json {
  component: Text,
  value: Text,
  until: Text? = none,
  decision: Text,
  title: Text,
  owner: Text,
  approved_at: Moment,
  ended: Ending? = none,
  replaced_by: Text? = none,
  replaced_at: Moment? = none,
}

fn ruling_view(state: State, team: Members, component: Str, ruling: Ruling) -> RulingView {
  shown = state.proposals.read(ruling.decision, decision => RulingView {
    component,
    value: ruling.value,
    until: until_text(ruling.until),
    decision: ruling.decision,
    title: decision.terms.title,
    owner: name_of(team, state.owner(decision.author)),
    approved_at: decision.closing?.at else panic("a ruling's decision is still open"),
  })

  shown else panic("a ruling's decision isn't stored")
}

pub data Answer {
  topic: Text,
  governing: RulingView?,  // This is none if the topic is only decided for parts of the component.
  exception_to: List<RulingView>,  // These are in force around it, nearest first.
  exceptions: List<RulingView>,  // These govern parts of the component.
  replaced: Page<RulingView>,
}

pub Answer is Json { writes_null = true }

// Returns none if the topic isn't decided for any of the component.
pub fn answer(
  state: State,
  team: Members,
  name: Str,
  topic: Topic,
  component: Str,
  now: Moment,
) -> Answer? {
  source = topic.source(component, now)
  inside = topic.exceptions(component, now)
  if source is none and inside.is_empty() { return none }

  around = topic.rulings.keys()
    .filter(other => covers(other, component) and source != some(other) and topic.has(other, now))
  Answer {
    topic: name,
    governing: source.map(at => ruling_view(state, team, at, topic.rulings[at])),
    exception_to: around
      .sorted_by(at => -at.size)
      .map(at => ruling_view(state, team, at, topic.rulings[at])),
    exceptions: inside.map(at => ruling_view(state, team, at, topic.rulings[at])),
    replaced: history(state, team, name, component, "", usual_page_size, now),
  }
}

// The ended rulings that were made for the component, around it or inside it, latest first.
pub fn history(
  state: State,
  team: Members,
  topic: Str,
  component: Str,
  from: Str,
  limit: Int,
  now: Moment,
) -> Page<RulingView> {
  rows = state.with_expiries(topic, now).all_by(it => it.time).under(topic).reversed()
  page = rows.page(from, limit, ((_, at, decision), replacement) => {
    if not covers(at, component) and not covers(component, at) { return none }
    shown = ruling_view(state, team, at, Ruling {
      value: replacement.value,
      decision,
      until: replacement.until,
    })

    RulingView {
      ..shown,
      ended: replacement.ended,
      replaced_by: replacement.by,
      replaced_at: replacement.at,
    }
  })

  Page { items: page.items, next: page.next }
}

data Question is http.Query {
  component: Component,
  topic: TopicName? = none,
  from: Text = "",
  limit: PageSize = usual_page_size,
}

fn governing(_: Anyone, request: Request, asked: Question) -> Page<Answer> {
  team = database.members()
  now = Clock.now()
  database.read(request, state => {
    all = state.topics.all()
    rows = if asked.topic is some(name) { all.from(name).through(name) } else { all }
    page = rows.page(
      asked.from,
      asked.limit,
      (name, topic) => answer(state, team, name, topic, asked.component, now),
    )
    Page { items: page.items, next: page.next }
  })
}

data HistoryQuestion is http.Query {
  component: Component,
  topic: TopicName,
  from: Text = "",
  limit: PageSize = usual_page_size,
}

// The later pages of an answer's `replaced`.
fn replaced(_: Anyone, request: Request, asked: HistoryQuestion) -> Page<RulingView> {
  team = database.members()
  now = Clock.now()
  database.read(
    request,
    state => history(state, team, asked.topic, asked.component, asked.from, asked.limit, now),
  )
}

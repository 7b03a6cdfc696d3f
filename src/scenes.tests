// Steps for the tests that run the real server on a simulated network, disk and clock.
import json
import server/scenarios { Reply, TestClient, anonymous, as_user, wait }
import ./main

pub fn with_server(scene: fn()) {
  scenarios.run(main.main, settings: ["ADMIN_NAME=ann", "ADMIN_PASSWORD=ann password"], scene)
}

pub fn signed_in(name: Str) -> TestClient {
  login = json.object().put("name", name).put("password", "{name} password").finish()
  as_user(name).with_login(anonymous().post("/login", login))
}

pub fn send_invite(admin: TestClient, name: Str) -> Reply {
  admin.post("/engineers", json.object().put("name", name).finish())
}

pub fn accept(code: Str, name: Str) -> Reply {
  anonymous()
    .post("/join", json.object().put("code", code).put("password", "{name} password").finish())
}

pub fn add_engineer(admin: TestClient, name: Str) -> TestClient {
  expect accept(send_invite(admin, name).text_at("code"), name).status() == 204
  signed_in(name)
}

// A choice is written as "topic component value", or "topic component repeal". It may go on with
// "replaces_exceptions", or with "until" and a time.
fn choice_json(choice: Str) -> Text {
  words = choice.words().list()
  var body = json.object().put("topic", words[0]).put("component", words[1])
  body = if words[2] == "repeal" { body.put("repeal", true) } else { body.put("value", words[2]) }
  if words.has("replaces_exceptions") { body = body.put("replaces_exceptions", true) }
  if words.find("until") is some(at) { body = body.put("until", words[at + 1]) }
  body.finish()
}

pub fn terms(reversal: Str, choices: [Str]) -> Text {
  items = choices.map(choice_json)
  `{"title":"A plan","reversal":"` + reversal + `","choices":[` + items.join(",") + "]}"
}

// Returns the new proposal's id.
pub fn proposed(author: TestClient, reversal: Str, choices: [Str]) -> Text {
  author.post("/proposals", terms(reversal, choices)).text_at("id")
}

pub data Team { ann: TestClient, bo: TestClient, cy: TestClient, di: TestClient, ed: TestClient }

// Ann is the admin.
pub fn new_team() -> Team {
  ann = signed_in("ann")
  others = ["bo", "cy", "di", "ed"].map(name => add_engineer(ann, name))
  Team { ann, bo: others[0], cy: others[1], di: others[2], ed: others[3] }
}

pub fn with_team(scene: fn(Team)) { with_server(() => scene(new_team())) }

pub fn send_review(reviewer: TestClient, id: Str, stance: Str) -> Reply {
  reviewer.put("/proposals/{id}/review", json.object().put("stance", stance).finish())
}

// These two return the proposal's status afterward.
pub fn approves(reviewer: TestClient, id: Str) -> Text {
  send_review(reviewer, id, "approve").text_at("status")
}

pub fn objects(reviewer: TestClient, id: Str) -> Text {
  send_review(reviewer, id, "object").text_at("status")
}

// Makes a proposal, has the reviewers approve it, and returns its id.
pub fn decided(author: TestClient, reversal: Str, choices: [Str], reviewers: [TestClient]) -> Text {
  id = proposed(author, reversal, choices)
  expect reviewers.map(reviewer => approves(reviewer, id)).last() == some("approved")
  id
}

// Has Bo make an easy choice, and returns the id of an easy proposal to replace it.
pub fn replacing_bos_choice(author: TestClient, bo: TestClient) -> Text {
  _ = decided(bo, "easy", ["logging / json"], [author])
  proposed(author, "easy", ["logging / text"])
}

// Lets time pass with the server running. A plain `wait` of several days moves the clock by over an
// hour at a time, which the server can't tell from having been stopped.
pub fn idle_for(time: Duration) { wait(time, jumps: time / 45m + 1) }

// A wait drops any part of a millisecond, so without the extra one it would end too soon.
pub fn idle_until(moment: Moment) { idle_for(moment - Clock.now() + 1ms) }

// Hour 0 is just before a scene begins.
pub fn hour(count: Int) -> Moment { Moment.from_seconds(1_803_891_600) + 1h * count }

// Records an absence between these times from now, and returns its id.
pub fn goes_away(engineer: TestClient, from: Duration, until: Duration) -> Text {
  now = Clock.now()
  goes_away_between(engineer, now + from, now + until)
}

pub fn goes_away_between(engineer: TestClient, from: Moment, until: Moment) -> Text {
  body = json.object().put("from", "{from}").put("until", "{until}").finish()
  engineer.post("/absences", body).text_at("id")
}

pub fn status_of(engineer: TestClient, id: Str) -> Text {
  engineer.get("/proposals/{id}").text_at("status")
}

pub fn send_retire(admin: TestClient, name: Str, successor: Str) -> Reply {
  admin.post("/engineers/{name}/retire", json.object().put("successor", successor).finish())
}

// Begins with Ann's `runtime / node20` in force.
pub fn with_node20(scene: fn(Team)) {
  with_team(team => {
    _ = decided(team.ann, "easy", ["runtime / node20"], [team.ed])
    scene(team)
  })
}

pub fn runtime_of(component: Str) -> Text {
  anonymous()
    .get("/governing?topic=runtime&component={component}")
    .text_at("items.0.governing.value")
}

// A line for each item of the reply's list at `path`, which has these fields with spaces between.
pub fn listed(shown: Reply, path: Str, fields: [Str]) -> List<Text> {
  List.filled_by(shown.int_at("{path}.size"), i => {
    fields.map(field => shown.text_at("{path}.{i}.{field}")).join(" ")
  })
}

// Each overlap of an open proposal, as "value effect", in alphabetical order.
pub fn effects(shown: Reply) -> List<Text> {
  listed(shown, "overlaps", ["value", "effect"]).sorted()
}

// A proposal's required reviewers, in alphabetical order.
pub fn called_in(shown: Reply) -> List<Text> {
  json.decode<List<Text>>(shown.json_at("required_reviewers")).sorted()
}

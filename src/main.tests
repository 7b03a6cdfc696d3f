// These tests run the real server on a simulated network, disk and clock.
import json
import server/scenarios { Reply, TestClient, anonymous, as_user }

fn with_server(scene: fn()) { scenarios.run(main, scene) }

fn join(name: Str) -> TestClient {
  as_user(name).with_login(anonymous().post("/join", "name={name}&password={name}+password", :form))
}

// Each choice is written as "topic component value".
fn terms(reversal: Str, choices: [Str]) -> Text {
  items = choices.map(choice => {
    words = choice.words().list()
    json.object().put("topic", words[0]).put("component", words[1]).put("value", words[2]).finish()
  })

  `{"title":"A plan","reversal":"` + reversal + `","choices":[` + items.join(",") + "]}"
}

test "a proposal needs an engineer, a cost, and choices that make sense" with scenarios {
  with_server(() => {
    ann = join("ann")
    expect anonymous().post("/proposals", terms("easy", ["db / pg"])).status() == 401
    expect ann.post("/proposals", terms("easy", ["db / pg", "db /api redis"])).status() == 201

    expect ann.post("/proposals", terms("free", ["db / pg"])).text_at("field") == "reversal"
    expect ann.post("/proposals", terms("easy", [])).text_at("field") == "choices"
    expect ann.post("/proposals", terms("easy", ["DB / pg"])).text_at("field") == "choices[0].topic"
    expect ann.post("/proposals", terms("easy", ["db /api/ pg"])).text_at("field")
      == "choices[0].component"
    expect ann.post("/proposals", terms("easy", ["db / pg", "db / mysql"])).text_at("error")
      == "repeated_choice"
  })
}

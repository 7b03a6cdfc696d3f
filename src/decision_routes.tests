import server/scenarios { anonymous }
import ./scenes { Team, approves, decided, proposed, terms, with_team }

with scenarios

test "a decision shows which of its parts remain in force" {
  with_team((Team { ann, bo, .. }) => {
    first = decided(ann, "easy", ["db /api pg", "db /web pg"], [bo])
    _ = decided(bo, "easy", ["db /api/sessions redis"], [ann])
    expect anonymous().get("/decisions/{first}").text_at("status") == "in_force"

    second = decided(bo, "easy", ["db /web sqlite"], [ann])
    shown = anonymous().get("/decisions/{first}")
    expect shown.text_at("status") == "partly_replaced"
    expect shown.json_at("choices.0.except_in") == `["/api/sessions"]`
    expect shown.text_at("choices.1.replaced_by") == second

    sweep = terms("easy", ["db / mysql replaces_exceptions"])
    expect approves(ann, bo.post("/proposals", sweep).text_at("id")) == "approved"
    expect anonymous().get("/decisions/{first}").text_at("status") == "replaced"
    expect anonymous()
        .get("/governing?component=/api/sessions")
        .int_at("items.0.replaced.items.size")
      == 2
  })
}

test "a proposal that's open or withdrawn isn't public" {
  with_team((Team { ann, .. }) => {
    id = proposed(ann, "easy", ["db / pg"])
    expect anonymous().get("/decisions/{id}").status() == 404
    expect ann.post("/proposals/{id}/withdraw", "").status() == 200
    expect anonymous().get("/decisions/{id}").status() == 404
  })
}

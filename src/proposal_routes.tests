import server/scenarios { anonymous }
import ./scenes { signed_in, terms, with_server }

with scenarios

test "a proposal needs an engineer, a cost, and choices that make sense" {
  with_server(() => {
    ann = signed_in("ann")
    expect anonymous().post("/proposals", terms("easy", ["db / pg"])).status() == 401
    expect ann.post("/proposals", terms("easy", ["db / pg", "db /api redis"])).status() == 201

    expect ann.post("/proposals", terms("free", ["db / pg"])).text_at("field") == "reversal"
    expect ann.post("/proposals", terms("easy", [])).text_at("field") == "choices"
    expect ann.post("/proposals", terms("easy", ["DB / pg"])).text_at("field") == "choices[0].topic"
    expect ann.post("/proposals", terms("easy", ["db /api/ pg"])).text_at("field")
      == "choices[0].component"
    expect ann.post("/proposals", terms("easy", ["db / pg", "db / mysql"])).text_at("error")
      == "repeated_choice"
  })
}

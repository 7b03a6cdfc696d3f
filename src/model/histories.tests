// Plays random histories on the workflow and the plain model, and compares them after each step.
import random
import server/saved_state
import ../state { State }
import ./comparisons { expect_the_same }
import ./plain { Model, moment }
import ./steps { answer, break_down, come_back, go_away, hire, pass_a_day, propose, retire }

test "any history gives the same approvals and answers as the plain model" (seed: u32) {
  set_time_limit(120s)
  var state = State {}, model = Model {}, rng = random.new(seed)
  var accounts = saved_state.fake_tx("", moment(0))
  for _ in 0..5 { hire(edit accounts, edit model) }
  for _ in 0..78 {
    engineer = model.team[rng.below(model.team.size)]
    open = model.open_plans()
    match rng.below(13) {
      0..=1 => if open.size < 6 { propose(edit state, edit model, edit rng, engineer) }
      2..=4 => if rng.choice(open) is some(at) {
        answer(edit state, edit model, at, engineer, rng.below(5) > 0)
      }
      5..=6 => go_away(edit state, edit model, edit rng, engineer)
      7 => come_back(edit state, edit model, edit rng)
      8 => if engineer != model.team[0] {
        hire(edit accounts, edit model)
        retire(edit state, edit model, edit rng, engineer)
      }
      9 => break_down(edit state, edit model, 24 * (1 + rng.below(4)))
      else => pass_a_day(edit state, edit model)
    }

    expect_the_same(state, accounts.members, model)
  }
}

// In the test above, a hard choice seldom ends while a rival to it is open.
test "a busy history of a few components matches the plain model too" (seed: u32) {
  set_time_limit(120s)
  var state = State {}, model = Model { place_count: 2, hard_odds: 3 }, rng = random.new(seed)
  var accounts = saved_state.fake_tx("", moment(0))
  for _ in 0..5 { hire(edit accounts, edit model) }
  for _ in 0..50 {
    engineer = model.team[rng.below(model.team.size)]
    match rng.below(12) {
      0..=3 => propose(edit state, edit model, edit rng, engineer)
      4..=6 => if rng.choice(model.open_plans()) is some(at) {
        for other in model.team.filter(it => it != model.plans[at].author) {
          if model.plans[at].status is :open and rng.below(4) > 0 {
            answer(edit state, edit model, at, other, true)
          }
        }
      }
      7 => if engineer != model.team[0] {
        hire(edit accounts, edit model)
        retire(edit state, edit model, edit rng, engineer)
      }
      8..=9 => break_down(edit state, edit model, 24 * (1 + rng.below(8)))
      else => pass_a_day(edit state, edit model)
    }

    expect_the_same(state, accounts.members, model)
  }
}

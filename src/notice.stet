// When a quiet period may begin, so that silence only counts after a fair chance to speak.
import ./absences { Absence }
import ./approval { Round }

// Whether `round` may be saved at `now`, in place of `earlier`. Its quiet period has to begin
// at `now`, unless it's carried over and nobody has a new reason to answer.
pub fn gives_time_to_answer(round: Round, earlier: Round?, now: Moment) -> Bool {
  if round.quiet_from == now { return true }
  was = earlier else return false
  round.quiet_from == was.quiet_from
    and round.cost == was.cost
    and round.reviewers.all(reviewer => was.reviewers.has(reviewer))
    and was.reviews.all((engineer, review) => {
      round.reviews.get(engineer) is some(latest)
        and (review.stance is :approve or latest.stance is :object)
    })
}

// A proposal's round, as one change saved it.
pub data SavedRound { round: Round, at: Moment }

// If silence approves a proposal, then for all of the last 72 hours it has been easy, has had no
// objection, and has been in the inbox of each reviewer whose silence counts. `history` is each
// version of its round, in order.
pub proof fn silence_follows_72_hours_of_notice(
  history: [SavedRound],
  away: [Absence],
  now: Moment,
) {
  require not history.is_empty(), gave_time_to_answer(history)

  spec last = history[history.size - 1].round
  claim if last.verdict(away, now) == some(:silence) {
    any first in 0..history.size {
      now - history[first].at >= 72h and is_undisturbed(history, first)
    }
  }

  spec first = quiet_start(history)
  prove history[first].at <= last.quiet_from and is_undisturbed(history, first)
}

spec fn gave_time_to_answer(history: [SavedRound]) -> Bool {
  every i, saved in history {
    gives_time_to_answer(saved.round, if i == 0 { none } else { history[i - 1].round }, saved.at)
  }
}

// Whether each version from `first` on asked for all that the last one does.
spec fn is_undisturbed(history: [SavedRound], first: Int) -> Bool {
  require 0 <= first < history.size

  every i in first..history.size {
    asks_as_much(history[i].round, history[history.size - 1].round)
  }
}

spec fn asks_as_much(earlier: Round, later: Round) -> Bool {
  earlier.cost == later.cost
    and (every reviewer in later.reviewers { earlier.reviewers.has(reviewer) })
    and every engineer, review in earlier.reviews {
      later.reviews.get(engineer) is some(latest)
        and (review.stance is :approve or latest.stance is :object)
    }
}

// The version that began the last one's quiet period.
spec fn quiet_start(history: [SavedRound]) -> Int {
  require not history.is_empty(), gave_time_to_answer(history)
  claim 0 <= result < history.size
    and history[result].at == history[history.size - 1].round.quiet_from
    and is_undisturbed(history, result)

  last = history.size - 1
  if history[last].round.quiet_from == history[last].at {
    last
  } else {
    quiet_start(history[..last])
  }
}

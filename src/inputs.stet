// Holds what a member sends to a challenge's terms, and fails with a 4xx if it can't be taken.
import error
import ./mischief { is_within_budget, Schedule }
import ./state { State }
import ./tables { Design, Written }
import ./terms { Terms }

// Returns the terms of a challenge that still takes designs and attacks.
pub fn open_terms(state: State, challenge: Str) -> Terms {
  terms = error.found(state.challenges.get(challenge)).terms
  if state.calendar(challenge).status() is not :open {
    fail error.conflict("this challenge's last night has begun", code: "closed")
  }

  terms
}

pub fn design(terms: Terms, written: Written) -> Design {
  tables.parse(terms, written) catch mistake {
    refusal = error.bad_request(mistake.problem.message, code: "bad_row")
    fail error.with_field(refusal, "{mistake.side.name}[{mistake.line}]")
  }
}

pub fn check_budget(terms: Terms, tricks: Schedule) {
  if not is_within_budget(terms, tricks) {
    reason: error.Sentence =
      "has more tricks than the challenge's budget, or one that's later than its max_delay"
    fail error.with_field(error.bad_request(reason, code: "over_budget"), "tricks")
  }
}

// Lets a member try any tables against any schedule. Nothing is saved.
import error
import json { Json }
import server/http { Request, SignedIn }
import server/verbs { Verbs }
import ./inputs
import ./mischief { Schedule }
import ./state { database }
import ./tables { Lines, Written }
import ./traces { Trace }

pub fn add_routes(edit router: http.Router<Text>) {
  router.read("POST /challenges/:challenge/practice", practice)
}

data Practice is Json { sender: Lines, receiver: Lines, tricks: Schedule = [] }

fn practice(_: SignedIn<Text>, request: Request, challenge: Str, wanted: Practice) -> Trace {
  terms = error.found(database.state().challenges.get(challenge)).terms
  design = inputs.design(terms, Written { sender: wanted.sender, receiver: wanted.receiver })
  inputs.check_budget(terms, wanted.tricks)
  request.compute(() => traces.of(terms, design, wanted.tricks))
}

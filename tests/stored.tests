// Reading a policy that a caller has stored as JSON.

import json { Json }
import ./helpers { Sample, given }

data Stored { policy: Sample }

Stored is Json

const stored = `{"policy":{"group":{"name":"team","method":"rejection_first","members":[{"rule":{"name":"size","effect":"reject","when":{"fact":"b"},"duties":["warn"]}}],"fallback":"accept"}}}`

test "a stored policy keeps its fallback" {
  decision = json.decode_strict<Stored>(stored).policy.decide(given("", "b"))
  expect decision.verdict == :accept and decision.trace[0].fell_back
}

test "only a strict reader notices a misspelt fallback" {
  misspelt = stored.replace("fallback", "fall_back")
  expect json.decode_strict<Stored>(misspelt) fails json.Error { .. }
  expect json.decode<Stored>(misspelt).policy.decide(given("", "b")).verdict == :not_applicable
}

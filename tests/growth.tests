// Checks that the work grows no faster than the policy does. A test counts work and not real time,
// so these limits give the same result on any machine.

import tasks
import verdicts { Condition, Policy, Rule }

type Sample = Policy<Int, Int>

const levels = 20_000

// This is several times what the calls need, and far less than quadratic work would.
const allowance = tasks.Limits { cpu: :total(levels * 3us) }

test "a condition that was joined one part at a time is decided quickly when its facts are missing" {
  var when = Condition<Int>.always
  for fact in 0..levels { when = :all_of([:fact(fact), when]) }

  policy: Sample = :rule(Rule { name: "joined", effect: :reject, when })
  missing = tasks.isolated(limits: allowance, () => policy.decide(Map()).missing)
  expect missing == List.filled_by(levels, at => levels - 1 - at)
}

// Each question's name says how `decided` answers it.
type Question = yes | no | gap | other_gap

fn decided(policy: Policy<Question>) -> Decision<Question> {
  policy.decide(Map.of_pairs([(Question.yes, true), (Question.no, false)]))
}

fn accept_if(question: Question) -> Policy<Question> {
  :rule(Rule { name: "accept if {question}", effect: :accept, when: :fact(question) })
}

fn reject_if(question: Question) -> Policy<Question> {
  :rule(Rule { name: "reject if {question}", effect: :reject, when: :fact(question) })
}

fn group(method: Method, take members: List<Policy<Question>>) -> Policy<Question> {
  :group(Group { name: "group", method, members })
}

test "a rule gives its effect only if its condition holds" {
  expect decided(accept_if(:yes)).verdict == :accept
  expect decided(reject_if(:yes)).verdict == :reject
  expect decided(accept_if(:no)).verdict == :not_applicable
  expect decided(reject_if(:no)).verdict == :not_applicable
}

test "a rule that can't be evaluated remembers its effect" {
  expect decided(accept_if(:gap)).verdict == :undetermined(:might_accept)
  expect decided(reject_if(:gap)).verdict == :undetermined(:might_reject)
}

test "a possible rejection in a nested group keeps the top from accepting" {
  inner = group(each(Method.all), [accept_if(:no), reject_if(:gap)])
  decision = decided(group(:rejection_first, [accept_if(:yes), inner]))
  expect decision.verdict == :undetermined(:might_do_either)
  expect decision.missing == [:gap]
}

test "a rejection behind an undetermined exception keeps the top from accepting" {
  inner = group(:first_applicable, [accept_if(:gap), reject_if(:yes)])
  expect decided(group(:rejection_first, [accept_if(:yes), inner])).verdict
    == :undetermined(:might_do_either)
}

test "a possible rejection that its own group overrules doesn't block the top" {
  inner = group(:acceptance_first, [reject_if(:gap), accept_if(:yes)])
  expect decided(group(:rejection_first, [inner])).verdict == :accept
}

test "missing facts are listed once each, in order, even if the verdict didn't need them" {
  members: List<Policy<Question>> = [
    reject_if(:yes),
    accept_if(:other_gap),
    reject_if(:gap),
    reject_if(:other_gap),
  ]
  expect decided(group(each(Method.all), members)).missing == [:other_gap, :gap]
}

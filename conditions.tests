type Question = yes | no | first_gap | second_gap

fn finding(condition: Condition<Question>) -> Finding<Question> {
  evaluate(condition, Map.of_pairs([(Question.yes, true), (Question.no, false)]))
}

test "a fact is looked up, and one that's absent is missing" {
  expect finding(:always) == :known(true)
  expect finding(:fact(:yes)) == :known(true)
  expect finding(:fact(:no)) == :known(false)
  expect finding(:fact(:first_gap)) == :unknown([:first_gap])
}

test "the negation of a missing fact isn't taken to be true" {
  expect finding(:negated(:fact(:no))) == :known(true)
  expect finding(:negated(:fact(:yes))) == :known(false)
  expect finding(:negated(:fact(:first_gap))) == :unknown([:first_gap])
}

test "all of nothing holds, and any of nothing doesn't" {
  expect finding(:all_of([])) == :known(true)
  expect finding(:any_of([])) == :known(false)
}

test "one part can settle a condition, even after a missing fact" {
  expect finding(:all_of([:fact(:first_gap), :fact(:no)])) == :known(false)
  expect finding(:any_of([:fact(:first_gap), :fact(:yes)])) == :known(true)
}

test "a condition that isn't settled lists every fact that it's waiting for" {
  both = Finding<Question>.unknown([:first_gap, :second_gap])
  expect finding(:all_of([:fact(:first_gap), :fact(:yes), :fact(:second_gap)])) == both
  expect finding(:any_of([:fact(:first_gap), :fact(:no), :fact(:second_gap)])) == both
}

test "a fact isn't listed if its part was settled without it" {
  settled = Condition<Question>.any_of([:fact(:first_gap), :fact(:yes)])
  expect finding(:all_of([settled, :fact(:second_gap)])) == :unknown([:second_gap])
}

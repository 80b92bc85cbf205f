const might_accept: Verdict = :undetermined(:might_accept)
const might_reject: Verdict = :undetermined(:might_reject)
const either: Verdict = :undetermined(:might_do_either)

test "a group in which nothing applies is not applicable" {
  method = each(Method.all)
  expect verdict_without_fallback(method, []) == :not_applicable
  expect verdict_without_fallback(method, [:not_applicable, :not_applicable]) == :not_applicable
}

test "a group passes on the verdict of the only member that has one" (verdict: Verdict) {
  expect verdict_without_fallback(each(Method.all), [:not_applicable, verdict, :not_applicable])
    == verdict
}

test "rejection first" {
  expect verdict_without_fallback(:rejection_first, [:accept, either, :reject]) == :reject
  expect verdict_without_fallback(:rejection_first, [might_accept, :accept]) == :accept
  expect verdict_without_fallback(:rejection_first, [:accept, might_reject]) == either
  expect verdict_without_fallback(:rejection_first, [:accept, either]) == either
  expect verdict_without_fallback(:rejection_first, [might_accept, might_reject]) == either
  expect verdict_without_fallback(:rejection_first, [might_reject, might_reject]) == might_reject
}

test "acceptance first" {
  expect verdict_without_fallback(:acceptance_first, [:reject, either, :accept]) == :accept
  expect verdict_without_fallback(:acceptance_first, [might_reject, :reject]) == :reject
  expect verdict_without_fallback(:acceptance_first, [:reject, might_accept]) == either
  expect verdict_without_fallback(:acceptance_first, [:reject, either]) == either
  expect verdict_without_fallback(:acceptance_first, [might_accept, might_accept]) == might_accept
}

test "first applicable ignores what follows the first accept or reject" {
  expect verdict_without_fallback(:first_applicable, [:not_applicable, :accept, :reject]) == :accept
  expect verdict_without_fallback(:first_applicable, [:reject, either, :accept]) == :reject
  expect verdict_without_fallback(:first_applicable, [might_accept, :accept, :reject])
    == might_accept
}

test "first applicable remembers what it might have fallen through to" {
  expect verdict_without_fallback(:first_applicable, [might_accept, :reject]) == either
  expect verdict_without_fallback(:first_applicable, [might_accept, :not_applicable, might_reject])
    == either
  expect verdict_without_fallback(:first_applicable, [might_reject, :reject]) == might_reject
}

test "exactly one is undetermined if two members apply, or might" {
  first = each(Verdict.accept, Verdict.reject, might_accept, might_reject, either)
  second = each(Verdict.accept, Verdict.reject, might_accept, might_reject, either)
  expect verdict_without_fallback(:exactly_one, [first, :not_applicable, second]) == either
}

test "a group in which nothing applies gives its fallback, if it has one" {
  method = each(Method.all)
  members = List.filled(each(0..3), Verdict.not_applicable)
  expect verdict_with_fallback(method, :accept, members) == :accept
  expect verdict_with_fallback(method, :reject, members) == :reject
  expect verdict_with_fallback(method, none, members) == :not_applicable
}

test "a fallback changes nothing once a member accepts or rejects" (
  method: Method,
  fallback: Effect,
  before: List<Verdict>,
  said: Effect,
  after: List<Verdict>,
) {
  members = before + [said.verdict()] + after
  expect verdict_with_fallback(method, fallback, members)
    == verdict_without_fallback(method, members)
  expect not falls_back(method, fallback, members)
}

test "a fallback only adds to the doubt while a member might say the opposite" {
  method = each(Method.all)
  expect verdict_with_fallback(method, :accept, [might_reject]) == either
  expect verdict_with_fallback(method, :reject, [might_accept]) == either
  expect verdict_with_fallback(method, each(Effect.all), [either]) == either
}

test "a group falls back past one member that could only agree" {
  method = each(Method.all)
  expect verdict_with_fallback(method, :accept, [:not_applicable, might_accept]) == :accept
  expect verdict_with_fallback(method, :reject, [might_reject, :not_applicable]) == :reject
}

test "a group falls back past several such members only if any one of them would settle it" {
  effect = each(Effect.all)
  doubt = Verdict.undetermined(effect.doubt())
  expect verdict_with_fallback(:rejection_first, effect, [doubt, doubt]) == effect.verdict()
  expect verdict_with_fallback(:acceptance_first, effect, [doubt, doubt]) == effect.verdict()
  expect verdict_with_fallback(:first_applicable, effect, [doubt, doubt]) == doubt
  expect verdict_with_fallback(:exactly_one, effect, [doubt, doubt]) == either
}

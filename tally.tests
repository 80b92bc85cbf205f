test "a tally gives the verdict of the members that are left in it" (
  method: Method,
  fallback: Effect?,
  members: List<Verdict>,
  removed: List<Verdict>,
) {
  var tally = Tally.filled(method, fallback, 0, :not_applicable)
  for member in removed + members { tally.add(member) }
  for member in removed { tally.remove(member) }
  if method is :first_applicable
      and members.find_where(member => member.is_decisive()) is some(at) {
    for member in members[at + 1..] { tally.remove(member) }
  }

  expect tally.verdict() == verdict_with_fallback(method, fallback, members)
  expect tally.is_conflict() == is_conflict(method, members)
}

// The inductions behind the laws on pending duties and needed facts.

part of proved

spec fn verdicts_of(members: [Sample], facts: Facts) -> [Verdict] {
  members.map(member => verdict_of(member, facts))
}

// Whether a part of a policy can go on to carry with this effect, once `more` is known.
spec fn comes_to_carry(
  policy: Sample,
  facts: Facts,
  more: Facts,
  standing: Standing,
  effect: Effect,
) -> Bool {
  verdict_of(policy, more) == effect.verdict()
    and not blocks_effect(standing, effect)
    and (not standing.carried or verdict_of(policy, facts) is :accept | :reject)
}

// A member that wins in the end was never blocked, and one that has won goes on winning.
proof fn winning_is_foreseen(
  method: Method,
  late: [Verdict],
  early: [Verdict],
  at: Int,
  effect: Effect,
) {
  require late.size == early.size
  require every other in 0..early.size { narrows(late[other], early[other]) }
  require combined(method, late) == effect.verdict()

  claim if wins(method, late, at) { not blocks(method, early, at, effect) } by { cases method }
  claim if wins(method, early, at) { wins(method, late, at) }

  combining_narrows(method, late, early)
}

proof fn members_narrow(members: [Sample], facts: Facts, more: Facts) {
  require extends(more, facts)

  claim every at in 0..members.size {
    narrows(verdict_of(members[at], more), verdict_of(members[at], facts))
  } by {
    verdict_narrows(members[at], facts, more)
  }
}

proof fn duty_is_foreseen(
  policy: Sample,
  facts: Facts,
  more: Facts,
  standing: Standing,
  effect: Effect,
  duty: Int,
) {
  require extends(more, facts), comes_to_carry(policy, facts, more, standing, effect)

  claim if duties_of(policy, more).has(duty) {
    (standing.carried and duties_of(policy, facts).has(duty))
      or is_pending(pending_of(policy, facts, standing), duty, effect.verdict())
  }

  match policy {
    :rule(rule) => answer_is_kept(rule.when, facts, more)
    :group(group) => first_duties_are_foreseen(
      group.members.size, group.method, group.members, facts, more, standing, effect, duty,
    )
  }
}

proof fn first_duties_are_foreseen(
  count: Int,
  method: Method,
  members: [Sample],
  facts: Facts,
  more: Facts,
  standing: Standing,
  effect: Effect,
  duty: Int,
) {
  require 0 <= count <= members.size, extends(more, facts), not blocks_effect(standing, effect)
  require combined(method, verdicts_of(members, more)) == effect.verdict()

  claim if duties_of_first(count, method, members, more).has(duty) {
    (standing.carried and duties_of_first(count, method, members, facts).has(duty))
      or is_pending(
        pending_of_first(count, method, members, facts, standing),
        duty,
        effect.verdict(),
      )
  }

  if count > 0 {
    spec last = count - 1
    spec early = verdicts_of(members, facts)
    spec late = verdicts_of(members, more)
    first_duties_are_foreseen(last, method, members, facts, more, standing, effect, duty)
    members_narrow(members, facts, more)
    winning_is_foreseen(method, late, early, last, effect)
    if wins(method, late, last) {
      duty_is_foreseen(
        members[last],
        facts,
        more,
        member_standing(standing, method, early, last),
        effect,
        duty,
      )
    }
  }
}

// The inductions behind the laws on pending duties and needed facts.

part of proved

// Whether a part of a policy can go on to carry with this effect, once `more` is known.
spec fn comes_to_carry(
  policy: Sample,
  facts: Facts,
  more: Facts,
  standing: Standing,
  effect: Effect,
) -> Bool {
  verdict_of(policy, more) == effect.verdict()
    and not blocks_effect(standing, effect)
    and (not standing.carried or verdict_of(policy, facts) is :accept | :reject)
}

// A member that wins in the end was never blocked, and one that has won goes on winning.
proof fn winning_is_foreseen(
  method: Method,
  fallback: Effect?,
  late: [Verdict],
  early: [Verdict],
  at: Int,
  effect: Effect,
) {
  require late.size == early.size
  require every other in 0..early.size { narrows(late[other], early[other]) }
  require spec_verdict_with_fallback(method, fallback, late) == effect.verdict()

  claim if spec_winning(method, late, at) { not spec_blocked(method, early, at, effect) }
  claim if spec_winning(method, early, at) { spec_winning(method, late, at) }
}

proof fn members_narrow(members: [Sample], facts: Facts, more: Facts) {
  require extends(more, facts)

  claim every at in 0..members.size {
    narrows(verdict_of(members[at], more), verdict_of(members[at], facts))
  } by {
    verdict_narrows(members[at], facts, more)
  }
}

proof fn duty_is_foreseen(
  policy: Sample,
  facts: Facts,
  more: Facts,
  standing: Standing,
  effect: Effect,
  duty: Int,
) {
  require extends(more, facts), comes_to_carry(policy, facts, more, standing, effect)

  claim if duties_of(policy, more).has(duty) {
    (standing.carried and duties_of(policy, facts).has(duty))
      or is_pending(pending_of(policy, facts, standing), duty, effect.verdict())
  }

  match policy {
    :rule(rule) => answer_is_kept(rule.when, facts, more)
    :group(group) => first_duties_are_foreseen(
      group.members.size, group.method, group.fallback, group.members, facts, more, standing,
      effect, duty,
    )
  }
}

proof fn first_duties_are_foreseen(
  count: Int,
  method: Method,
  fallback: Effect?,
  members: [Sample],
  facts: Facts,
  more: Facts,
  standing: Standing,
  effect: Effect,
  duty: Int,
) {
  require 0 <= count <= members.size, extends(more, facts), not blocks_effect(standing, effect)
  require spec_verdict_with_fallback(method, fallback, verdicts_of(members, more))
    == effect.verdict()

  claim if duties_of_first(count, method, members, more).has(duty) {
    (standing.carried and duties_of_first(count, method, members, facts).has(duty))
      or is_pending(
        pending_of_first(count, method, members, facts, standing),
        duty,
        effect.verdict(),
      )
  }

  if count > 0 {
    spec last = count - 1
    spec early = verdicts_of(members, facts)
    spec late = verdicts_of(members, more)
    first_duties_are_foreseen(last, method, fallback, members, facts, more, standing, effect, duty)
    members_narrow(members, facts, more)
    winning_is_foreseen(method, fallback, late, early, last, effect)
    if spec_winning(method, late, last) {
      duty_is_foreseen(
        members[last],
        facts,
        more,
        spec_member_standing(standing, method, early, last),
        effect,
        duty,
      )
    }
  }
}

spec fn learns_nothing_needed(
  policy: Sample,
  facts: Facts,
  more: Facts,
  standing: Standing,
) -> Bool {
  every fact: Int {
    if needs(policy, facts, standing, fact) { not more.has(fact) }
  }
}

proof fn decision_stays(policy: Sample, facts: Facts, more: Facts) {
  require extends(more, facts)
  require learns_nothing_needed(policy, facts, more, top_standing(policy, facts))

  claim verdict_of(policy, more) == verdict_of(policy, facts)
  claim duties_of(policy, more) == duties_of(policy, facts)

  spec standing = top_standing(policy, facts)
  verdict_stays(policy, facts, more, standing)
  if standing.carried {
    duties_stay(
      policy,
      facts,
      more,
      standing,
      if verdict_of(policy, more) is :accept { :accept } else { :reject },
    )
  }
}

proof fn verdict_stays(policy: Sample, facts: Facts, more: Facts, standing: Standing) {
  require extends(more, facts), learns_nothing_needed(policy, facts, more, standing)

  claim verdict_of(policy, more) == verdict_of(policy, facts)

  match policy {
    :rule(rule) => answer_stays(rule.when, facts, more)
    :group(group) => {
      spec early = verdicts_of(group.members, facts)
      spec late = verdicts_of(group.members, more)
      members_narrow(group.members, facts, more)
      prove every at in 0..early.size {
        if spec_swaying(group.method, group.fallback, early, at) { late[at] == early[at] }
      } by {
        verdict_stays(
          group.members[at],
          facts,
          more,
          spec_member_standing(standing, group.method, early, at),
        )
      }

      combining_stays(group.method, group.fallback, late, early)
    }
  }
}

proof fn member_learns_nothing(
  policy: Sample,
  facts: Facts,
  more: Facts,
  standing: Standing,
  at: Int,
) {
  require learns_nothing_needed(policy, facts, more, standing)

  claim if policy is :group(group)
      and member_matters(group.method, group.fallback, group.members, facts, standing, at) {
    learns_nothing_needed(
      group.members[at],
      facts,
      more,
      spec_member_standing(standing, group.method, verdicts_of(group.members, facts), at),
    )
  }
}

proof fn answer_stays(condition: Condition<Int>, facts: Facts, more: Facts) {
  require extends(more, facts)
  require every fact: Int {
    if awaits(condition, facts, fact) { not more.has(fact) }
  }

  claim answer(condition, more) == answer(condition, facts)

  answer_is_kept(condition, facts, more)
  if answer(condition, facts) is none {
    match condition {
      :always => {}
      :fact(fact) => prove awaits(condition, facts, fact)
      :negated(inner) => answer_stays(inner, facts, more)
      :all_of(parts) | :any_of(parts) => {
        prove every part in parts { answer(part, more) == answer(part, facts) } by {
          answer_stays(part, facts, more)
        }
      }
    }
  }
}

proof fn combining_stays(method: Method, fallback: Effect?, late: [Verdict], early: [Verdict]) {
  require late.size == early.size
  require every at in 0..early.size { narrows(late[at], early[at]) }
  require every at in 0..early.size {
    if spec_swaying(method, fallback, early, at) { late[at] == early[at] }
  }

  claim spec_verdict_with_fallback(method, fallback, late)
      == spec_verdict_with_fallback(method, fallback, early) by {
    cases method
  }

  narrows_with_fallback(method, fallback, late, early)
}

// A part that comes to carry adds no duty if it had none pending, or if it had already carried and
// learned nothing that it needed.
proof fn duties_stay(
  policy: Sample,
  facts: Facts,
  more: Facts,
  standing: Standing,
  effect: Effect,
) {
  require extends(more, facts), comes_to_carry(policy, facts, more, standing, effect)
  require pending_of(policy, facts, standing).size == 0
    or (standing.carried and learns_nothing_needed(policy, facts, more, standing))

  claim duties_of(policy, more) == if standing.carried { duties_of(policy, facts) } else { [] }

  match policy {
    :rule(rule) => answer_is_kept(rule.when, facts, more)
    :group(group) => {
      spec method = group.method
      spec fallback = group.fallback
      spec members = group.members
      spec early = verdicts_of(members, facts)
      spec late = verdicts_of(members, more)
      members_narrow(members, facts, more)
      prove every at in 0..members.size {
        duties_passed_up(method, members, more, at)
          == if standing.carried { duties_passed_up(method, members, facts, at) } else { [] }
      } by {
        spec inner = spec_member_standing(standing, method, early, at)
        winning_is_foreseen(method, fallback, late, early, at, effect)
        if spec_winning(method, late, at) {
          if pending_of(members[at], facts, inner).size > 0 {
            // Then the member matters, so it's as it was, and had already won.
            pending_is_passed_up(members.size, method, members, facts, standing, at)
            member_learns_nothing(policy, facts, more, standing, at)
            verdict_stays(members[at], facts, more, inner)
          }

          duties_stay(members[at], facts, more, inner, effect)
        }
      }

      first_duties_stay(members.size, method, members, facts, more, standing.carried)
    }
  }
}

spec fn duties_passed_up(method: Method, members: [Sample], facts: Facts, at: Int) -> [Int] {
  if spec_winning(method, verdicts_of(members, facts), at) {
    duties_of(members[at], facts)
  } else {
    []
  }
}

proof fn pending_is_passed_up(
  count: Int,
  method: Method,
  members: [Sample],
  facts: Facts,
  standing: Standing,
  at: Int,
) {
  require 0 <= at < count <= members.size

  spec inner = spec_member_standing(standing, method, verdicts_of(members, facts), at)
  claim pending_of(members[at], facts, inner).size
    <= pending_of_first(count, method, members, facts, standing).size

  if at < count - 1 {
    pending_is_passed_up(count - 1, method, members, facts, standing, at)
  }
}

proof fn first_duties_stay(
  count: Int,
  method: Method,
  members: [Sample],
  facts: Facts,
  more: Facts,
  carried: Bool,
) {
  require every at in 0..members.size {
    duties_passed_up(method, members, more, at)
      == if carried { duties_passed_up(method, members, facts, at) } else { [] }
  }

  claim duties_of_first(count, method, members, more)
    == if carried { duties_of_first(count, method, members, facts) } else { [] }

  if count > 0 {
    first_duties_stay(count - 1, method, members, facts, more, carried)
  }
}

proof fn needed_is_lacked(policy: Sample, facts: Facts, standing: Standing, fact: Int) {
  claim if needs(policy, facts, standing, fact) { lacks(policy, facts, fact) }

  if policy is :group(group) {
    spec verdicts = verdicts_of(group.members, facts)
    prove every at in 0..group.members.size {
      if needs(
        group.members[at],
        facts,
        spec_member_standing(standing, group.method, verdicts, at),
        fact,
      ) {
        lacks(group.members[at], facts, fact)
      }
    } by {
      needed_is_lacked(
        group.members[at],
        facts,
        spec_member_standing(standing, group.method, verdicts, at),
        fact,
      )
    }
  }
}

// The inductions behind the laws in proved.stet, in the same order. Those on pending duties and
// needed facts are in open_lemmas.stet.

part of proved

proof fn rejection_is_passed_up(policy: Sample, facts: Facts) {
  claim if has_possible_rejection(policy, facts) { not cannot_reject(verdict_of(policy, facts)) }

  if policy is :group(group) {
    spec verdicts = verdicts_of(group.members, facts)
    prove every at in 0..group.members.size {
      if has_possible_rejection(group.members[at], facts) and not overrules(group, at, facts) {
        not cannot_reject(spec_verdict_without_fallback(group.method, verdicts))
      }
    } by {
      rejection_is_passed_up(group.members[at], facts)

      // The member might reject, and each method passes that on unless it overrules it.
      combining_keeps_rejection(group.method, verdicts, at)
    }
  }
}

proof fn combining_keeps_rejection(method: Method, members: [Verdict], at: Int) {
  require 0 <= at < members.size, not cannot_reject(members[at])
  require method is not :acceptance_first or not members.has(:accept)
  require method is not :first_applicable
    or every earlier in 0..at { members[earlier] is not :accept }

  claim not cannot_reject(spec_verdict_without_fallback(method, members))
}

proof fn rejection_comes_from_below(policy: Sample, facts: Facts) {
  claim has_possible_rejection(policy, facts)
    or has_overlap(policy, facts)
    or cannot_reject(verdict_of(policy, facts))

  if policy is :group(group) {
    prove every at in 0..group.members.size {
      has_possible_rejection(group.members[at], facts)
        or has_overlap(group.members[at], facts)
        or cannot_reject(verdict_of(group.members[at], facts))
    } by {
      rejection_comes_from_below(group.members[at], facts)
    }
  }
}

proof fn reordering_keeps_verdict(a: Sample, b: Sample, facts: Facts) {
  require is_reordering(a, b)

  claim verdict_of(a, facts) == verdict_of(b, facts)

  if a is :group(left) and b is :group(right) {
    spec before = verdicts_of(left.members, facts)
    spec after = verdicts_of(right.members, facts)
    if left.method is :rejection_first | :acceptance_first
        and is_permutation(left.members, right.members) {
      // The members' verdicts are reordered just as the members are.
      permutation_map(left.members, right.members, member => verdict_of(member, facts))
      combining_ignores_order(left.method, left.fallback, before, after)
    } else {
      prove every at in 0..before.size { before[at] == after[at] } by {
        reordering_keeps_verdict(left.members[at], right.members[at], facts)
      }
    }
  }
}

proof fn combining_ignores_order(method: Method, fallback: Effect?, a: [Verdict], b: [Verdict]) {
  require method is :rejection_first | :acceptance_first, is_permutation(a, b)

  claim spec_verdict_with_fallback(method, fallback, a)
    == spec_verdict_with_fallback(method, fallback, b)
}

proof fn verdict_narrows(policy: Sample, facts: Facts, more: Facts) {
  require extends(more, facts)

  claim narrows(verdict_of(policy, more), verdict_of(policy, facts))

  match policy {
    :rule(rule) => answer_is_kept(rule.when, facts, more)
    :group(group) => {
      spec early = verdicts_of(group.members, facts)
      spec late = verdicts_of(group.members, more)
      prove every at in 0..early.size { narrows(late[at], early[at]) } by {
        verdict_narrows(group.members[at], facts, more)
      }

      narrows_with_fallback(group.method, group.fallback, late, early)
    }
  }
}

proof fn answer_is_kept(condition: Condition<Int>, facts: Facts, more: Facts) {
  require extends(more, facts)

  claim answer(condition, facts) is none or answer(condition, more) == answer(condition, facts)

  match condition {
    :always | :fact(_) => {}
    :negated(inner) => answer_is_kept(inner, facts, more)
    :all_of(parts) | :any_of(parts) => {
      prove every part in parts {
        answer(part, facts) is none or answer(part, more) == answer(part, facts)
      } by {
        answer_is_kept(part, facts, more)
      }
    }
  }
}

proof fn narrows_with_fallback(
  method: Method,
  fallback: Effect?,
  late: [Verdict],
  early: [Verdict],
) {
  require late.size == early.size
  require every at in 0..early.size { narrows(late[at], early[at]) }

  claim narrows(
    spec_verdict_with_fallback(method, fallback, late),
    spec_verdict_with_fallback(method, fallback, early),
  )

  narrows_without_fallback(method, late, early)
}

proof fn narrows_without_fallback(method: Method, late: [Verdict], early: [Verdict]) {
  require late.size == early.size
  require every at in 0..early.size { narrows(late[at], early[at]) }

  claim narrows(
    spec_verdict_without_fallback(method, late),
    spec_verdict_without_fallback(method, early),
  ) by {
    cases method
  }
}

proof fn fallback_is_passed_up(policy: Sample, facts: Facts) {
  claim if has_fallback(policy) { verdict_of(policy, facts) is not :not_applicable }

  if policy is :group(group) {
    prove every member in group.members {
      if has_fallback(member) { verdict_of(member, facts) is not :not_applicable }
    } by {
      fallback_is_passed_up(member, facts)
    }
  }
}

proof fn duty_is_carried(policy: Sample, facts: Facts, duty: Int) {
  claim duties_of(policy, facts).has(duty)
    == is_carried(duty, verdict_of(policy, facts), policy, facts)

  if policy is :group(group) {
    spec members = group.members
    prove every at in 0..members.size {
      duties_of(members[at], facts).has(duty)
        == is_carried(duty, verdict_of(members[at], facts), members[at], facts)
    } by {
      duty_is_carried(members[at], facts, duty)
    }

    duty_is_a_winners(members.size, group.method, members, facts, duty)
  }
}

proof fn duty_is_a_winners(count: Int, method: Method, members: [Sample], facts: Facts, duty: Int) {
  require 0 <= count <= members.size

  claim duties_of_first(count, method, members, facts).has(duty) == any at in 0..count {
    spec_winning(method, verdicts_of(members, facts), at)
      and duties_of(members[at], facts).has(duty)
  }

  if count > 0 { duty_is_a_winners(count - 1, method, members, facts, duty) }
}

proof fn places_give_duties(policy: Sample, facts: Facts, depth: Int, carried: Bool) {
  require not carried or verdict_of(policy, facts) is :accept | :reject

  spec places = places_of(policy, facts, depth, carried)
  claim carried_duties(places) == if carried { duties_of(policy, facts) } else { [] }
  claim every place in places {
    not place.carried or (carried and verdict_of(place.policy, facts) == verdict_of(policy, facts))
  }

  if policy is :group(group) {
    first_places_give_duties(
      group.members.size, group.method, group.fallback, group.members, facts, depth, carried,
    )
  }
}

proof fn first_places_give_duties(
  count: Int,
  method: Method,
  fallback: Effect?,
  members: [Sample],
  facts: Facts,
  depth: Int,
  carried: Bool,
) {
  require 0 <= count <= members.size

  spec places = places_of_first(count, method, members, facts, depth, carried)
  spec verdicts = verdicts_of(members, facts)
  claim carried_duties(places)
    == if carried { duties_of_first(count, method, members, facts) } else { [] }
  claim every place in places {
    not place.carried
      or (carried
        and verdict_of(place.policy, facts)
          == spec_verdict_with_fallback(method, fallback, verdicts))
  }

  if count > 0 {
    first_places_give_duties(count - 1, method, fallback, members, facts, depth, carried)
    places_give_duties(
      members[count - 1],
      facts,
      depth + 1,
      carried and spec_winning(method, verdicts, count - 1),
    )
  }
}

proof fn something_is_awaited(condition: Condition<Int>, facts: Facts) {
  claim answer(condition, facts) is not none or any fact: Int { awaits(condition, facts, fact) }
  claim every fact: Int {
    if awaits(condition, facts, fact) { not facts.has(fact) }
  }

  match condition {
    :always => {}
    :fact(fact) => prove facts.has(fact) or awaits(condition, facts, fact)
    :negated(inner) => something_is_awaited(inner, facts)
    :all_of(parts) | :any_of(parts) => {
      prove every part in parts {
        (answer(part, facts) is not none or any fact: Int { awaits(part, facts, fact) })
          and every fact: Int {
            if awaits(part, facts, fact) { not facts.has(fact) }
          }
      } by {
        something_is_awaited(part, facts)
      }
    }
  }
}

spec fn is_awaited_at(place: Place<Int, Int>, facts: Facts, fact: Int) -> Bool {
  place.policy is :rule(rule) and awaits(rule.when, facts, fact)
}

proof fn places_await(policy: Sample, facts: Facts, depth: Int, carried: Bool, fact: Int) {
  claim lacks(policy, facts, fact)
    == any place in places_of(policy, facts, depth, carried) { is_awaited_at(place, facts, fact) }

  if policy is :group(group) {
    first_places_await(group.members.size, group.method, group.members, facts, depth, carried, fact)
  }
}

proof fn first_places_await(
  count: Int,
  method: Method,
  members: [Sample],
  facts: Facts,
  depth: Int,
  carried: Bool,
  fact: Int,
) {
  require 0 <= count <= members.size

  claim (any at in 0..count { lacks(members[at], facts, fact) })
    == any place in places_of_first(count, method, members, facts, depth, carried) {
      is_awaited_at(place, facts, fact)
    }

  if count > 0 {
    spec won = spec_winning(method, verdicts_of(members, facts), count - 1)
    first_places_await(count - 1, method, members, facts, depth, carried, fact)
    places_await(members[count - 1], facts, depth + 1, carried and won, fact)
  }
}

proof fn still_lacks(policy: Sample, facts: Facts, more: Facts, fact: Int) {
  require extends(more, facts)

  claim if lacks(policy, more, fact) { lacks(policy, facts, fact) }

  match policy {
    :rule(rule) => still_awaits(rule.when, facts, more, fact)
    :group(group) => {
      prove every member in group.members {
        if lacks(member, more, fact) { lacks(member, facts, fact) }
      } by {
        still_lacks(member, facts, more, fact)
      }
    }
  }
}

proof fn still_awaits(condition: Condition<Int>, facts: Facts, more: Facts, fact: Int) {
  require extends(more, facts)

  claim if awaits(condition, more, fact) { awaits(condition, facts, fact) }

  answer_is_kept(condition, facts, more)
  match condition {
    :always | :fact(_) => {}
    :negated(inner) => still_awaits(inner, facts, more, fact)
    :all_of(parts) | :any_of(parts) => {
      prove every part in parts {
        if awaits(part, more, fact) { awaits(part, facts, fact) }
      } by {
        still_awaits(part, facts, more, fact)
      }
    }
  }
}

spec fn agree_on(policy: Sample, a: Facts, b: Facts) -> Bool {
  every fact: Int {
    if mentions(policy, fact) { a.get(fact) == b.get(fact) }
  }
}

spec fn means_the_same(policy: Sample, a: Facts, b: Facts) -> Bool {
  verdict_of(policy, a) == verdict_of(policy, b)
    and duties_of(policy, a) == duties_of(policy, b)
    and every fact: Int { lacks(policy, a, fact) == lacks(policy, b, fact) }
}

proof fn other_facts_are_ignored(policy: Sample, a: Facts, b: Facts) {
  require agree_on(policy, a, b)

  claim means_the_same(policy, a, b)

  match policy {
    :rule(rule) => condition_ignores_other_facts(rule.when, a, b)
    :group(group) => {
      prove every member in group.members { means_the_same(member, a, b) } by {
        other_facts_are_ignored(member, a, b)
      }

      // The members give the same verdicts, so the same ones win.
      prove verdicts_of(group.members, a) == verdicts_of(group.members, b)

      // And each winner has the same duties.
      first_duties_are_the_same(group.members.size, group.method, group.members, a, b)
    }
  }
}

proof fn first_duties_are_the_same(
  count: Int,
  method: Method,
  members: [Sample],
  a: Facts,
  b: Facts,
) {
  require verdicts_of(members, a) == verdicts_of(members, b)
  require every member in members { duties_of(member, a) == duties_of(member, b) }

  claim duties_of_first(count, method, members, a) == duties_of_first(count, method, members, b)

  if count > 0 { first_duties_are_the_same(count - 1, method, members, a, b) }
}

proof fn condition_ignores_other_facts(condition: Condition<Int>, a: Facts, b: Facts) {
  require every fact: Int {
    if conditions.mentions(condition, fact) { a.get(fact) == b.get(fact) }
  }

  claim answer(condition, a) == answer(condition, b)
  claim every fact: Int { awaits(condition, a, fact) == awaits(condition, b, fact) }

  match condition {
    :always => {}
    :fact(fact) => prove conditions.mentions(condition, fact)
    :negated(inner) => condition_ignores_other_facts(inner, a, b)
    :all_of(parts) | :any_of(parts) => {
      prove every part in parts {
        answer(part, a) == answer(part, b)
          and every fact: Int { awaits(part, a, fact) == awaits(part, b, fact) }
      } by {
        condition_ignores_other_facts(part, a, b)
      }
    }
  }
}

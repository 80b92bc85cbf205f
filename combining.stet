// Verdicts, and what a group makes of its members' verdicts:
// - its own verdict, by one of the four methods and then its fallback;
// - which members are winning, so that their duties are passed up;
// - which are blocked by the others, so that their duties are no longer pending;
// - and which are swaying it, so that the facts that they lack are needed.
//
// A function that's claimed to equal a definition has that definition's name, without its `spec_`.

part definitions/combining

// What a rule says when it applies.
pub type Effect = accept | reject

// What an undetermined verdict might have been. It might also have been "not applicable".
pub type Doubt = might_accept | might_reject | might_do_either

pub type Verdict = accept | reject | not_applicable | undetermined(Doubt)

pub type Method = rejection_first | acceptance_first | first_applicable | exactly_one

pub fn Effect.verdict(self) -> Verdict {
  match self {
    :accept => :accept
    :reject => :reject
  }
}

// The doubt that's left by a rule with this effect that can't be evaluated.
pub fn Effect.doubt(self) -> Doubt {
  match self {
    :accept => :might_accept
    :reject => :might_reject
  }
}

// Whether this is an accept or a reject.
pub fn Verdict.is_decisive(self) -> Bool { self is :accept | :reject }

// Whether this is an accept, or might have been one.
pub fn Verdict.might_accept(self) -> Bool {
  self is :accept | :undetermined(:might_accept | :might_do_either)
}

// Whether this is a reject, or might have been one.
pub fn Verdict.might_reject(self) -> Bool {
  self is :reject | :undetermined(:might_reject | :might_do_either)
}

// Returns the verdict of a group whose members gave these verdicts.
pub fn verdict_with_fallback(method: Method, fallback: Effect?, members: [Verdict]) -> Verdict {
  claim result == spec_verdict_with_fallback(method, fallback, members)

  // A group with no fallback goes by its method alone.
  claim if fallback is none { result == spec_verdict_without_fallback(method, members) }

  verdict = verdict_without_fallback(method, members)
  effect = fallback else return verdict
  if falls_back(method, fallback, members) { return effect.verdict() }
  if members.any(member => member.is_decisive()) { return verdict }

  // The undetermined members might not have applied, so the fallback is part of the doubt.
  unsettled([verdict, effect.verdict()])
}

// Whether a group gives its fallback. It does if no member accepts or rejects, unless settling an
// undetermined one could overturn that.
pub fn falls_back(method: Method, fallback: Effect?, members: [Verdict]) -> Bool {
  claim result == spec_falls_back(method, fallback, members)

  effect = fallback else return false
  might_agree = Verdict.undetermined(effect.doubt())
  if not members.all(member => member is :not_applicable or member == might_agree) { return false }

  match method {
    :rejection_first | :acceptance_first => true

    // If the second of two turned out to apply, the first would leave the group undetermined.
    :first_applicable | :exactly_one => members.count(member => member == might_agree) <= 1
  }
}

// Returns what a method makes of these verdicts, before any fallback.
pub fn verdict_without_fallback(method: Method, members: [Verdict]) -> Verdict {
  claim result == spec_verdict_without_fallback(method, members)

  // A group stays silent only if all of its members do.
  claim (result is :not_applicable) == members.all(member => member is :not_applicable)

  // A group never accepts or rejects unless one of its members did.
  claim if result is :accept | :reject { members.has(result) }

  // A member that rejected, or might have, never lets a rejection-first group accept.
  claim if method is :rejection_first and result is :accept {
    every member in members {
      member is :accept | :not_applicable | :undetermined(:might_accept)
    }
  }

  match method {
    :rejection_first => rejection_first(members)
    :acceptance_first => acceptance_first(members)
    :first_applicable => first_applicable(members)
    :exactly_one => exactly_one(members)
  }
}

// Says of each member whether its accept or reject became the group's. Every member that agrees
// with a rejection-first or acceptance-first group counts, so that their order can't affect the
// duties.
pub fn winning(method: Method, members: [Verdict]) -> List<Bool> {
  claim result.size == members.size
  claim every at in 0..members.size { result[at] == spec_winning(method, members, at) }

  verdict = verdict_without_fallback(method, members)
  if not verdict.is_decisive() { return List.filled(members.size, false) }

  match method {
    :rejection_first | :acceptance_first => members.map(member => member == verdict)
    :first_applicable | :exactly_one => {
      winner = members.find(verdict)
      List.filled_by(members.size, at => winner == at)
    }
  }
}

// Whether a group that allows only one member to apply has several that certainly do.
pub fn is_conflict(method: Method, members: [Verdict]) -> Bool {
  claim result == spec_is_conflict(method, members)

  method is :exactly_one and members.count(member => member.is_decisive()) > 1
}

// Says of each member whether the other members keep the rules in it that have this effect from
// ever carrying.
pub fn blocked(method: Method, members: [Verdict], effect: Effect) -> List<Bool> {
  claim result.size == members.size
  claim every at in 0..members.size { result[at] == spec_blocked(method, members, at, effect) }

  first = members.find_where(member => is_blocker(method, member, effect)) else members.size
  last = members.find_last_where(member => is_blocker(method, member, effect)) else -1
  List.filled_by(members.size, at => first < at or (at < last and method is not :first_applicable))
}

// Whether a member with this verdict blocks the rules with this effect in the other members. In a
// first-applicable group, it only blocks those after it.
pub table is_blocker(method: Method, member: Verdict, effect: Effect) -> Bool {
  :rejection_first                  | :reject            | :accept => true
  :acceptance_first                 | :accept            | :reject => true
  :first_applicable or :exactly_one | :accept or :reject | _       => true
  _                                 | _                  | _       => false
}

// Says of each member whether settling it could change the group's verdict.
pub fn swaying(method: Method, fallback: Effect?, members: [Verdict]) -> List<Bool> {
  claim result.size == members.size
  claim every at in 0..members.size { result[at] == spec_swaying(method, fallback, members, at) }

  is_open = verdict_with_fallback(method, fallback, members) is :undetermined(_)
    and not is_conflict(method, members)
  winner = if method is :first_applicable {
    members.find_where(member => member.is_decisive())
  } else {
    none
  }

  end = winner else members.size
  List.filled_by(members.size, at => is_open and at < end and members[at] is :undetermined(_))
}

fn rejection_first(members: [Verdict]) -> Verdict {
  if members.has(:reject) { return :reject }
  if members.has(:accept) and not members.any(member => member.might_reject()) { return :accept }
  unsettled(members)
}

fn acceptance_first(members: [Verdict]) -> Verdict {
  if members.has(:accept) { return :accept }
  if members.has(:reject) and not members.any(member => member.might_accept()) { return :reject }
  unsettled(members)
}

fn first_applicable(members: [Verdict]) -> Verdict {
  at = members.find_where(member => member.is_decisive()) else return unsettled(members)
  if members[..at].all(member => member is :not_applicable) { return members[at] }

  // The undetermined members might not have applied, so the one that would then have won is part
  // of the doubt. Leaving it out could hide a rejection from a rejection-first group further up.
  unsettled(members[..=at])
}

fn exactly_one(members: [Verdict]) -> Verdict {
  at = members.find_where(member => member is not :not_applicable) else return :not_applicable
  if members[at + 1..].all(member => member is :not_applicable) { return members[at] }

  // Members that overlap are a fault in the policy even if they agree, and a narrower doubt would
  // let a group further up pass over it.
  :undetermined(:might_do_either)
}

// The verdict of a group that none of these members could settle: it keeps all that they might
// have said.
fn unsettled(members: [Verdict]) -> Verdict {
  might_accept = members.any(member => member.might_accept())
  might_reject = members.any(member => member.might_reject())
  match (might_accept, might_reject) {
    (true, true) => :undetermined(:might_do_either)
    (true, false) => :undetermined(:might_accept)
    (false, true) => :undetermined(:might_reject)
    (false, false) => :not_applicable
  }
}

// What a group makes of its members' verdicts. The claims are written in terms of these
// definitions, which are never compiled. Each `spec_x` defines the function `x` in combining.stet.
// If `x` gives an answer for every member, its definition gives the one for the member `at` a
// position.

part of combining

// A group's verdict.
pub spec fn spec_verdict_with_fallback(
  method: Method,
  fallback: Effect?,
  members: [Verdict],
) -> Verdict {
  verdict = spec_verdict_without_fallback(method, members)
  if members.has(:accept) or members.has(:reject) { return verdict }

  match (fallback, spec_falls_back(method, fallback, members)) {
    (none, _) => verdict
    (some(:accept), true) => :accept
    (some(:reject), true) => :reject
    (some(:accept), false) =>
      :undetermined(if cannot_reject(verdict) { :might_accept } else { :might_do_either })
    (some(:reject), false) =>
      :undetermined(if cannot_accept(verdict) { :might_reject } else { :might_do_either })
  }
}

// Whether a group's verdict comes from its fallback.
pub spec fn spec_falls_back(method: Method, fallback: Effect?, members: [Verdict]) -> Bool {
  fallback is some(effect) and every at in 0..members.size {
    match (members[at], effect) {
      (:not_applicable, _) => true
      (:undetermined(:might_accept), :accept)
        | (:undetermined(:might_reject), :reject) => method is :rejection_first | :acceptance_first
          or every earlier in 0..at { members[earlier] is :not_applicable }
      else => false
    }
  }
}

// A group's verdict by its method alone.
pub spec fn spec_verdict_without_fallback(method: Method, members: [Verdict]) -> Verdict {
  if members.all(member => member is :not_applicable) { return :not_applicable }

  match method {
    :rejection_first => if members.has(:reject) {
      :reject
    } else if members.has(:accept) and members.all(member => cannot_reject(member)) {
      :accept
    } else {
      doubt_of(members)
    }
    :acceptance_first => if members.has(:accept) {
      :accept
    } else if members.has(:reject) and members.all(member => cannot_accept(member)) {
      :reject
    } else {
      doubt_of(members)
    }
    :first_applicable => match members.find_where(member => member is :accept | :reject) {
      some(at) => if members[..at].all(member => member is :not_applicable) {
        members[at]
      } else {
        doubt_of(members[..at + 1])
      }
      none => doubt_of(members)
    }
    :exactly_one => match members.find_where(member => member is not :not_applicable) {
      some(at) if members[at + 1..].all(member => member is :not_applicable) => members[at]
      else => :undetermined(:might_do_either)
    }
  }
}

pub spec fn doubt_of(members: [Verdict]) -> Verdict {
  if members.all(member => cannot_reject(member)) { return :undetermined(:might_accept) }
  if members.all(member => cannot_accept(member)) { return :undetermined(:might_reject) }
  :undetermined(:might_do_either)
}

pub spec fn cannot_reject(verdict: Verdict) -> Bool {
  verdict is :accept | :not_applicable | :undetermined(:might_accept)
}

pub spec fn cannot_accept(verdict: Verdict) -> Bool {
  verdict is :reject | :not_applicable | :undetermined(:might_reject)
}

// Whether a member's verdict carries to its group.
pub spec fn spec_winning(method: Method, members: [Verdict], at: Int) -> Bool {
  0 <= at < members.size
    and members[at] is :accept | :reject
    and members[at] == spec_verdict_without_fallback(method, members)
    and (method is not :first_applicable
      or every earlier in 0..at { members[earlier] is :not_applicable })
}

// Whether two members of an exactly-one group each accepted or rejected.
pub spec fn spec_is_conflict(method: Method, members: [Verdict]) -> Bool {
  method is :exactly_one and any second in 0..members.size {
    members[second] is :accept | :reject
      and any first in 0..second { members[first] is :accept | :reject }
  }
}

// Whether a group blocks the rules with this effect that are in the member at this position.
pub spec fn spec_blocked(method: Method, members: [Verdict], at: Int, effect: Effect) -> Bool {
  any other in 0..members.size {
    other != at and match method {
      :rejection_first => effect is :accept and members[other] is :reject
      :acceptance_first => effect is :reject and members[other] is :accept
      :first_applicable => other < at and members[other] is :accept | :reject
      :exactly_one => members[other] is :accept | :reject
    }
  }
}

// Whether a member and its group are both undetermined, and that counts.
pub spec fn spec_swaying(method: Method, fallback: Effect?, members: [Verdict], at: Int) -> Bool {
  0 <= at < members.size
    and members[at] is :undetermined(_)
    and spec_verdict_with_fallback(method, fallback, members) is :undetermined(_)
    and not spec_is_conflict(method, members)
    and (method is not :first_applicable
      or every earlier in 0..at { members[earlier] is not (:accept | :reject) })
}

// Keeps a group's verdict up to date as its members' change, without going through them again.

import ./combining { Effect, Method, Verdict, verdict_with_fallback, is_conflict }

// How many of a group's members have each verdict. In a first-applicable group, those after the
// first accept or reject have to be removed.
pub type Tally { pub readonly method: Method, fallback: Effect?, counts: [Int; 6] = [0; 6] }

// The accept and the reject come last, as they do among the members of a first-applicable group.
const kinds: [Verdict; 6] = [
  :not_applicable,
  :undetermined(:might_accept),
  :undetermined(:might_reject),
  :undetermined(:might_do_either),
  :accept,
  :reject,
]

type Slot = Int where 0 <= it < kinds.size

// Where a verdict's count is kept.
fn slot(verdict: Verdict) -> Slot { kinds.find(verdict) else never }

// A group of this many members, which all have the same verdict.
pub fn Tally.filled(method: Method, fallback: Effect?, size: Size, member: Verdict) -> Tally {
  var tally = Tally { method, fallback }
  tally.counts[slot(member)] = size
  tally
}

pub fn Tally.add(edit self, member: Verdict) { @counts[slot(member)] += 1 }

pub fn Tally.remove(edit self, member: Verdict) { @counts[slot(member)] -= 1 }

pub fn Tally.verdict(self) -> Verdict { verdict_with_fallback(@method, @fallback, @sample()) }

pub fn Tally.is_conflict(self) -> Bool { is_conflict(@method, @sample()) }

// A few members that stand for them all, since no method can tell two of a kind from more.
fn Tally.sample(self) -> List<Verdict> {
  var members = List<Verdict>()
  for at, kind in kinds {
    if @counts[at] >= 1 { members.push(kind) }
    if @counts[at] >= 2 { members.push(kind) }
  }

  members
}

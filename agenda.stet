// Keeps track of which facts are needed as answers come in, so that gathering doesn't have to
// decide again after each one.
//
// Learning a fact can only narrow a verdict, block a rule or make something stop mattering. So each
// node changes just a few times, and the work for all the answers together is linear. It also means
// that the first needed fact only ever moves forward through the policy.
//
// An answer goes up the tree in `update`. It can make these changes on the way, each for good:
// - `stop_swaying`: a member can no longer change its group's verdict.
// - `block`: a member's accepting rules, or its rejecting ones, can no longer carry.
// - `rule_out_duties`: a rule's duties will never be owed, as it's blocked or doesn't apply.
// - `stop_mattering`: a member neither sways nor has a live duty, so its facts aren't needed.

import ./combining { Effect, Method, Verdict, is_blocker }
import ./conditions { Condition }
import ./tally { Tally }
import ./verdicts { Policy }

pub type Agenda<Fact: Key + Copy + Owned> {
  // The groups, the rules and the parts of their conditions, in order. Each is followed by those
  // that are inside it.
  nodes: List<Node<Fact>> = [],
  // The nodes that test each fact.
  tests: Map<Fact, List<Id>> = Map(),
  // The first node that `next_needed` hasn't looked at.
  cursor: Id = 0,
}

type Id = Size

// Nodes are linked by distances and not by ids. Since none is 0, each step up or past a node makes
// progress, which is what proves that the loops here end.
type Distance = Size where it >= 1

type Node<Fact> {
  role: Role<Fact>,
  // How far back its parent is, and how far ahead the first node that isn't inside it. The top's
  // parent is just before the list.
  to_parent: Distance,
  to_end: Distance = 1,
  verdict: Verdict = widest_doubt,
  // Whether its parent's verdict still depends on it.
  can_sway: Bool = true,
  // When one of these changes, it does for all that's inside the node too.
  matters: Bool = true,
  accepts_blocked: Bool = false,
  rejects_blocked: Bool = false,
}

// Every node's verdict starts as this, and is narrowed from there.
const widest_doubt: Verdict = :undetermined(:might_do_either)

// A part of a condition accepts if it holds, and rejects if it doesn't. That makes an `:all_of` a
// rejection-first group, and an `:any_of` an acceptance-first one. A rule's only member is its
// condition.
type Role<Fact> = group(GroupState) | rule(RuleState) | test(Test<Fact>)

// A duty is live until its rule is blocked or turns out not to apply. Unlike a pending duty, it may
// have carried, but then nothing on its way to the top is undetermined.
type GroupState { tally: Tally, members_with_live_duties: Size = 0 }
type RuleState { effect: Effect, has_live_duties: Bool }

// The answer is none until the fact is learned.
type Test<Fact> { fact: Fact, is_negated: Bool, answer: Bool? = none }

fn Node.has_live_duties(self) -> Bool {
  match @role {
    :group(group) => group.members_with_live_duties > 0
    :rule(rule) => rule.has_live_duties
    :test(_) => false
  }
}

// Starts with no fact known.
pub fn Agenda.new<Fact: Key + Copy + Owned, Duty: Copy + Owned>(
  policy: Policy<Fact, Duty>,
) -> Agenda<Fact> {
  var agenda = Agenda<Fact> {}
  agenda.add_policy(policy, none)
  for id in 0..agenda.nodes.size { agenda.update(id) }
  agenda
}

// Moves on to the next place where a rule that matters is waiting for a fact, and returns that
// fact. So a fact that's never learned may be returned again, for a later mention of it.
pub fn Agenda.next_needed(edit self) -> Fact? {
  while @cursor < @nodes.size {
    node = @node(@cursor)
    @cursor += 1
    if node.role is :test(test) and test.answer is none and node.matters { return test.fact }
  }

  none
}

// `next_needed` can't return more facts than this, since it looks at each node once.
pub fn Agenda.max_questions(self) -> Size { @nodes.size }

pub fn Agenda.learn(edit self, fact: Fact, holds: Bool) {
  ids = @tests.swap_remove(fact) else return
  for id in ids {
    @test(id).answer = holds
    @update(id)
  }
}

fn Agenda.add_policy<Fact: Key + Copy + Owned, Duty: Copy + Owned>(
  edit self,
  policy: Policy<Fact, Duty>,
  parent: Id?,
) {
  id = @nodes.size
  match policy {
    :rule(rule) => {
      @start(
        :rule(RuleState { effect: rule.effect, has_live_duties: not rule.duties.is_empty() }),
        parent,
      )
      @add_condition(rule.when, id, is_negated: false)
    }
    :group(group) => {
      tally = Tally.filled(group.method, group.fallback, group.members.size, widest_doubt)
      @start(:group(GroupState { tally }), parent)

      var with_duties: Size = 0
      for member in group.members {
        member_id = @nodes.size
        @add_policy(member, id)
        if @node(member_id).has_live_duties() { with_duties += 1 }
      }

      @group(id).members_with_live_duties = with_duties
    }
  }

  @finish(id)
}

// A negation is moved down to the tests, which swaps each `:all_of` and `:any_of` on the way.
fn Agenda.add_condition(edit self, condition: Condition<Fact>, parent: Id, is_negated: Bool) {
  id = @nodes.size
  match condition {
    :always => @start(:group(junction(0, needs_all: not is_negated)), parent)
    :fact(fact) => {
      @start(:test(Test { fact, is_negated }), parent)
      @tests.get_or_insert(fact, []).push(id)
    }
    :negated(inner) => @add_condition(inner, parent, not is_negated)
    :all_of(parts) | :any_of(parts) => {
      @start(
        :group(junction(parts.size, needs_all: (condition is :all_of(_)) != is_negated)),
        parent,
      )
      for part in parts { @add_condition(part, id, is_negated) }
      @finish(id)
    }
  }
}

// The group for the parts of a condition. Its tally has one more member, which gives the answer for
// no parts.
fn junction(parts: Size, needs_all: Bool) -> GroupState {
  var tally = Tally.filled(
    if needs_all { :rejection_first } else { :acceptance_first },
    none,
    parts,
    widest_doubt,
  )
  tally.add(if needs_all { :accept } else { :reject })
  GroupState { tally }
}

fn Agenda.start(edit self, take role: Role<Fact>, parent: Id?) {
  to_parent =
    Distance.of(@nodes.size - (parent else -1)) else panic("a parent comes before its members")
  @nodes.push(Node { role, to_parent })
}

fn Agenda.finish(edit self, id: Id) {
  to_end = Distance.of(@nodes.size - id) else panic("a node is started before it's finished")
  @node(id).to_end = to_end
}

// Works out a node's verdict again, and passes any change up as far as it goes.
fn Agenda.update(edit self, start: Id) {
  var id = start
  loop {
    verdict = @current_verdict(id)
    before = replace(edit @node(id).verdict, verdict)
    if verdict == before { return }

    if verdict is :not_applicable { @rule_out_duties(id) }
    if verdict is not :undetermined(_) { @mark_final(id) }
    if not @node(id).can_sway { return }

    parent = @parent(id) else return
    if @node(parent).role is :group(_) {
      @recount(parent, before, verdict)
      if verdict.is_decisive() { @apply_method(parent, id) }
    }

    id = parent
  }
}

// A node's verdict, going by what's inside it.
fn Agenda.current_verdict(self, id: Id) -> Verdict {
  match @node(id).role {
    :group(group) => group.tally.verdict()
    :rule(rule) => match @node(first_member(id)).verdict {
      :accept => rule.effect.verdict()
      :reject => :not_applicable
      else => :undetermined(rule.effect.doubt())
    }
    :test(test) => match test.answer {
      some(holds) => if holds != test.is_negated { :accept } else { :reject }
      none => widest_doubt
    }
  }
}

// Changes one member's verdict in its group's tally.
fn Agenda.recount(edit self, group: Id, before: Verdict, after: Verdict) {
  edit tally = @group(group).tally
  tally.remove(before)
  tally.add(after)
}

// Does what a group's method does to its other members, now that this one accepts or rejects.
fn Agenda.apply_method(edit self, group: Id, member: Id) {
  match @group(group).tally.method {
    :rejection_first | :acceptance_first => @block_other_members(group, member)
    :first_applicable => @shut_out_later_members(group, member)
    :exactly_one => {
      @block_other_members(group, member)
      if @group(group).tally.is_conflict() { @mark_final(group) }
    }
  }
}

// A blocker settles its group, or at worst the second one makes a conflict. So no member is gone
// through here more than twice.
fn Agenda.block_other_members(edit self, group: Id, member: Id) {
  method = @group(group).tally.method
  verdict = @node(member).verdict
  if not Effect.all.any(effect => is_blocker(method, verdict, effect)) { return }

  @visit_swaying_members(group, after: none, (edit agenda, other) => {
    for effect in Effect.all {
      if other != member and is_blocker(method, verdict, effect) { agenda.block(other, effect) }
    }
  })
}

// In a first-applicable group, the members after an accept or a reject count for nothing: neither
// their duties nor their verdicts.
fn Agenda.shut_out_later_members(edit self, group: Id, member: Id) {
  @visit_swaying_members(group, after: member, (edit agenda, later) => {
    for effect in Effect.all { agenda.block(later, effect) }
    agenda.group(group).tally.remove(agenda.node(later).verdict)
    agenda.stop_swaying(later)
  })
}

// Notes that no fact can change this node's verdict, so none of its members sways it.
fn Agenda.mark_final(edit self, id: Id) {
  @visit_swaying_members(id, after: none, (edit agenda, member) => agenda.stop_swaying(member))
}

// A member that can't sway its group matters only for as long as it has a live duty.
fn Agenda.stop_swaying(edit self, member: Id) {
  @node(member).can_sway = false
  if not @node(member).has_live_duties() { @stop_mattering(member) }
}

// Notes that this node's own duties, if it's a rule that has some, will never be owed. That may
// leave the groups above it with no live duties either.
fn Agenda.rule_out_duties(edit self, start: Id) {
  if edit @node(start).role is :rule(rule) and rule.has_live_duties {
    rule.has_live_duties = false
  } else {
    return
  }

  var id = start
  loop {
    if not @node(id).can_sway { @stop_mattering(id) }
    id = @parent(id) else return
    edit count = @group(id).members_with_live_duties
    if count > 1 {
      count -= 1
      return
    }

    count = 0
  }
}

// Blocks the rules with this effect in a member, skipping the parts where they already are.
fn Agenda.block(edit self, member: Id, effect: Effect) {
  end = @end(member)
  var id = member
  while id < end {
    edit node = @node(id)
    edit is_blocked = if effect is :accept { node.accepts_blocked } else { node.rejects_blocked }
    if is_blocked {
      id = @end(id)
      continue
    }

    is_blocked = true
    if node.role is :rule(rule) and rule.effect == effect { @rule_out_duties(id) }
    id += 1
  }
}

// Notes that nothing in a member matters, skipping the parts where that's already known.
fn Agenda.stop_mattering(edit self, member: Id) {
  end = @end(member)
  var id = member
  while id < end {
    mattered = replace(edit @node(id).matters, false)
    id = if mattered { id + 1 } else { @end(id) }
  }
}

// Visits the members that can still sway a node, or just those after one of them. Members stop
// swaying either all together or from some member to the end, so this can stop at the first that
// has.
fn Agenda.visit_swaying_members(edit self, id: Id, after: Id?, visit: fn(edit Agenda<Fact>, Id)) {
  end = @end(id)
  var member = if after is some(last) { @end(last) } else { first_member(id) }
  while member < end and @node(member).can_sway {
    next = @end(member)
    visit(edit self, member)
    member = next
  }
}

// A node's members come straight after it in the list.
fn first_member(id: Id) -> Int { id + 1 }

fn Agenda.parent(self, id: Id) -> Id? { Size.of(id - @node(id).to_parent) }

fn Agenda.end(self, id: Id) -> Id {
  Id.of(id + @node(id).to_end) else panic("a node ends within the list")
}

fn Agenda.node(self, id: Id) -> edit Node<Fact> {
  @nodes.get(id) else panic("an id is the position of a node")
}

fn Agenda.group(self, id: Id) -> edit GroupState {
  edit node = @node(id)
  if edit node.role is :group(group) { group } else { panic("only a group's members are counted") }
}

fn Agenda.test(self, id: Id) -> edit Test<Fact> {
  edit node = @node(id)
  if edit node.role is :test(test) { test } else { panic("only tests are listed under a fact") }
}

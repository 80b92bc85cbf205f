// Checks that the work grows no faster than the policy does. A test counts work and not real time,
// so these limits give the same result on any machine.

import tasks
import verdicts { Condition, Effect, Group, Method, Policy, Rule }

type Sample = Policy<Int, Int>

const levels = 20_000

// This is several times what the calls need, and far less than quadratic work would.
const allowance = tasks.Limits { cpu: :total(levels * 3us) }

test "a condition that was joined one part at a time is decided quickly when its facts are missing" {
  var when = Condition<Int>.always
  for fact in 0..levels { when = :all_of([:fact(fact), when]) }

  policy: Sample = :rule(Rule { name: "joined", effect: :reject, when })
  missing = tasks.isolated(limits: allowance, () => policy.decide(Map()).missing)
  expect missing == List.filled_by(levels, at => levels - 1 - at)
}

test "the text of a deep policy is of a size that I can log" {
  var policy: Sample = :rule(Rule { name: "rule", effect: :accept, when: :always })
  for _ in 0..5_000 {
    policy = :group(Group { name: "group", method: :first_applicable, members: [policy] })
  }

  expect policy.decide(Map()).explain().size < 1_000_000
}

test "a rule's name isn't copied for each of its pending duties" {
  duties = List.filled_by(levels, duty => duty)
  policy: Sample = :rule(Rule { name: "n".repeat(levels), effect: :accept, when: :fact(0), duties })
  limits = tasks.Limits { ..allowance, memory: 1_000 * levels }
  expect tasks.isolated(limits: limits, () => policy.decide(Map()).pending.size) == levels
}

// A large policy is grown by repeating a few layers. Each adds a fact that no other layer has.
data Layer {
  join: Join,
  method: Method,
  fallback: Effect?,
  effect: Effect,
  answer: Answer,
  // Whether the new part goes ahead of what has been grown so far.
  is_ahead: Bool,
}

type Layers = List<Layer> where 1 <= it.size <= 3
type Join = all_of | any_of | none_of
type Answer = missing | holds | does_not_hold
type Shape = deep_condition | wide_condition | deep_group | wide_group

fn Layer.beside<T: Owned>(self, take part: T, take rest: T) -> List<T> {
  if @is_ahead { [part, rest] } else { [rest, part] }
}

fn Layer.joined(self, take parts: List<Condition<Int>>) -> Condition<Int> {
  match @join {
    :all_of => :all_of(parts)
    :any_of => :any_of(parts)
    :none_of => :negated(:any_of(parts))
  }
}

fn Layer.rule(self, take when: Condition<Int>) -> Sample {
  :rule(Rule { name: "rule", effect: @effect, when, duties: [1] })
}

fn Layer.group(self, take members: List<Sample>) -> Sample {
  :group(Group { name: "group", method: @method, members, fallback: @fallback })
}

fn layer_at(layers: Layers, level: Int) -> Layer { layers[level % layers.size] }

fn grown(shape: Shape, layers: Layers) -> Sample {
  top = layers[0]
  match shape {
    :deep_condition => {
      var when = Condition<Int>.fact(0)
      for level in 1..levels {
        layer = layer_at(layers, level)
        when = layer.joined(layer.beside(Condition<Int>.fact(level), when))
      }

      top.rule(when)
    }
    :wide_condition => top.rule(top.joined(List.filled_by(levels, fact => :fact(fact))))
    :deep_group => {
      var policy = top.rule(:fact(0))
      for level in 1..levels {
        layer = layer_at(layers, level)
        policy = layer.group(layer.beside(layer.rule(:fact(level)), policy))
      }

      policy
    }
    :wide_group =>
      top.group(List.filled_by(levels, fact => layer_at(layers, fact).rule(:fact(fact))))
  }
}

fn look_up(layers: Layers, fact: Int) -> Bool? {
  answer = layer_at(layers, fact).answer
  if answer is :missing { none } else { answer is :holds }
}

test "the work is in proportion to the policy, whatever its shape and its facts" (
  shape: Shape,
  layers: Layers,
) {
  set_time_limit(120s)
  policy = grown(shape, layers)
  steps = tasks.isolated(limits: allowance, () => {
    policy.decide(policy.gather_facts(fact => look_up(layers, fact))).trace.size
  })

  expect steps == match shape {
    :deep_condition | :wide_condition => 1
    :deep_group => 2 * levels - 1
    :wide_group => levels + 1
  }
}

// Gathering keeps more for each part of the policy than deciding does.
const gathering_allowance = tasks.Limits { cpu: :total(levels * 15us) }

test "gathering what's needed is in proportion to the policy, whatever its shape and its facts" (
  shape: Shape,
  layers: Layers,
) {
  set_time_limit(120s)
  policy = grown(shape, layers)
  facts = tasks.isolated(limits: gathering_allowance, () => {
    policy.gather_needed_facts(Map(), fact => look_up(layers, fact))
  })

  expect policy.decide(facts).needed.all(fact => look_up(layers, fact) is none)
}

// In one of these orders, each fact gives a first-applicable group a new first accept.
test "gathering is in proportion when every answer changes the group" {
  fallbacks: List<Effect?> = [none, :accept, :reject]
  layer = Layer {
    join: :all_of,
    method: each(Method.all),
    fallback: each(fallbacks),
    effect: :accept,
    answer: :holds,
    is_ahead: true,
  }

  policy = grown(each(Shape.wide_group, Shape.deep_group), [layer])
  order = List.filled_by(levels, fact => (fact, true))
  given = Map.of_pairs(if each(false, true) { order.reversed() } else { order })
  facts =
    tasks.isolated(limits: gathering_allowance, () => policy.gather_needed_facts(given, _ => none))
  expect facts == given
}

test "the text is in proportion to the policy, and so is the work of making it" (
  shape: Shape,
  layers: Layers,
) {
  set_time_limit(120s)
  policy = grown(shape, layers)
  decision = policy.decide(policy.gather_facts(fact => look_up(layers, fact)))
  size = tasks.isolated(limits: allowance, () => decision.explain().size)
  expect size <= 200 * decision.trace.size + 10 * decision.missing.size
}

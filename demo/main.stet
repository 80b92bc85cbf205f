// Decides whether two uploads may be published, under rules from three teams. The malware scanner
// has no answer for the second one.

import verdicts { Group, Policy, Rule }

data Upload { title: Text, megabytes: Int, is_from_staff: Bool, has_malware: Bool? }

type Fact = from_staff | has_malware | larger_than(Int)
type Duty = record_notice(Text) | alert_security
type Fate = published | held | refused

fn publishing_policy() -> Policy<Fact, Duty> {
  security = Rule<Fact, Duty> {
    name: "no malware",
    effect: :reject,
    when: :fact(:has_malware),
    duties: [:alert_security],
  }

  storage = Group<Fact, Duty> {
    name: "storage",
    method: :first_applicable,
    members: [
      :rule(Rule {
        name: "staff may go large",
        effect: :accept,
        when: :all_of([:fact(:from_staff), :fact(:larger_than(100))]),
        duties: [:record_notice("size limit waived")],
      }),
      :rule(Rule { name: "size limit", effect: :reject, when: :fact(:larger_than(100)) }),
    ],
  }

  editors = Rule<Fact, Duty> {
    name: "open to all",
    effect: :accept,
    when: :always,
    duties: [:record_notice("published")],
  }

  :group(Group {
    name: "publishing",
    method: :rejection_first,
    members: [:rule(security), :group(storage), :rule(editors)],
  })
}

fn Upload.answer(self, fact: Fact) -> Bool? {
  match fact {
    :from_staff => @is_from_staff
    :has_malware => @has_malware
    :larger_than(limit) => @megabytes > limit
  }
}

fn review(policy: Policy<Fact, Duty>, upload: Upload) {
  decision = policy.decide(policy.gather_facts(fact => upload.answer(fact)))

  // Only an accept with no needed fact lets the upload go ahead. A needed fact could add a duty.
  fate: Fate = match decision.verdict {
    :accept if decision.needed.is_empty() => :published
    :accept | :undetermined(_) => :held
    :reject | :not_applicable => :refused
  }

  Console.print("{upload.title} is {fate}")
  if fate is not :held {
    for duty in decision.duties { Console.print("duty: {duty}") }
  }

  for fact in decision.missing { Console.print("missing: {fact}") }
  Console.print("{decision.explain()}\n")
}

fn main() {
  policy = publishing_policy()
  review(policy, Upload {
    title: "lecture",
    megabytes: 800,
    is_from_staff: true,
    has_malware: false,
  })

  review(policy, Upload { title: "poster", megabytes: 3, is_from_staff: false, has_malware: none })
}

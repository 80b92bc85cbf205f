import system { FakeStdout }
import verdicts { Effect, Method }

test "the lecture is published with its notices, and the poster waits for the scanner" {
  var stdout = FakeStdout.new()
  with Console = edit stdout { main() }
  expect stdout.out.utf8_lossy() == """
    lecture is published
    duty: record_notice("size limit waived")
    duty: record_notice("published")
    publishing [rejection first]: accept, carried
      no malware: not applicable
      storage [first applicable]: accept, carried
        staff may go large: accept, carried
        size limit: reject
      open to all: accept, carried

    poster is held
    missing: has_malware
    publishing [rejection first]: undetermined (might accept or reject)
      no malware: undetermined (might reject), missing has_malware
      storage [first applicable]: not applicable
        staff may go large: not applicable
        size limit: not applicable
      open to all: accept


    """
}

fn reviewed(policy: Policy<Fact, Duty>, upload: Upload) -> Text {
  var stdout = FakeStdout.new()
  with Console = edit stdout { review(policy, upload) }
  stdout.out.utf8_lossy()
}

test "an accepted upload is held while one more fact could add a duty" {
  policy = Policy<Fact, Duty>.group(Group {
    name: "publishing",
    method: :rejection_first,
    members: [
      :rule(Rule {
        name: "staff",
        effect: :accept,
        when: :fact(:from_staff),
        duties: [:record_notice("published")],
      }),
      :rule(Rule {
        name: "sample",
        effect: :accept,
        when: :fact(:has_malware),
        duties: [:alert_security],
      }),
    ],
  })

  upload = Upload { title: "virus", megabytes: 1, is_from_staff: true, has_malware: none }
  expect reviewed(policy, upload).starts_with("virus is held\nmissing: has_malware\n")
  expect reviewed(policy, Upload { ..upload, has_malware: true }).starts_with("""
    virus is published
    duty: record_notice("published")
    duty: alert_security
    """)
}

fn each_rule(notice: Str) -> Policy<Fact, Duty> {
  :rule(Rule {
    name: notice,
    effect: each(Effect.all),
    when: :fact(each(Fact.from_staff, Fact.has_malware, Fact.larger_than(100))),
    duties: [:record_notice(notice)],
  })
}

test "a published upload has all of its duties, whatever the scanner says later" {
  fallbacks: List<Effect?> = [none, :accept, :reject]
  policy = Policy<Fact, Duty>.group(Group {
    name: "top",
    method: each(Method.all),
    members: [each_rule("one"), each_rule("two")],
    fallback: each(fallbacks),
  })

  upload = Upload { title: "it", megabytes: 1, is_from_staff: true, has_malware: none }
  early = reviewed(policy, upload)
  if not early.starts_with("it is published") { return }

  late = reviewed(policy, Upload { ..upload, has_malware: each(true, false) })
  expect late.starts_with("it is published")
  expect late.lines().filter(line => line.starts_with("duty: "))
    == early.lines().filter(line => line.starts_with("duty: "))
}

import system { FakeStdout }

test "the lecture is published with its notices, and the poster waits for the scanner" {
  var stdout = FakeStdout.new()
  with Console = edit stdout { main() }
  expect stdout.out.utf8_lossy() == """
    lecture is published
    duty: record_notice("size limit waived")
    duty: record_notice("published")
    publishing [rejection first]: accept, carried
      no malware: not applicable
      storage [first applicable]: accept, carried
        staff may go large: accept, carried
        size limit: reject
      open to all: accept, carried

    poster is held
    missing: has_malware
    publishing [rejection first]: undetermined (might accept or reject)
      no malware: undetermined (might reject), missing has_malware
      storage [first applicable]: not applicable
        staff may go large: not applicable
        size limit: not applicable
      open to all: accept


    """
}

fn reviewed(policy: Policy<Fact, Duty>, upload: Upload) -> Text {
  var stdout = FakeStdout.new()
  with Console = edit stdout { review(policy, upload) }
  stdout.out.utf8_lossy()
}

test "an accepted upload is held while one more fact could add a duty" {
  policy = Policy<Fact, Duty>.group(Group {
    name: "publishing",
    method: :rejection_first,
    members: [
      :rule(Rule {
        name: "staff",
        effect: :accept,
        when: :fact(:from_staff),
        duties: [:record_notice("published")],
      }),
      :rule(Rule {
        name: "sample",
        effect: :accept,
        when: :fact(:has_malware),
        duties: [:alert_security],
      }),
    ],
  })

  upload = Upload { title: "virus", megabytes: 1, is_from_staff: true, has_malware: none }
  expect reviewed(policy, upload).starts_with("virus is held\nmissing: has_malware\n")
  expect reviewed(policy, Upload { ..upload, has_malware: true }).starts_with("""
    virus is published
    duty: record_notice("published")
    duty: alert_security
    """)
}

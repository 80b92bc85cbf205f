import system { FakeStdout }

test "the lecture is published with its notices, and the poster waits for the scanner" {
  var stdout = FakeStdout.new()
  with Console = edit stdout { main() }
  expect stdout.out.utf8_lossy() == """
    lecture is published
    duty: record_notice("size limit waived")
    duty: record_notice("published")
    publishing [rejection first]: accept, carried
      no malware: not applicable
      storage [first applicable]: accept, carried
        staff may go large: accept, carried
        size limit: reject
      open to all: accept, carried

    poster is held
    missing: has_malware
    publishing [rejection first]: undetermined (might accept or reject)
      no malware: undetermined (might reject), missing has_malware
      storage [first applicable]: not applicable
        staff may go large: not applicable
        size limit: not applicable
      open to all: accept


    """
}

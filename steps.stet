// The entries of a trace, and how they read as text.

import json
import printf
import ./combining { Method, Verdict }

// What one rule or group said. A group's step is followed by its members', one level deeper.
pub data Step<Fact> {
  name: Text,
  // The top of the policy has a depth of 0.
  depth: Size,
  verdict: Verdict,
  // Whether this accept or reject carried all the way to the top.
  carried: Bool,
  kind: StepKind<Fact>,
  // Whether this is a group that gave its fallback as its verdict.
  fell_back: Bool = false,
}

// A rule lists the facts that kept it from being evaluated, once each. A conflict is an exactly-one
// group in which several members accepted or rejected, so no further fact can settle it.
pub type StepKind<Fact> = rule(List<Fact>) | group(Method) | conflict

// Describes the step on one line, which is indented by its depth.
pub fn Step.line<Fact: Shown>(self) -> Text {
  // Whatever a name or a fact holds, it can't start a line that would pass for another step.
  claim every byte in result.bytes { byte != '\n' and byte != '\r' }

  // Nor can a name pass for another depth. The indent ends at a character that every font shows,
  // and only a step that gives its depth as a number has a `[` there.
  spec indent = 2 * min(@depth, 32)
  claim indent < result.size and every at in 0..indent { result[at] == ' ' }
  claim result[indent] is '!'..='~' and (result[indent] == '[') == (@depth > 32)

  label = indent_for(@depth) + shown_name(@name)
  said = verdict_words(@verdict) + if @carried { ", carried" } else { "" }
  cause = if @fell_back { ", by fallback" } else { "" }
  rest = match @kind {
    :rule([]) => ": {said}"
    :rule(missing) => ": {said}, missing {missing.map(fact => shown_fact("{fact}")).join(", ")}"
    :group(method) => " [{method_words(method)}]: {said}{cause}"
    :conflict => " [{method_words(:exactly_one)}]: {said}, several members apply"
  }

  label + printf.replace_control_chars(rest)
}

const max_indent = 32

// A deeper step gives its depth as a number, or the text of a deep policy would grow with the
// square of its depth.
fn indent_for(depth: Size) -> Text {
  if depth <= max_indent { "  ".repeat(depth) } else { "{"  ".repeat(max_indent)}[depth {depth}] " }
}

// A name is left bare only if it can't pass for more indentation, and it's clear where it ends.
// Outside ASCII, that would depend on the font.
fn shown_name(name: Str) -> Text {
  is_plain = not name.is_empty()
    and not name.starts_with(" ")
    and name.bytes.all(byte => byte is ' '..='~' and byte is not (':' | '[' | '"'))
  if is_plain { name } else { in_quotes(name) }
}

// A missing fact is put in quotes if it could pass for no fact, for several, or for one in quotes.
fn shown_fact(take printed: Text) -> Text {
  is_unclear = printed.is_empty() or printed.has(',') or printed.starts_with("\"")
  if is_unclear { in_quotes(printed) } else { printed }
}

// Control characters are replaced first, so that they're shown as U+FFFD and not as escapes.
fn in_quotes(text: Str) -> Text { json.quote(printf.replace_control_chars(text)) }

table verdict_words(verdict: Verdict) -> Str {
  :accept                         => "accept"
  :reject                         => "reject"
  :not_applicable                 => "not applicable"
  :undetermined(:might_accept)    => "undetermined (might accept)"
  :undetermined(:might_reject)    => "undetermined (might reject)"
  :undetermined(:might_do_either) => "undetermined (might accept or reject)"
}

table method_words(method: Method) -> Str {
  :rejection_first  => "rejection first"
  :acceptance_first => "acceptance first"
  :first_applicable => "first applicable"
  :exactly_one      => "exactly one"
}

// The rule that a sequence must wait for each operation that it starts, or stop it. It isn't part
// of a Sequence's type, since some that were saved before the rule break it and can still be read.
import error
import json
import server/http
import ./sequence { Role, Step }

// Whether the step is a settle or a sweep, with no later *WAI, *OPC? or *RST on its role. The steps
// whose numbers are in `skip` don't count.
pub spec fn is_unwaited(steps: [Step], skip: Set<Int>, index: Int) -> Bool {
  0 <= index < steps.size
    and not skip.has(index + 1)
    and steps[index].command is :settle(_, _) | :sweep(_)
    and not is_covered_from(steps, skip, index + 1, steps[index].role)
}

spec fn is_covered_from(steps: [Step], skip: Set<Int>, first: Int, role: Role) -> Bool {
  any i, step in steps {
    i >= first
      and not skip.has(i + 1)
      and step.role == role
      and step.command is :wait_to_continue | :ask_if_complete | :reset
  }
}

fn first_unwaited(steps: [Step], skip: Set<Int>) -> Size? {
  claim if result is some(found) { is_unwaited(steps, skip, found) }
  claim every i in 0..(result else steps.size) { not is_unwaited(steps, skip, i) }

  var covered = Set<Role>(), first: Size? = none
  for index, step in reverse steps {
    invariant every role: Role {
      covered.has(role) == is_covered_from(steps, skip, index, role)
    }

    if skip.has(index + 1) { continue }
    match step.command {
      :wait_to_continue | :ask_if_complete | :reset => covered.add(step.role)
      :settle(_, _) | :sweep(_) => if not covered.has(step.role) { first = index }
      :identify | :measure | :fetch => {}
    }
  }

  first
}

// Refuses steps that leave an operation with nothing to wait for it.
pub fn check(steps: [Step], skip: Set<Int> = Set()) {
  claim fails == any i in 0..steps.size { is_unwaited(steps, skip, i) }

  index = first_unwaited(steps, skip) else return
  sentence: Literal = if skip.is_empty() {
    `nothing waits for step {step}, on the role {role}: add *WAI or *OPC? for that role after it, or *RST to stop it`
  } else {
    `nothing waits for step {step}, on the role {role}: skip it too, or leave in a later *WAI, *OPC? or *RST for that role`
  }

  // An error's own message is logged, so the engineer's words go beside it, for `explain`.
  fail error.with_sentence(error.bad_request(code: "no_wait"), sentence, [
    ("step", "{index + 1}"),
    ("role", steps[index].role),
  ])
}

// The response to a failure, if it's from `check`.
pub fn explain(failure: error.Error) -> http.Response? {
  if failure.client_code() != "no_wait" { return none }

  (sentence, values) = try failure.sentence()
  var message = sentence
  for (name, value) in values { message = message.replace("\{{name}}", value) }
  body = json.object().put("error", failure.client_code()).put("message", message)
  http.json(failure.status, body.finish())
}

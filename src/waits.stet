// The rule that a sequence must wait for each operation that it starts, or stop it. It isn't part
// of a Sequence's type, since some that were saved before the rule break it and can still be read.
import error
import json
import server/http
import ./run { RunStep }
import ./sequence { Role, Step }

// A step of an upload, or of a run, which may be one to skip.
pub trait Planned {
  planned(self) -> read Step
  is_skipped(self) -> Bool
}

pub Step is Planned {
  fn planned(self) -> read Step { self }
  fn is_skipped(self) -> Bool { false }
}

pub RunStep is Planned {
  fn planned(self) -> read Step { @step }
  fn is_skipped(self) -> Bool { @skip }
}

// Whether the step is a settle or a sweep, with no later *WAI, *OPC? or *RST on its role. Steps
// that are to be skipped don't count.
pub spec fn is_unwaited<T: Planned>(steps: [T], index: Int) -> Bool {
  0 <= index < steps.size
    and not steps[index].is_skipped()
    and steps[index].planned().command is :settle(_, _) | :sweep(_)
    and not is_covered_from(steps, index + 1, steps[index].planned().role)
}

spec fn is_covered_from<T: Planned>(steps: [T], first: Int, role: Role) -> Bool {
  any i, row in steps {
    i >= first
      and not row.is_skipped()
      and row.planned().role == role
      and row.planned().command is :wait_to_continue | :ask_if_complete | :reset
  }
}

fn first_unwaited<T: Planned>(steps: [T]) -> Size? {
  claim if result is some(found) { is_unwaited(steps, found) }
  claim every i in 0..(result else steps.size) { not is_unwaited(steps, i) }

  var covered = Set<Role>(), first: Size? = none
  for index, row in reverse steps {
    invariant every role: Role { covered.has(role) == is_covered_from(steps, index, role) }

    if row.is_skipped() { continue }
    step = row.planned()
    match step.command {
      :wait_to_continue | :ask_if_complete | :reset => covered.add(step.role)
      :settle(_, _) | :sweep(_) => if not covered.has(step.role) { first = index }
      :identify | :measure | :fetch => {}
    }
  }

  first
}

// Refuses steps that leave an operation with nothing to wait for it.
pub fn check<T: Planned>(steps: [T]) {
  claim fails == any i in 0..steps.size { is_unwaited(steps, i) }

  index = first_unwaited(steps) else return
  sentence: Literal = if steps.any(row => row.is_skipped()) {
    `nothing waits for step {step}, on the role {role}: skip it too, or leave in a later *WAI, *OPC? or *RST for that role`
  } else {
    `nothing waits for step {step}, on the role {role}: add *WAI or *OPC? for that role after it, or *RST to stop it`
  }

  // An error's own message is logged, so the engineer's words go beside it, for `explain`.
  fail error.with_sentence(error.bad_request(code: "no_wait"), sentence, [
    ("step", "{index + 1}"),
    ("role", steps[index].planned().role),
  ])
}

// The response to a failure, if it's from `check`.
pub fn explain(failure: error.Error) -> http.Response? {
  if failure.client_code() != "no_wait" { return none }

  (sentence, values) = try failure.sentence()
  var message = sentence
  for (name, value) in values { message = message.replace("\{{name}}", value) }
  body = json.object().put("error", failure.client_code()).put("message", message)
  http.json(failure.status, body.finish())
}

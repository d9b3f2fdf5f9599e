import server/scenarios { Reply, checkpoint, stored_rows, wait }
import ./command { Command }
import ./scenes { post_sequence, sign_up, start_run, status_of, upload, with_server }

with scenarios

const unwaited_sweep: List<Str> = ["src SETTLE 5,0.2", "src *WAI", "src SWEEP 3600"]

fn expect_no_wait(refusal: Reply, step: Int, role: Str) {
  expect refusal.status() == 400 and refusal.text_at("error") == "no_wait"
  expect refusal.text_at("message")
    == "nothing waits for step {step}, on the role {role}: "
      + "add *WAI or *OPC? for that role after it, or *RST to stop it"
}

test "an upload with an operation that nothing waits for is refused, and isn't saved" {
  (lines, step, role): (List<Str>, Int, Str) = each(
    (unwaited_sweep, 3, "src"),
    (["src SWEEP 3600", "meter *WAI", "meter *OPC?"], 1, "src"),
    (["src SWEEP 0.05", "src MEAS?", "src FETCH?"], 1, "src"),
    (["a SWEEP 1", "b SETTLE 1,1", "c SWEEP 1", "a *OPC?", "b SWEEP 1"], 2, "b"),
    (["src *RST", "src SETTLE 1,1", "src *IDN?", "meter *RST"], 2, "src"),
  )

  with_server(() => {
    ann = sign_up("ann")
    _ = upload(ann, ["a *RST"])
    listed = ann.get("/sequences").body
    expect_no_wait(post_sequence(ann, lines), step, role)
    expect ann.get("/sequences").body == listed and stored_rows("sequences").size == 1
  })
}

test "a sequence that waits for its operations, stops them or has none is accepted, and passes" {
  (lines, instruments): (List<Str>, Str) = each(
    (
      ["src SETTLE 5,0.2", "src SWEEP 0.3", "meter *IDN?", "src *opc?", "src FETCH?"],
      `{"src":1,"meter":2}`,
    ),
    (["src SWEEP 3600", "src *RST"], `{"src":1}`),
    (["src MEAS?"], `{"src":1}`),
  )

  with_server(() => {
    ann = sign_up("ann")
    run = start_run(ann, lines, instruments)
    wait(1s)
    expect status_of(ann, run) == "passed"
  })
}

test "a bad command is refused before a missing wait" {
  with_server(() => {
    refusal = post_sequence(sign_up("ann"), ["src SWEEP 5", "src BOGUS"])
    expect refusal.status() == 400 and refusal.text_at("error") == "bad_request"
    expect refusal.text_at("field") == "steps[1].command"
  })
}

test "so is an upload that's over the quota" {
  with_server(() => {
    ann = sign_up("ann")
    for _ in 0..199 { _ = upload(ann, ["a *RST"]) }
    expect_no_wait(post_sequence(ann, unwaited_sweep), 3, "src")

    _ = upload(ann, ["a *RST"])
    refusal = post_sequence(ann, unwaited_sweep)
    expect refusal.status() == 409 and refusal.contains("You can keep 200 sequences")
    expect stored_rows("sequences").size == 200
  })
}

test "the role that a refusal names isn't logged" {
  with_server(() => {
    ann = sign_up("ann")
    since = checkpoint()
    expect_no_wait(post_sequence(ann, ["prototype SWEEP 1"]), 1, "prototype")
    wait(1m)
    expect since.places_reached("prototype").is_empty()
  })
}

// With few roles, steps often share one.
type FewRoles = a | b | c

test "the step that's found is the first with no later wait or reset on its role" (
  planned: [(FewRoles, Command)],
) {
  steps = planned.map(((role, command)) => Step { role: role.name, command })
  expected = List.filled_by(steps.size, i => i).find_where(i => {
    later = steps[i + 1..].filter(it => it.role == steps[i].role).map(it => "{it.command}")
    ["SETTLE", "SWEEP"].any(word => "{steps[i].command}".starts_with(word))
      and not ["*WAI", "*OPC?", "*RST"].any(word => later.has(word))
  })

  expect first_unwaited(steps) == expected
}

import server/scenarios { anonymous, kill, start, stored_rows }
import ./scenes { post_sequence, queue_run, sign_up, with_server }

with scenarios

const reset = `{"name":"reset","steps":[{"role":"source","command":"*RST"}]}`

test "an upload is saved once for each idempotency key, and survives a crash" {
  with_server(() => {
    ann = sign_up("ann").with_header("idempotency-key", "k")
    for _ in 0..2 {
      expect ann.post("/sequences", reset).int_at("step_count") == 1
    }

    expect anonymous().post("/sequences", reset).status() == 401

    kill()
    start([])
    expect stored_rows("sequences").size == 1
  })
}

test "a bad sequence is refused" {
  with_server(() => {
    ann = sign_up("ann")
    for body in [
      `{"name":"empty","steps":[]}`,
      reset.replace("reset", `two\nlines`),
      reset.replace("source", "The Source"),
      reset.replace(`"*RST"`, `"*RST","timeout_seconds":0`),
      reset.replace(`"*RST"`, `"*RST","timeout_seconds":604801`),
    ] {
      expect ann.post("/sequences", body).status() == 400
    }
  })
}

test "a name can have 100 characters, a role 32 and a sequence 10,000 steps, and no more" {
  with_server(() => {
    ann = sign_up("ann")
    expect post_sequence(ann, ["a *RST"], "é".repeat(100)).status() == 201
    expect post_sequence(ann, ["{"a".repeat(32)} *RST"]).status() == 201

    for (refusal, field) in [
      (post_sequence(ann, ["a *RST"], "é".repeat(101)), "name"),
      (post_sequence(ann, ["{"a".repeat(33)} *RST"]), "steps[0].role"),
      (post_sequence(ann, List<Str>.filled(10_001, "a *RST")), "steps"),
    ] {
      expect refusal.status() == 400 and refusal.text_at("field") == field
    }
  })
}

test "sequences are listed newest first, shown and deleted" {
  with_server(() => {
    ann = sign_up("ann")
    older = ann.post("/sequences", reset).text_at("id")
    newer = ann.post("/sequences", reset).text_at("id")

    first_page = ann.get("/sequences?limit=1")
    expect first_page.text_at("sequences.0.id") == newer
    expect ann.get("/sequences?from={first_page.text_at("next")}").text_at("sequences.0.id")
      == older
    expect ann.get("/sequences/{older}").text_at("steps.0.command") == "*RST"

    expect ann.delete("/sequences/{older}").status() == 204
    expect ann.delete("/sequences/{older}").status() == 404
    expect ann.get("/sequences/{older}").status() == 404
    expect ann.get("/sequences").int_at("sequences.size") == 1
  })
}

test "an unknown command is refused at the upload, and not in the night" {
  with_server(() => {
    refusal = sign_up("ann").post("/sequences", reset.replace("*RST", "*RESET"))
    expect refusal.status() == 400
    expect refusal.contains("steps[0].command") and refusal.contains("SWEEP seconds")
  })
}

test "a bad limit is refused at its step, before a missing wait, and nothing is saved" {
  with_server(() => {
    ann = sign_up("ann")
    for (line, field, words) in [
      ("src MEAS? min 2 max 1", "steps[1]", "min_volts above max_volts"),
      ("src FETCH? min 0.001 max 0", "steps[1]", "min_volts above max_volts"),
      ("src MEAS? max 1000.001", "steps[1].max_volts", ""),
      ("src MEAS? min -1000.001", "steps[1].min_volts", ""),
      ("src MEAS? min 0.0001", "steps[1].min_volts", ""),
      ("src MEAS? max null", "steps[1].max_volts", ""),
      (`src MEAS? max "five"`, "steps[1].max_volts", ""),
      ("src *OPC? min 1", "steps[1]", "MEAS? or FETCH?"),
      ("src SETTLE 1,1 max 1", "steps[1]", "MEAS? or FETCH?"),
    ] {
      refusal = post_sequence(ann, ["src SWEEP 5", line])
      expect refusal.status() == 400 and refusal.text_at("error") == "bad_request"
      expect refusal.text_at("field") == field and refusal.text_at("message").contains(words)
    }

    widest = post_sequence(ann, ["src SWEEP 5", "src MEAS? min -1000 max 1000 critical"])
    expect widest.text_at("error") == "no_wait"
    expect stored_rows("sequences").is_empty()
  })
}

test "a sequence and its run show a step's limits only where it has them" {
  with_server(() => {
    ann = sign_up("ann")
    id = post_sequence(ann, ["a MEAS?", "a MEAS? min -4.9 max 0", "a FETCH? max 5"]).text_at("id")
    run = queue_run(ann, id, `{"a":1}`).text_at("id")

    sequence = ann.get("/sequences/{id}")
    expect sequence.json_at("steps.0")
      == `{"role":"a","command":"MEAS?","timeout_seconds":3600.000}`
    for shown in [sequence, ann.get("/runs/{run}")] {
      expect not shown.json_at("steps.0").contains("volts")
      expect shown.json_at("steps.1").contains(`"min_volts":-4.900,"max_volts":0.000`)
      expect shown.json_at("steps.2").contains(`3600.000,"max_volts":5.000`)
    }
  })
}

test "a sequence and its run show `critical` only where it's true" {
  with_server(() => {
    ann = sign_up("ann")
    for (sent, is_shown) in [
      ("", false),
      (`,"critical":false`, false),
      (`,"critical":true`, true),
    ] {
      id = ann.post("/sequences", reset.replace(`"*RST"`, `"*RST"` + sent)).text_at("id")
      run = queue_run(ann, id, `{"source":1}`).text_at("id")
      for shown in [ann.get("/sequences/{id}"), ann.get("/runs/{run}")] {
        expect shown.json_at("steps.0").contains("critical") == is_shown
        expect shown.json_at("steps.0").contains(`"critical":true`) == is_shown
      }
    }
  })
}

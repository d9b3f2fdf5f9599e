import server/scenarios { anonymous, kill, start, stored_rows }
import ./scenes { sign_up, with_server }

with scenarios

const reset = `{"name":"reset","steps":[{"role":"source","command":"*RST"}]}`

test "an upload is saved once for each idempotency key, and survives a crash" {
  with_server(() => {
    ann = sign_up("ann").with_header("idempotency-key", "k")
    for _ in 0..2 {
      expect ann.post("/sequences", reset).int_at("step_count") == 1
    }

    expect anonymous().post("/sequences", reset).status() == 401

    kill()
    start([])
    expect stored_rows("sequences").size == 1
  })
}

test "a bad sequence is refused" {
  with_server(() => {
    ann = sign_up("ann")
    for body in [
      `{"name":"empty","steps":[]}`,
      reset.replace("reset", `two\nlines`),
      reset.replace("source", "The Source"),
      reset.replace(`"*RST"`, `"*RST","timeout_seconds":0`),
      reset.replace(`"*RST"`, `"*RST","timeout_seconds":604801`),
    ] {
      expect ann.post("/sequences", body).status() == 400
    }
  })
}

test "sequences are listed newest first, shown and deleted" {
  with_server(() => {
    ann = sign_up("ann")
    older = ann.post("/sequences", reset).text_at("id")
    newer = ann.post("/sequences", reset).text_at("id")

    first_page = ann.get("/sequences?limit=1")
    expect first_page.text_at("sequences.0.id") == newer
    expect ann.get("/sequences?from={first_page.text_at("next")}").text_at("sequences.0.id")
      == older
    expect ann.get("/sequences/{older}").text_at("steps.0.command") == "*RST"

    expect ann.delete("/sequences/{older}").status() == 204
    expect ann.delete("/sequences/{older}").status() == 404
    expect ann.get("/sequences/{older}").status() == 404
    expect ann.get("/sequences").int_at("sequences.size") == 1
  })
}

test "an unknown command is refused at the upload, and not in the night" {
  with_server(() => {
    refusal = sign_up("ann").post("/sequences", reset.replace("*RST", "*RESET"))
    expect refusal.status() == 400
    expect refusal.contains("steps[0].command") and refusal.contains("SWEEP seconds")
  })
}

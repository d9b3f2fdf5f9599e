import server/scenarios
import ./scenes { queue_run, sign_up, upload, with_server }

with scenarios

test "a run has its sequence's steps on the chosen instruments, even once that's deleted" {
  with_server(() => {
    ann = sign_up("ann")
    sequence = upload(ann, ["source SETTLE 5,30", "scope *WAI"])
    queued = queue_run(ann, sequence, `{"scope":7,"source":30}`)
    expect queued.status() == 202 and queued.text_at("status") == "queued"
    expect ann.delete("/sequences/{sequence}").status() == 204

    run = ann.get("/runs/{queued.text_at("id")}")
    expect run.int_at("steps.size") == 2
    expect run.int_at("steps.0.instrument") == 30 and run.int_at("steps.1.instrument") == 7
    expect run.text_at("steps.0.command") == "SETTLE 5,30"
    expect ann.get("/runs").text_at("runs.0.id") == queued.text_at("id")
  })
}

test "each role needs an instrument of its own, from the rack" {
  with_server(() => {
    ann = sign_up("ann")
    sequence = upload(ann, ["source *RST", "scope *RST"])
    for instruments in [
      `{}`,
      `{"source":1}`,
      `{"source":1,"meter":2}`,
      `{"source":1,"scope":2,"meter":3}`,
      `{"source":1,"scope":1}`,
      `{"source":1,"scope":31}`,
      `{"source":0,"scope":1}`,
    ] {
      expect queue_run(ann, sequence, instruments).status() == 400
    }

    expect queue_run(sign_up("bo"), sequence, `{"source":1,"scope":2}`).status() == 404
    expect ann.get("/runs").int_at("runs.size") == 0
  })
}

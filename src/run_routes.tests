import server/scenarios { move_clock, stored_rows, wait }
import ./scenes { path_of, queue_run, sign_up, start_run, status_of, upload, with_server }

with scenarios

test "a run has its sequence's steps on the chosen instruments, even once that's deleted" {
  with_server(() => {
    ann = sign_up("ann")
    sequence = upload(ann, ["source SETTLE 5,30", "scope *WAI", "source *WAI"])
    queued = queue_run(ann, sequence, `{"scope":7,"source":30}`)
    expect queued.status() == 202 and queued.text_at("status") == "queued"
    expect ann.delete("/sequences/{sequence}").status() == 204

    run = ann.get(path_of(queued))
    expect run.int_at("steps.size") == 3
    expect run.int_at("steps.0.instrument") == 30 and run.int_at("steps.1.instrument") == 7
    expect run.text_at("steps.0.command") == "SETTLE 5,30"
    expect ann.get("/runs").text_at("runs.0.id") == queued.text_at("id")
  })
}

test "each role needs an instrument of its own, from the rack" {
  with_server(() => {
    ann = sign_up("ann")
    sequence = upload(ann, ["source *RST", "scope *RST"])
    for instruments in [
      `{}`,
      `{"source":1}`,
      `{"source":1,"meter":2}`,
      `{"source":1,"scope":2,"meter":3}`,
      `{"source":1,"scope":1}`,
      `{"source":1,"scope":31}`,
      `{"source":0,"scope":1}`,
    ] {
      expect queue_run(ann, sequence, instruments).status() == 400
    }

    expect queue_run(sign_up("bo"), sequence, `{"source":1,"scope":2}`).status() == 404
    expect ann.get("/runs").int_at("runs.size") == 0
  })
}

test "a sequence that never was, is deleted or is another's gets one refusal, with the field's name" {
  with_server(() => {
    ann = sign_up("ann")
    deleted = upload(ann, ["a *RST"])
    expect ann.delete("/sequences/{deleted}").status() == 204

    for id in ["no-such-id", deleted, upload(sign_up("bo"), ["a *RST"])] {
      refusal = queue_run(ann, id, `{"a":1}`)
      expect refusal.status() == 404
      expect refusal.body
        == `{"error":"not_found","message":"sequence_id isn't the id of one of your sequences"}`
    }
  })
}

test "a run that's wrong in several ways gets the first refusal that applies" {
  with_server(() => {
    ann = sign_up("ann")
    sequence = upload(ann, [
      "a SWEEP 0.1",
      "a *WAI",
      "a FETCH?",
      "a MEAS? critical",
      "a SETTLE 1,1",
      "a *WAI",
      "a *IDN?",
      "a SWEEP 1",
      "a *WAI",
    ])

    refusals: List<(Str, Str, Str, Str)> = [
      (`{"b":1}`, "[4]", "wrong_roles", "each of the sequence's roles"),
      (`{"a":1}`, "[1,4,6,9]", "bad_request", "step 4 is critical"),
      (`{"a":1}`, "[1,6,9]", "bad_request", "step 3 fetches the data of the sweep at step 1"),
      (`{"a":1}`, "[6,9]", "no_wait", "nothing waits for step 5"),
      (`{"a":1}`, "[6]", "bad_request", "without the wait at step 6, step 7"),
    ]

    for (instruments, skip, code, reason) in refusals {
      refusal = queue_run(ann, sequence, instruments, skip)
      expect refusal.status() == 400 and refusal.text_at("error") == code
      expect refusal.text_at("message").contains(reason)
    }
  })
}

test "a number to skip that isn't a step's is refused before a shared instrument" {
  with_server(() => {
    ann = sign_up("ann")
    sequence = upload(ann, ["a *RST", "b *RST"])
    sharing = queue_run(ann, sequence, `{"a":1,"b":1}`)
    expect sharing.status() == 400 and sharing.text_at("error") == "shared_instrument"

    both = queue_run(ann, sequence, `{"a":1,"b":1}`, skip: "[3]")
    expect both.status() == 400 and both.text_at("error") == "bad_request"
    expect both.text_at("field") == "skip"
  })
}

test "runs are listed newest first, 50 to a page unless I ask for 1 to 200" {
  with_server(() => {
    ann = sign_up("ann")
    sequence = upload(ann, ["a *RST"])
    var queued = List<Text>()
    for _ in 0..51 {
      queued.push(queue_run(ann, sequence, `{"a":1}`).text_at("id"))
    }

    newest_first = queued.reversed()

    first_page = ann.get("/runs")
    expect listed_ids(first_page) == newest_first[..50]
    last_page = ann.get("/runs?from={first_page.text_at("next")}")
    expect listed_ids(last_page) == newest_first[50..] and not last_page.body.contains(`"next"`)
    expect listed_ids(ann.get("/runs?limit=200")) == newest_first

    for limit in [0, 201] {
      refusal = ann.get("/runs?limit={limit}")
      expect refusal.status() == 400 and refusal.text_at("field") == "limit"
    }
  })
}

fn listed_ids(page: scenarios.Reply) -> List<Text> {
  List.filled_by(page.int_at("runs.size"), i => page.text_at("runs.{i}.id"))
}

test "a run's report can be read once it has ended, in the lab's time" {
  with_server(settings: ["TIME_ZONE=Asia/Tokyo"], () => {
    ann = sign_up("ann")
    run = start_run(ann, ["a SWEEP 5", "a *OPC?"])
    expect ann.get("{run}/report").status() == 409
    wait(6s)
    expect ann.get("{run}/report").contains("| *OPC? | passed, reply 1 | sent 2027-03-01 18:00:")
  })
}

test "a run can be deleted, with its steps, only once its report has gone" {
  with_server(settings: ["MORNING_HOUR=10"], () => {
    ann = sign_up("ann")
    run = start_run(ann, ["a SWEEP 5", "a *WAI"])
    _ = start_run(ann, ["a *RST"])
    expect ann.delete(run).status() == 409
    wait(10s)
    expect status_of(ann, run) == "passed" and ann.delete(run).status() == 409
    wait(1h)
    expect ann.delete(run).status() == 204 and ann.get(run).status() == 404
    expect stored_rows("steps").size == 1
  })
}

fn expect_conflict(refusal: scenarios.Reply, code: Str) {
  expect refusal.status() == 409 and refusal.text_at("error") == code
}

test "a report, an abort or a delete that comes at the wrong time is told why" {
  with_server(() => {
    ann = sign_up("ann")
    move_clock(9h)  // It's now the evening.
    run = start_run(ann, ["a SWEEP 600", "a *WAI"])
    wait(1s)
    expect_conflict(ann.get("{run}/report"), "not_ended")
    expect_conflict(ann.delete(run), "not_reported")

    expect ann.post("{run}/abort", "").status() == 200
    expect_conflict(ann.post("{run}/abort", ""), "ended")
    wait(12h)
    expect_conflict(ann.delete(run), "not_reported")
  })
}

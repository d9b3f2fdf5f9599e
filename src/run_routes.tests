import server/scenarios { checkpoint, kill, move_clock, start, stored_rows, wait }
import ./scenes {
  bus_lines, path_of, queue_run, reported_results, results_of, sign_up, start_run, status_of,
  time_at, two_roles, upload, with_server,
}

with scenarios

test "a run has its sequence's steps on the chosen instruments, even once that's deleted" {
  with_server(() => {
    ann = sign_up("ann")
    sequence = upload(ann, ["source SETTLE 5,30", "scope *WAI", "source *WAI"])
    queued = queue_run(ann, sequence, `{"scope":7,"source":30}`)
    expect queued.status() == 202 and queued.text_at("status") == "queued"
    expect ann.delete("/sequences/{sequence}").status() == 204

    run = ann.get(path_of(queued))
    expect run.int_at("steps.size") == 3
    expect run.int_at("steps.0.instrument") == 30 and run.int_at("steps.1.instrument") == 7
    expect run.text_at("steps.0.command") == "SETTLE 5,30"
    expect ann.get("/runs").text_at("runs.0.id") == queued.text_at("id")
  })
}

test "each role needs an instrument of its own, from the rack" {
  with_server(() => {
    ann = sign_up("ann")
    sequence = upload(ann, ["source *RST", "scope *RST"])
    for instruments in [
      `{}`,
      `{"source":1}`,
      `{"source":1,"meter":2}`,
      `{"source":1,"scope":2,"meter":3}`,
      `{"source":1,"scope":1}`,
      `{"source":1,"scope":31}`,
      `{"source":0,"scope":1}`,
    ] {
      expect queue_run(ann, sequence, instruments).status() == 400
    }

    expect queue_run(sign_up("bo"), sequence, `{"source":1,"scope":2}`).status() == 404
    expect ann.get("/runs").int_at("runs.size") == 0
  })
}

test "a sequence that never was, is deleted or is another's gets one refusal, with the field's name" {
  with_server(() => {
    ann = sign_up("ann")
    deleted = upload(ann, ["a *RST"])
    expect ann.delete("/sequences/{deleted}").status() == 204

    for id in ["no-such-id", deleted, upload(sign_up("bo"), ["a *RST"])] {
      refusal = queue_run(ann, id, `{"a":1}`)
      expect refusal.status() == 404
      expect refusal.body
        == `{"error":"not_found","message":"sequence_id isn't the id of one of your sequences"}`
    }
  })
}

test "a run that's wrong in several ways gets the first refusal that applies" {
  with_server(() => {
    ann = sign_up("ann")
    sequence = upload(ann, [
      "a SWEEP 0.1",
      "a *WAI",
      "a FETCH?",
      "a MEAS? critical",
      "a SETTLE 1,1",
      "a *WAI",
      "a *IDN?",
      "a SWEEP 1",
      "a *WAI",
    ])

    refusals: List<(Str, Str, Str, Str)> = [
      (`{"b":1}`, "[4]", "wrong_roles", "each of the sequence's roles"),
      (`{"a":1}`, "[1,4,6,9]", "bad_request", "step 4 is critical"),
      (`{"a":1}`, "[1,6,9]", "bad_request", "step 3 fetches the data of the sweep at step 1"),
      (`{"a":1}`, "[6,9]", "no_wait", "nothing waits for step 5"),
      (`{"a":1}`, "[6]", "bad_request", "without the wait at step 6, step 7"),
    ]

    for (instruments, skip, code, reason) in refusals {
      refusal = queue_run(ann, sequence, instruments, skip)
      expect refusal.status() == 400 and refusal.text_at("error") == code
      expect refusal.text_at("message").contains(reason)
    }
  })
}

test "a number to skip that isn't a step's is refused before a shared instrument" {
  with_server(() => {
    ann = sign_up("ann")
    sequence = upload(ann, ["a *RST", "b *RST"])
    sharing = queue_run(ann, sequence, `{"a":1,"b":1}`)
    expect sharing.status() == 400 and sharing.text_at("error") == "shared_instrument"

    both = queue_run(ann, sequence, `{"a":1,"b":1}`, skip: "[3]")
    expect both.status() == 400 and both.text_at("error") == "bad_request"
    expect both.text_at("field") == "skip"
  })
}

test "runs are listed newest first, 50 to a page unless I ask for 1 to 200" {
  with_server(() => {
    ann = sign_up("ann")
    sequence = upload(ann, ["a *RST"])
    var queued = List<Text>()
    for _ in 0..51 {
      queued.push(queue_run(ann, sequence, `{"a":1}`).text_at("id"))
    }

    newest_first = queued.reversed()

    first_page = ann.get("/runs")
    expect listed_ids(first_page) == newest_first[..50]
    last_page = ann.get("/runs?from={first_page.text_at("next")}")
    expect listed_ids(last_page) == newest_first[50..] and not last_page.body.contains(`"next"`)
    expect listed_ids(ann.get("/runs?limit=200")) == newest_first

    for limit in [0, 201] {
      refusal = ann.get("/runs?limit={limit}")
      expect refusal.status() == 400 and refusal.text_at("field") == "limit"
    }
  })
}

fn listed_ids(page: scenarios.Reply) -> List<Text> {
  List.filled_by(page.int_at("runs.size"), i => page.text_at("runs.{i}.id"))
}

test "an abort keeps the results so far, and frees the worker and the instrument at once" {
  with_server(settings: ["WORKERS=1"], () => {
    (ann, bo) = (sign_up("ann"), sign_up("bo"))
    run = start_run(ann, ["a SETTLE 9,600", "a *WAI", "a *IDN?"])
    next = start_run(bo, ["a *OPC? within 0.001", "a MEAS?"])
    wait(10s)
    since = checkpoint()
    expect bo.post("{run}/abort", "").status() == 404
    expect ann.post("{run}/abort", "").text_at("status") == "aborted"
    expect ann.post("{run}/abort", "").status() == 409
    wait(1s)

    shown = ann.get(run)
    expect results_of(ann, run) == ["passed", "aborted", "aborted"]
    expect shown.text_at("steps.1.aborted_by") == "engineer"
    expect time_at(shown, "steps.1.ended_at") == time_at(shown, "ended_at")
    expect not since.was_logged("*IDN?")

    // Ann's settle isn't left running under Bo's steps.
    expect status_of(bo, next) == "passed" and bo.get(next).text_at("steps.1.reply") == "0.000"
  })
}

test "an abort doesn't hide a timeout or a reply that no worker has seen yet" {
  (timeout, result, logged) =
    each((600, "timed_out", "timeout"), (3_000, "passed", `reply text="1"`))
  with_server(() => {
    ann = sign_up("ann")
    _ = start_run(ann, ["a SWEEP 9000", "a *WAI within 9000"], `{"a":2}`)
    run = start_run(ann, ["a SWEEP 3000", "a *OPC? within {timeout}", "a FETCH?"])
    wait(1s)
    since = checkpoint()
    if each("the date jumps", "the run loses its worker") == "the date jumps" {
      move_clock(1h)
    } else {
      kill()
      start(["WORKERS=1"])
      wait(1h)
    }

    expect ann.post("{run}/abort", "").text_at("status") == "aborted"
    wait(2m)
    expect results_of(ann, run) == ["passed", result, "aborted"]

    lines = bus_lines(since)
    expect lines.size == 1 and lines[0].contains(logged) and lines[0].contains("step=2")
    expect lines[0].contains(ann.get(run).text_at("id"))
  })
}

test "a run whose last step had ended before the abort keeps its own verdict" {
  (timeout, verdict) = each((600, "timed_out"), (3_000, "passed"))
  with_server(() => {
    ann = sign_up("ann")
    run = start_run(ann, ["a SWEEP 3000", "a *WAI within {timeout}"])
    wait(1s)
    move_clock(1h)
    expect ann.post("{run}/abort", "").text_at("status") == verdict
  })
}

test "an abort changes a run's verdict only if it comes before its critical step has ended" {
  (delay, verdict, cause) = each((1m, "aborted", "engineer"), (1h, "timed_out", "critical_step"))
  with_server(() => {
    ann = sign_up("ann")
    run = start_run(ann, ["a SWEEP 3000", "a *WAI within 600 critical", "b *IDN?"], two_roles)
    wait(1s)
    move_clock(delay)
    expect ann.post("{run}/abort", "").text_at("status") == verdict
    expect ann.get(run).text_at("steps.2.aborted_by") == cause
  })
}

test "a late abort doesn't hide that a timeout had already cut off a critical step" {
  (cut_off, by_engineer) = ("ABORTED after a timeout on this instrument", "ABORTED by the engineer")
  (third, fourth, verdict, rest): (Str, Str, Str, List<Text>) = each(
    (
      "a *RST",
      "a MEAS? critical",
      "timed_out",
      [cut_off, cut_off, "ABORTED after critical step 4"],
    ),
    ("a *RST", "a MEAS?", "aborted", [by_engineer, by_engineer, by_engineer]),
    ("b *RST", "a MEAS? critical", "aborted", [by_engineer, by_engineer, by_engineer]),
    ("a *RST", "b MEAS? critical", "aborted", [by_engineer, by_engineer, by_engineer]),
  )

  with_server(() => {
    ann = sign_up("ann")
    lines: List<Str> = ["a SWEEP 3000", "a *WAI within 600", third, fourth, "b *IDN?"]
    run = start_run(ann, lines, two_roles)
    wait(1s)
    since = checkpoint()
    move_clock(1h)
    expect ann.post("{run}/abort", "").text_at("status") == verdict
    wait(2m)
    expect reported_results(ann, run) == ["passed", "TIMED OUT"] + rest
    expect not since.was_logged("command text=")
  })
}

test "a run that's aborted in the queue sends nothing" {
  with_server(settings: ["WORKERS=1"], () => {
    ann = sign_up("ann")
    since = checkpoint()
    _ = start_run(ann, ["a SWEEP 5", "a *WAI"])
    run = start_run(ann, ["a *IDN?"], each(`{"a":1}`, `{"a":2}`))
    expect ann.post("{run}/abort", "").status() == 200
    wait(10s)
    expect results_of(ann, run) == ["aborted"] and not since.was_logged("*IDN?")
  })
}

test "an abort that races a run's last steps either ends it or is refused" {
  with_server(() => {
    ann = sign_up("ann")
    (run, status) = simulate(only: [], () => {
      queued = start_run(ann, ["a *RST", "a *RST"])
      (queued, ann.post("{queued}/abort", "").status())
    })

    wait(1s)
    expect (status, status_of(ann, run)) is (200, "aborted") | (409, "passed")
    expect results_of(ann, run)[1] == status_of(ann, run)
  })
}

test "a run's report can be read once it has ended, in the lab's time" {
  with_server(settings: ["TIME_ZONE=Asia/Tokyo"], () => {
    ann = sign_up("ann")
    run = start_run(ann, ["a SWEEP 5", "a *OPC?"])
    expect ann.get("{run}/report").status() == 409
    wait(6s)
    expect ann.get("{run}/report").contains("| *OPC? | passed, reply 1 | sent 2027-03-01 18:00:")
  })
}

test "a run can be deleted, with its steps, only once its report has gone" {
  with_server(settings: ["MORNING_HOUR=10"], () => {
    ann = sign_up("ann")
    run = start_run(ann, ["a SWEEP 5", "a *WAI"])
    _ = start_run(ann, ["a *RST"])
    expect ann.delete(run).status() == 409
    wait(10s)
    expect status_of(ann, run) == "passed" and ann.delete(run).status() == 409
    wait(1h)
    expect ann.delete(run).status() == 204 and ann.get(run).status() == 404
    expect stored_rows("steps").size == 1
  })
}

fn expect_conflict(refusal: scenarios.Reply, code: Str) {
  expect refusal.status() == 409 and refusal.text_at("error") == code
}

test "a report, an abort or a delete that comes at the wrong time is told why" {
  with_server(() => {
    ann = sign_up("ann")
    move_clock(9h)  // It's now the evening.
    run = start_run(ann, ["a SWEEP 600", "a *WAI"])
    wait(1s)
    expect_conflict(ann.get("{run}/report"), "not_ended")
    expect_conflict(ann.delete(run), "not_reported")

    expect ann.post("{run}/abort", "").status() == 200
    expect_conflict(ann.post("{run}/abort", ""), "ended")
    wait(12h)
    expect_conflict(ann.delete(run), "not_reported")
  })
}

// Tests that find every route by themselves, including any that's added later.
import server/access_test { Customer }
import server/request_search
import server/scenarios { Reply, TestClient, anonymous, wait }
import server/two_worlds
import ./scenes { log_in, queue_run, sign_up, upload, with_server }

with scenarios

fn set_up_engineer(name: Str) -> Customer {
  (owner, spare) = (sign_up(name), log_in(name))
  lines: List<Str> = [
    "source MEAS? min -1 max 1 critical",
    "source *IDN?",
    "scope SWEEP 3000",
    "scope *WAI",
  ]
  sequence = upload(owner, lines, name)
  aborted = queue_run(owner, sequence, `{"source":1,"scope":2}`).text_at("id")
  _ = owner.post("/runs/{aborted}/abort", "")
  _ = queue_run(owner, sequence, `{"source":3,"scope":4}`, skip: "[2,2]")
  Customer { people: [owner], leavers: [(spare, spare.new_request("POST", "/logout", ""))] }
}

test "each route keeps engineers apart" {
  set_time_limit(5m)
  access_test.run(with_server, set_up_engineer, [:shared_reply("GET /instruments")])
}

test "no series of requests breaks a rule" (seed: request_search.Seed) {
  set_time_limit(5m)
  request_search.run(with_server, seed, set_up_engineer)
}

test "nobody else can tell that Ann has a sequence" {
  two_worlds.run(with_server, worlds => {
    (ann, bo) = (set_up_engineer("ann").people[0], set_up_engineer("bo").people[0])
    _ = worlds.secretly(
      owner: ann,
      outsiders: [bo, anonymous()],
      () => ann.post("/sequences", `{"name":"new","steps":[{"role":"a","command":"*RST"}]}`),
    )
  })
}

// Queues a run on instrument 9, and gives it time to get as far as it can.
fn run_on_nine(engineer: TestClient, name: Str, lines: [Str]) -> Reply {
  queued = queue_run(engineer, upload(engineer, lines, name), `{"a":9}`)
  wait(2s)
  queued
}

test "nobody else can tell that Ann had a run, once it has ended" {
  set_time_limit(5m)
  two_worlds.run(with_server, worlds => {
    (ann, bo) = (set_up_engineer("ann").people[0], set_up_engineer("bo").people[0])
    lines: List<Str> = ["a SETTLE 7,60", "a MEAS?", "a *WAI within 1", "a *RST"]
    _ = worlds.secretly(
      owner: ann,
      outsiders: [bo, anonymous()],
      () => run_on_nine(ann, "prototype", lines),
    )

    // Nor is her voltage left on the instrument, or her timeout held against it.
    _ = run_on_nine(bo, "probe", ["a MEAS?", "a *OPC?"])
  })
}

// Everyone may know that the instrument is in use.
test "nobody else can tell what's in Ann's run while it goes on" {
  set_time_limit(5m)
  two_worlds.run(with_server, worlds => {
    (ann, bo) = (set_up_engineer("ann").people[0], set_up_engineer("bo").people[0])
    _ = worlds.secretly_either(
      owner: ann,
      outsiders: [bo, anonymous()],
      () => run_on_nine(ann, "prototype", ["a FETCH?", "a MEAS?", "a SETTLE 7,3000", "a *WAI"]),
      () => run_on_nine(ann, "soak", ["a SWEEP 2000", "a *OPC? within 2500"]),
    )

    _ = run_on_nine(bo, "next in line", ["a MEAS?"])
  })
}

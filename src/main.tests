// Tests that find every route by themselves, including any that's added later.
import server/access_test { Customer }
import server/request_search
import server/scenarios { anonymous }
import server/two_worlds
import ./scenes { log_in, queue_run, sign_up, upload, with_server }

with scenarios

fn set_up_engineer(name: Str) -> Customer {
  (owner, spare) = (sign_up(name), log_in(name))
  sequence = upload(owner, ["source *IDN?", "scope SWEEP 3000", "scope *WAI"], name)
  aborted = queue_run(owner, sequence, `{"source":1,"scope":2}`).text_at("id")
  _ = owner.post("/runs/{aborted}/abort", "")
  _ = queue_run(owner, sequence, `{"source":3,"scope":4}`)
  Customer { people: [owner], leavers: [(spare, spare.new_request("POST", "/logout", ""))] }
}

test "each route keeps engineers apart" {
  set_time_limit(5m)
  access_test.run(with_server, set_up_engineer, [:shared_reply("GET /instruments")])
}

test "no series of requests breaks a rule" (seed: request_search.Seed) {
  set_time_limit(5m)
  request_search.run(with_server, seed, set_up_engineer)
}

test "nobody else can tell that Ann has a sequence" {
  two_worlds.run(with_server, worlds => {
    (ann, bo) = (set_up_engineer("ann").people[0], set_up_engineer("bo").people[0])
    _ = worlds.secretly(
      owner: ann,
      outsiders: [bo, anonymous()],
      () => ann.post("/sequences", `{"name":"new","steps":[{"role":"a","command":"*RST"}]}`),
    )
  })
}

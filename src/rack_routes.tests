import server/scenarios { anonymous, wait }
import ./scenes { sign_up, start_run, two_roles, with_server }

test "the rack shows which instruments are in use, and how many runs wait for each" with scenarios {
  with_server(() => {
    (ann, bo) = (sign_up("ann"), sign_up("bo"))
    _ = start_run(ann, ["a SWEEP 10", "a *WAI"])
    _ = start_run(ann, ["a *RST", "b *RST"], two_roles)
    wait(1s)

    rack = bo.get("/instruments")
    expect rack.int_at("instruments.size") == 30
    expect rack.json_at("instruments.0") == `{"address":1,"in_use":true,"runs_waiting":1}`
    expect rack.json_at("instruments.1") == `{"address":2,"in_use":false,"runs_waiting":1}`
    expect anonymous().get("/instruments").status() == 401

    wait(10s)
    expect bo.get("/instruments").json_at("instruments.0")
      == `{"address":1,"in_use":false,"runs_waiting":0}`
  })
}

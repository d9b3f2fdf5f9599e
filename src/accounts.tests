import server/scenarios { anonymous, as_user, checkpoint, wait }
import ./scenes { join_with_code, mailed_code, sign_up, start_run, with_server }

with scenarios

test "only an address's owner can join with it" {
  with_server(() => {
    code = mailed_code("bo")
    expect join_with_code("ann", code).status() == 403
    expect join_with_code("bo", "k7qm-2x9d-ht4b").status() == 403
    expect join_with_code("bo", code).status() == 201
    expect join_with_code("bo", code).status() == 409
  })
}

test "an engineer logs in with their password, and out again" {
  with_server(() => {
    _ = sign_up("ann")
    wrong = `{"email":"ann@example.com","password":"bo password"}`
    expect anonymous().post("/login", wrong).status() == 401

    ann = scenes.log_in("ann")
    expect ann.get("/runs").status() == 200
    expect ann.post("/logout", "").status() == 204
    expect ann.get("/runs").status() == 401
  })
}

test "a report goes to the address that the code went to" {
  with_server(() => {
    ann = as_user("ann").with_login(join_with_code("ANN", mailed_code("ann")))
    since = checkpoint()
    _ = start_run(ann, ["a *RST"])
    wait(1m)
    expect since.places_reached("soak") == [:mail("ann@example.com")]
  })
}

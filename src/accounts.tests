import server/scenarios { anonymous }
import ./scenes { join_with_code, mailed_code, sign_up, with_server }

with scenarios

test "only an address's owner can join with it" {
  with_server(() => {
    code = mailed_code("bo")
    expect join_with_code("ann", code).status() == 403
    expect join_with_code("bo", "k7qm-2x9d-ht4b").status() == 403
    expect join_with_code("bo", code).status() == 201
    expect join_with_code("bo", code).status() == 409
  })
}

test "an engineer logs in with their password, and out again" {
  with_server(() => {
    _ = sign_up("ann")
    wrong = `{"email":"ann@example.com","password":"bo password"}`
    expect anonymous().post("/login", wrong).status() == 401

    ann = scenes.log_in("ann")
    expect ann.get("/runs").status() == 200
    expect ann.post("/logout", "").status() == 204
    expect ann.get("/runs").status() == 401
  })
}

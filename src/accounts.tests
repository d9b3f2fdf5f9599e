import server/scenarios { anonymous, as_user, checkpoint, last_as_reply, wait }
import ./scenes { join_with_code, mailed_code, mails, sign_up, start_run, with_server }

with scenarios

test "only an address's owner can join with it" {
  with_server(() => {
    code = mailed_code("bo")
    expect join_with_code("ann", code).status() == 403
    expect join_with_code("bo", "k7qm-2x9d-ht4b").status() == 403
    expect join_with_code("bo", code).status() == 201
    expect join_with_code("bo", code).status() == 409
  })
}

test "an engineer logs in with their password, and out again" {
  with_server(() => {
    _ = sign_up("ann")
    wrong = `{"email":"ann@example.com","password":"bo password"}`
    expect anonymous().post("/login", wrong).status() == 401

    ann = scenes.log_in("ann")
    expect ann.get("/runs").status() == 200
    expect ann.post("/logout", "").status() == 204
    expect ann.get("/runs").status() == 401
  })
}

test "a report goes to the address that the code went to" {
  with_server(() => {
    ann = as_user("ann").with_login(join_with_code("ANN", mailed_code("ann")))
    since = checkpoint()
    _ = start_run(ann, ["a *RST"])
    wait(1m)
    expect since.places_reached("soak") == [:mail("ann@example.com")]
  })
}

// Writes the address with a capital wherever `capitals` has a bit set.
fn spell(address: Str, capitals: u32) -> Text {
  chars = address.char_list()
  List
    .filled_by(chars.size, i => {
      if ((capitals >> i) & 1) == 1 { "{chars[i]}".upper_ascii() } else { "{chars[i]}" }
    })
    .join("")
}

test "however an address is spelled, all of its mail goes to the mailbox that was confirmed" (
  when_asking: u32,
  when_joining: u32,
) {
  set_time_limit(5m)
  address = each("ann.lee+rack@example.com", "Édith@example.com")
  with_server(() => {
    since = checkpoint()
    asking = json.object().put("email", spell(address, when_asking))
    _ = anonymous().post("/join-code", asking.finish())
    wait(5s)
    code = last_as_reply(mails(since)).body.words().last() else panic("it's empty")

    joining = json.object().put("email", spell(address, when_joining)).put("code", code)
    joined = anonymous().post("/join", joining.put("password", "a long password").finish())
    _ = start_run(as_user("ann").with_login(joined), ["a *RST"])
    wait(5s)
    confirmed = since.places_reached(code)
    expect confirmed.size == 1 and since.places_reached("soak") == confirmed
  })
}

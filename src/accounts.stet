// Signing up, and logging in and out. An engineer's name is the address that their reports go to.
// They show that it's theirs as they join, so a typo can't lose a report or send it to a stranger.
import error
import json { Json }
import smtp
import server/account
import server/email_codes
import server/http { Anyone, NoLimit, Request, Response, SignedIn }
import server/jobs
import server/members
import server/saved_state { Draft }
import server/verbs { Verbs }
import ./mailer { Mailer }
import ./state { database }

pub const options = members.Options { names: :confirmed_emails }

pub fn add_routes(edit router: http.Router<Text>, mailer: Mailer) {
  router.write("POST /join-code", request_code)
  router.write("POST /logout", log_out)

  // These hash a password, so they get a longer time limit.
  router.with(members.slow, group => {
    group.write("POST /join", join)
    group.write("POST /login", log_in)
  })

  router.background(() => {
    email_codes.send_codes(database, (address, code) => {
      text = "To join the overnight sequence runner, use this code within an hour: {code}\n"
      jobs.require_sent(mailer.try_send(address, "Your code to join", text))
    })
  })
}

// Where an engineer's code was mailed. Their name keeps the capitals that they joined with, but
// server/email_codes puts ASCII letters in lower case.
pub fn confirmed_address(id: Str) -> smtp.Address {
  engineer = database.members().get(id) else panic("no engineer is ever removed")
  smtp.Address.parse_international(engineer.name.lower_ascii())
    else panic("a code was mailed to it")
}

data CodeRequest is Json { email: Text }

// The library limits the rate of this and the next two itself.
fn request_code(_: Anyone<NoLimit>, request: Request, sent: CodeRequest) -> Response {
  email_codes.request(request, sent.email, database)
  http.empty(202)
}

data Joining is Json { email: Text, code: Text, password: account.Password }

fn join(_: Anyone<NoLimit>, request: Request, sent: Joining) -> Response {
  // This comes first, so that only an address's owner can learn whether it has an account.
  if not email_codes.is_valid(sent.email, sent.code, database) {
    fail error.forbidden("that code is wrong or has expired", code: "bad_code")
  }

  login = members.Login(sent.email, sent.password)
  members.sign_up_and_log_in(request, login, database, (Draft { tx, .. }, member) => {
    email_codes.confirm(edit tx, member.owner(), sent.code, database)
    http.json(201, json.object().put("id", member.id).finish())
  })
}

data Credentials is Json { email: Text, password: account.Password }

fn log_in(_: Anyone<NoLimit>, request: Request, sent: Credentials) -> Response {
  members.log_in(request, members.Login(sent.email, sent.password), database, (_, member) => {
    http.json(200, json.object().put("id", member.id).finish())
  })
}

fn log_out(caller: SignedIn<Text>, request: Request) -> Response {
  members.log_out(request, caller, database)
}

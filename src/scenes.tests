// Helpers for the tests that run the real server on a simulated network, disk and clock.
import json
import time
import server/scenarios {
  Checkpoint, OutgoingCall, Reply, TestClient, anonymous, as_user, becomes_true, checkpoint,
  last_as_reply, mail_relay_address,
}
import ./main

pub fn with_server(settings: [Text] = [], scene: fn()) {
  scenarios.run(main.main, settings: mail_settings() + settings, scene)
}

pub fn mail_settings() -> List<Text> {
  ["SMTP={mail_relay_address("smtp")}", "MAIL_FROM=rack@example.com"]
}

pub fn mailed_code(name: Str) -> Text {
  since = checkpoint()
  _ = anonymous().post("/join-code", json.object().put("email", "{name}@example.com").finish())
  expect becomes_true(20s, () => not mails_to(since, name).is_empty())
  last_as_reply(mails_to(since, name)).body.words().last() else panic("the mail is empty")
}

pub fn join_with_code(name: Str, code: Str) -> Reply {
  body = json.object().put("email", "{name}@example.com").put("password", "{name} password")
  anonymous().post("/join", body.put("code", code).finish())
}

pub fn sign_up(name: Str) -> TestClient {
  as_user(name).with_login(join_with_code(name, mailed_code(name)))
}

pub fn log_in(name: Str) -> TestClient {
  body = json.object().put("email", "{name}@example.com").put("password", "{name} password")
  as_user(name).with_login(anonymous().post("/login", body.finish()))
}

table field_for(word: Str) -> Str? {
  "within"   => "timeout_seconds"
  "min"      => "min_volts"
  "max"      => "max_volts"
  "critical" => "critical"
  else       => none
}

// A line is a role and a command, and then any other fields, as in "source *WAI within 30" or
// "source MEAS? min 4.9 max 5.1 critical".
fn step_json(line: Str) -> Text {
  words = line.words().list()
  command_end = words.find_where(word => field_for(word) is not none) else words.size
  var fields = "\"role\":\"{words[0]}\",\"command\":\"{words[1..command_end].join(" ")}\""
  for word in words[command_end..] {
    fields.add(if field_for(word) is some(field) { ",\"{field}\":" } else { "{word}" })
    if word == "critical" { fields.add("true") }
  }

  "\{{fields}}"
}

pub fn post_sequence(engineer: TestClient, lines: [Str], name: Str = "soak") -> Reply {
  steps = lines.map(line => step_json(line))
  engineer.post("/sequences", "\{\"name\":\"{name}\",\"steps\":[{steps.join(",")}]}")
}

// Uploads a sequence and returns its id.
pub fn upload(engineer: TestClient, lines: [Str], name: Str = "soak") -> Text {
  post_sequence(engineer, lines, name).text_at("id")
}

pub fn queue_run(
  engineer: TestClient,
  sequence_id: Str,
  instruments: Str,
  skip: Str? = none,
) -> Reply {
  var fields = "\"sequence_id\":\"{sequence_id}\",\"instruments\":{instruments}"
  if skip is some(numbers) { fields.add(",\"skip\":{numbers}") }
  engineer.post("/runs", "\{{fields}}")
}

// The path of the run that a reply shows.
pub fn path_of(run: Reply) -> Text { "/runs/{run.text_at("id")}" }

// It settles, waits and measures three times. The second point takes ten minutes, and is out of
// limits.
pub const three_points: List<Str> = [
  "src SETTLE 1,0.1",
  "src *WAI",
  "src MEAS? min 0.9 max 1.1",
  "src SETTLE 40,600",
  "src *WAI",
  "src MEAS? max 5",
  "src SETTLE 3,0.1",
  "src *WAI",
  "src MEAS? min 2.9 max 3.1",
]

// The instruments for a sequence with the roles a and b.
pub const two_roles = `{"a":1,"b":2}`

// Queues a run of these lines, and returns its path.
pub fn start_run(
  engineer: TestClient,
  lines: [Str],
  instruments: Str = `{"a":1}`,
  skip: Str? = none,
) -> Text {
  path_of(queue_run(engineer, upload(engineer, lines), instruments, skip))
}

pub fn status_of(engineer: TestClient, run: Str) -> Text { engineer.get(run).text_at("status") }

pub fn results_of(engineer: TestClient, run: Str) -> List<Text> {
  shown = engineer.get(run)
  List.filled_by(shown.int_at("steps.size"), i => shown.text_at("steps.{i}.result"))
}

pub fn time_at(reply: Reply, path: Str) -> Moment {
  time.parse(reply.text_at(path)) else panic("that isn't a time")
}

pub fn report_lines(engineer: TestClient, run: Str) -> List<Text> {
  engineer.get("{run}/report").body.lines().map(line => "{line}")
}

// What the run's report says became of each step, as in "passed, reply 1".
pub fn reported_results(engineer: TestClient, run: Str) -> List<Text> {
  lines = report_lines(engineer, run).filter(line => line.starts_with("Step "))
  lines.map(line => "{line.split_text(" | ").get(3) else panic("a line has five parts")}")
}

pub fn mails(since: Checkpoint) -> List<OutgoingCall> { since.outgoing_calls("MAIL") }

pub fn mails_to(since: Checkpoint, name: Str) -> List<OutgoingCall> {
  since.outgoing_calls("MAIL {name}@example.com")
}

pub fn subjects(sent: [OutgoingCall]) -> List<Text> { sent.map(it => it.header("subject")) }

// The log's lines on commands, replies and timeouts.
pub fn bus_lines(since: Checkpoint) -> List<Text> {
  since.log_lines().filter(line => line.contains(" step="))
}

pub fn restart_count(since: Checkpoint) -> Int { since.output().count("ready") }

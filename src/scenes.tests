// Helpers for the tests that run the real server on a simulated network, disk and clock.
import server/scenarios { Reply, TestClient, anonymous, as_user }
import ./main

pub fn with_server(scene: fn()) { scenarios.run(main.main, scene) }

pub fn sign_up(name: Str) -> TestClient {
  as_user(name).with_login(anonymous().post("/join", "name={name}&password={name}+password", :form))
}

pub fn log_in(name: Str) -> TestClient {
  as_user(name)
    .with_login(anonymous().post("/login", "name={name}&password={name}+password", :form))
}

// Uploads a sequence and returns its id. Each line is a role and a command, and may end with a
// timeout in seconds, as in "source *WAI within 30".
pub fn upload(engineer: TestClient, lines: [Str], name: Str = "soak") -> Text {
  steps = lines.map(line => {
    (step, timeout) = line.cut_text(" within ")
    (role, command) = step.cut(' ')
    timeout_field = if timeout is some(seconds) { `,"timeout_seconds":` + seconds } else { "" }
    "\{\"role\":\"{role}\",\"command\":\"{command else ""}\"{timeout_field}}"
  })

  engineer.post("/sequences", "\{\"name\":\"{name}\",\"steps\":[{steps.join(",")}]}").text_at("id")
}

pub fn queue_run(engineer: TestClient, sequence_id: Str, instruments: Str) -> Reply {
  engineer.post("/runs", "\{\"sequence_id\":\"{sequence_id}\",\"instruments\":{instruments}}")
}

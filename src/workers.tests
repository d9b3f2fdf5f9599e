import sim
import system { LogRecord }
import server/saved_state
import server/scenarios {
  becomes_true, checkpoint, kill, move_clock, power_loss, send_sigterm, set_disk_fault, start, wait,
}
import ./accounts
import ./main
import ./scenes {
  bus_lines, mail_settings, mails_to, report_lines, reported_results, results_of, sign_up,
  start_run, status_of, time_at, two_roles, with_server,
}

with scenarios

test "a measurement after a wait sees the settled output, and the bus is logged" {
  with_server(() => {
    ann = sign_up("ann")
    since = checkpoint()
    run = start_run(ann, ["a SETTLE 10,100", "a MEAS?", "a *WAI", "a MEAS?", "a *OPC?"])
    wait(99s)
    expect results_of(ann, run) == ["passed", "passed", "pending", "pending", "pending"]
    wait(2s)

    shown = ann.get(run)
    expect shown.text_at("status") == "passed"
    expect shown.text_at("steps.1.reply") == "0.010" and shown.text_at("steps.3.reply") == "10.000"
    expect time_at(shown, "steps.2.ended_at") - time_at(shown, "steps.0.sent_at") == 100s

    lines = bus_lines(since)
    expect lines.size == 8 and lines.all(line => line.contains(shown.text_at("id")))
    expect lines[6].contains(`command text="*OPC?"`) and lines[6].contains("step=5")
    expect lines[7].contains(`reply text="1"`) and lines[7].contains("step=5")
  })
}

test "a timeout aborts the rest on one instrument, and nothing more is sent to it" {
  with_server(() => {
    ann = sign_up("ann")
    since = checkpoint()
    lines: List<Str> = ["a SWEEP 60", "a *WAI within 30", "a FETCH?", "b *IDN?", "a *RST"]
    run = start_run(ann, lines, two_roles)
    wait(31s)
    expect results_of(ann, run) == ["passed", "timed_out", "aborted", "passed", "aborted"]
    expect status_of(ann, run) == "timed_out"
    expect since.was_logged("*IDN?") and not since.was_logged("FETCH?")
  })
}

test "a second settle or sweep fails while the first is running, and its error is logged" {
  with_server(() => {
    ann = sign_up("ann")
    since = checkpoint()
    run = start_run(ann, ["a SETTLE 1,600", "a SETTLE 2,1", "a SWEEP 600", "a SWEEP 1", "a *RST"])
    wait(1s)

    expect status_of(ann, run) == "failed"
    expect report_lines(ann, run)[3..5]
      == ["Totals: 3 passed, 2 failed, 0 timed out, 0 aborted", "Look at steps: 2, 4"]
    results = reported_results(ann, run)
    expect results[1] == `FAILED, error -221,"Settings conflict"`
    expect results[3] == `FAILED, error -213,"Init ignored"`

    warnings = since.log_lines().filter(line => line.contains("error reply"))
    expect warnings.size == 2
    for i, number in [2, 4] {
      expect warnings[i].contains("warn: error reply")
      expect warnings[i].contains("run=\"{run.trim_prefix("/runs/")}\" step={number} ")
    }
  })
}

test "no more runs go at once than there are workers" {
  with_server(settings: ["WORKERS=2"], () => {
    ann = sign_up("ann")
    paths = List.filled_by(3, i => start_run(ann, ["a SWEEP 20", "a *WAI"], "\{\"a\":{i + 1}}"))
    wait(10s)
    expect paths.map(run => status_of(ann, run)) == ["running", "running", "queued"]
    wait(20s)
    expect paths.map(run => status_of(ann, run)) == ["passed", "passed", "running"]
  })
}

test "a run waits only for its instruments, unless the lab has set fewer workers" {
  (given, running, status): (List<Text>, Int, Str) =
    each(([], 29, "passed"), (["WORKERS=8"], 8, "queued"))
  with_server(settings: given, () => {
    (ann, bo) = (sign_up("ann"), sign_up("bo"))
    paths = List.filled_by(29, i => {
      start_run(ann, ["src SWEEP 600", "src *WAI"], "\{\"src\":{i + 1}}")
    })

    last = start_run(bo, ["src *IDN?"], `{"src":30}`)
    wait(1s)
    expect status_of(bo, last) == status
    wait(5m)
    expect status_of(bo, last) == status
    expect paths.count(run => status_of(ann, run) == "running") == running
  })
}

test "engineers who want one instrument at the same time get it in turn" {
  with_server(() => {
    engineers = [sign_up("ann"), sign_up("bo"), sign_up("cy")]
    paths = simulate(only: [], () => {
      queued = tasks.map(engineers, it => start_run(it, ["a SWEEP 1", "a *WAI", "a FETCH?"]))
      wait(5s)
      queued
    })

    shown = List.filled_by(3, i => engineers[i].get(paths[i]))
    expect shown.all(it => it.text_at("status") == "passed")
    spans = shown.map(it => (time_at(it, "started_at"), time_at(it, "ended_at"))).sorted()
    expect spans[0].1 <= spans[1].0 and spans[1].1 <= spans[2].0
  })
}

test "a wait still holds after a restart, and nothing is sent twice" {
  with_server(() => {
    ann = sign_up("ann")
    since = checkpoint()
    run = start_run(ann, ["a SWEEP 60", "a *WAI", "a FETCH?"])
    wait(10s)
    match each("kill", "power", "stop") {
      "kill" => kill()
      "power" => power_loss()
      else => send_sigterm()
    }

    start([])
    wait(10s)
    expect results_of(ann, run) == ["passed", "pending", "pending"]
    wait(45s)
    expect status_of(ann, run) == "passed"
    expect since.log_lines().count(line => line.contains("info: command")) == 3
  })
}

test "a run goes on once a full disk has room, and follows the date if it jumps" {
  with_server(() => {
    ann = sign_up("ann")
    run = start_run(ann, ["a SWEEP 5", "a *WAI within 6", "a SWEEP 3000", "a *WAI"])
    wait(1s)
    set_disk_fault(:full)
    wait(30s)
    set_disk_fault(:ok)
    expect becomes_true(1m, () => results_of(ann, run) == ["passed", "passed", "passed", "pending"])
    move_clock(1h)
    expect becomes_true(61s, () => status_of(ann, run) == "passed")
  })
}

// A log with a bug, which panics at each line that has one of these texts.
data BuggyLog { texts: List<Text> }

BuggyLog is Log {
  fn record(self, record: LogRecord) {
    if @texts.any(text => "{record}".contains(text)) { panic("a planted bug") }
    Log.record(record)
  }

  forward line, is_enabled
}

fn main_with_buggy_log() -> u8 {
  texts: List<Text> = (Env.get("PANIC_AT") else "").split(',').map(text => "{text}")
  with Log = BuggyLog { texts } { main.main() }
}

fn with_buggy_log(texts: [Text], scene: fn()) {
  buggy: List<Text> = ["WORKERS=1", "PANIC_AT={texts.join(",")}"]
  scenarios.run(main_with_buggy_log, settings: mail_settings() + buggy, scene)
}

test "a run whose worker panics is aborted and reported, and the next run gets its turn" {
  sim.allow_panics(1)
  with_buggy_log(["*IDN?"], () => {
    (ann, bo) = (sign_up("ann"), sign_up("bo"))
    since = checkpoint()
    run = start_run(ann, ["a SWEEP 5", "a *WAI", "a *IDN?", "a FETCH?", "a *RST"])
    next = start_run(bo, ["a *OPC?"])
    wait(1m)

    expect sim.panic_count() == 1 and since.was_logged("a run is aborted by a fault")
    expect results_of(ann, run) == ["passed", "passed", "passed", "aborted", "aborted"]
    expect ann.get(run).text_at("steps.3.aborted_by") == "server_fault"
    expect status_of(bo, next) == "passed"

    received = mails_to(since, "ann")
    expect received.size == 1 and received[0].header("subject") == "Run aborted: soak"
    for number in 1..=5 { expect received[0].body.count("Step {number} ") == 1 }
    expect received[0].body.count("ABORTED by a fault in the server") == 2
  })
}

test "a run goes on if its worker is stopped between turns" {
  sim.allow_panics(1)
  with_buggy_log(["a run is held up"], () => {
    ann = sign_up("ann")
    run = start_run(ann, ["a SWEEP 5", "a *WAI", "a FETCH?"])
    wait(1s)
    set_disk_fault(:full)
    wait(6s)
    set_disk_fault(:ok)
    wait(1h)
    expect sim.panic_count() == 1 and status_of(ann, run) == "passed"
  })
}

// These lines come from inside a turn, and from each place that deals with one that went wrong.
const worker_lines: List<Text> = [
  "command text=",
  "reply text=",
  "a run is held up",
  "a run is aborted by a fault",
]

test "wherever a worker panics, every run ends, frees its instrument and has one report" {
  set_time_limit(5m)
  sim.allow_panics(100)
  var texts: List<Text> = ["no line has this"]
  for line in worker_lines {
    if each(false, true) { texts.push(line) }
  }

  with_buggy_log(texts, () => {
    (ann, bo) = (sign_up("ann"), sign_up("bo"))
    since = checkpoint()
    _ = start_run(ann, ["a SWEEP 5", "a *OPC?", "a FETCH?", "a *RST"])
    _ = start_run(bo, ["a MEAS?", "a *RST"])
    if each(false, true) {
      wait(1s)
      set_disk_fault(:full, optional: true)
      wait(10s)
      set_disk_fault(:ok)
    }

    wait(1h)
    for name in ["ann", "bo"] { expect mails_to(since, name).size == 1 }

    expect bo.get("/instruments").json_at("instruments.0")
      == `{"address":1,"in_use":false,"runs_waiting":0}`
  })
}

// With BUG=yes, it takes one turn of each run that's ready, panics before that's saved, and exits.
fn main_or_buggy_turn() -> u8 {
  if Env.get("BUG") != "yes" { return main.main() }

  take_buggy_turns() catch _ { return 1 }
  0
}

fn take_buggy_turns() {
  options = saved_state.Options { members: accounts.options }
  with settings.Given = settings.give(Morning {}), saved_state.Store = database.open(options) {
    for key in runs.ready(database.state()) {
      abort_on_panic(key, () => database.change(rules.no_caller(), (state, tx) => {
        _ = runs.advance(edit state, key, tx.now, Morning {})
        panic("a planted bug")
      }))
    }
  }
}

test "a turn that panics in its change saves nothing, and its run is aborted and reported" {
  sim.allow_panics(1)
  scenarios.run(main_or_buggy_turn, settings: mail_settings(), () => {
    ann = sign_up("ann")
    since = checkpoint()
    run = start_run(ann, ["a SWEEP 5", "a *WAI", "a FETCH?"])
    wait(1s)
    kill()
    wait(10s)  // The turn would pass the wait, if it were saved.
    start(["BUG=yes"])
    expect becomes_true(10s, () => since.exit_codes().has(0))
    start(["BUG=no"])
    wait(1m)

    expect sim.panic_count() == 1 and results_of(ann, run) == ["passed", "aborted", "aborted"]
    received = mails_to(since, "ann")
    expect received.size == 1
      and received[0].contains("*WAI | ABORTED by a fault in the server | sent")
  })
}

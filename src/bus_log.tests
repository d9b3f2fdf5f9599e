import server/scenarios { becomes_true, checkpoint, wait }
import ./scenes { bus_lines, restart_count, sign_up, start_run, status_of, with_server }

with scenarios

// A turn is logged just after it's saved, and has up to two lines.
test "whatever fails, no line is logged twice, and only a crash or a stopped turn loses any" {
  set_time_limit(5m)
  with_server(() => {
    ann = sign_up("ann")
    since = checkpoint()
    run = start_run(ann, ["a SWEEP 2", "a *OPC?", "a FETCH?"])
    wait(1s)
    simulate(() => wait(2s))
    expect becomes_true(30m, () => status_of(ann, run) == "passed")

    lines = bus_lines(since)
    restarts = restart_count(since)
    stops = since.log_lines().count(line => line.contains("its turn was stopped"))
    expect Set.of(lines).size == lines.size
    expect 5 - 2 * (restarts + stops) <= lines.size <= 5
  })
}

test "with several runs under way, each crash or stopped turn loses at most two lines of each" {
  set_time_limit(5m)
  with_server(() => {
    ann = sign_up("ann")
    since = checkpoint()
    lines: List<Str> = ["a SWEEP 2", "a *OPC?", "a *IDN?", "a *IDN?"]
    paths = List.filled_by(3, i => start_run(ann, lines, "\{\"a\":{i + 1}}"))
    wait(1s)
    simulate(() => wait(2s))
    expect becomes_true(30m, () => paths.all(run => status_of(ann, run) == "passed"))

    restarts = restart_count(since)
    for run in paths {
      id = run.trim_prefix("/runs/")
      logged = since.log_lines().filter(line => line.contains(id))
      stops = logged.count(line => line.contains("its turn was stopped"))
      expect 7 - 2 * (restarts + stops) <= logged.count(line => line.contains(" step=")) <= 7
    }
  })
}

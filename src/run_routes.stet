// The routes for an engineer's runs.
import error
import json { Json }
import settings
import server/http { Accepted, Reply, Request, Response, SignedIn }
import server/verbs { Verbs }
import ./aborts
import ./admission
import ./bus_log
import ./instrument { Address }
import ./morning { Morning }
import ./paging
import ./report
import ./room
import ./run
import ./run_views { RunView }
import ./runs
import ./sequence { Role }
import ./skips
import ./state { database, Key, State }
import ./waits

pub fn add_routes(edit router: http.Router<Text>) {
  // There's room to skip nearly all of the longest sequence, even if the JSON is indented.
  router.with(http.Options { max_body: 1 << 20, cpu: 2s }, group => {
    group.write("POST /runs", enqueue)
  })

  // These too may go through every step of the longest sequence.
  router.with(http.Options { cpu: 2s }, group => {
    group.read("GET /runs/:id", show)
    group.read("GET /runs/:id/report", show_report)
    group.write("POST /runs/:id/abort", abort)
    group.write("DELETE /runs/:id", delete)
  })

  router.read("GET /runs", list)
}

data NewRun is Json { sequence_id: Text, instruments: Map<Role, Address>, skip: List<Int> = [] }

// A run gets the first refusal that applies, in the order of these lines.
fn enqueue(caller: SignedIn<Text>, request: Request, body: http.Later<NewRun>) -> Response {
  admission.write(request, caller, body, (state, tx, new) => {
    sequence = state.sequences.get((tx.user_id, new.sequence_id))
      else fail error.not_found("sequence_id isn't the id of one of your sequences")
    skip = skips.numbers_of(new.skip, sequence.steps.size)
    run.check_instruments(sequence, new.instruments)

    id = tx.new_id()
    key: Key = (tx.user_id, id)
    queued = runs.enqueue(edit state, key, sequence, new.instruments, tx.now, skip)
    steps = runs.steps_of(state, key)
    skips.check_critical_steps(steps)
    skips.check_fetches(steps)
    admission.after_quotas(state, tx, () => {
      // The sequence may be older than the rule on waits, or its waits may be skipped.
      waits.check(steps)
      skips.check_overtaking(steps)
    })

    Accepted(run_views.summary(id, queued)).respond()
  })
}

data Listing is Json { runs: List<RunView>, next: Text? }

fn list(caller: SignedIn<Text>, request: Request, wanted: paging.Wanted) -> Listing {
  database.read(request, state => {
    newest_first = state.runs.all().under(caller.id).reversed()
    page =
      newest_first.page(wanted.from, wanted.limit, ((_, id), run) => run_views.summary(id, run))
    Listing { runs: page.items, next: page.next }
  })
}

fn show(caller: SignedIn<Text>, request: Request, id: Str) -> RunView {
  database.read(request, state => detail_for(state, caller.id, id))
}

// privacy.stet proves that this and `report_for` show nothing of anyone else's.
pub fn detail_for(state: State, viewer: Str, id: Str) -> RunView {
  run = error.found(state.runs.get((viewer, id)))
  run_views.detail(id, run, runs.steps_of(state, (viewer, id)))
}

fn abort(caller: SignedIn<Text>, request: Request, id: Str) -> Response {
  morning = settings.Given<Morning>.get()
  room.one_at_a_time(() => database.write(request, caller, (state, tx) => {
    key: Key = (tx.user_id, id)
    if error.found(state.runs.get(key)).phase is :ended(_) {
      fail error.conflict("the run has already ended", code: "ended")
    }

    if aborts.by_engineer(edit state, key, tx.now, morning) is some(exchange) {
      bus_log.write_once_saved(edit tx, id, exchange)
    }

    http.json_of(200, run_views.summary(id, error.found(state.runs.get(key))))
  }))
}

fn show_report(caller: SignedIn<Text>, request: Request, id: Str) -> Response {
  morning = settings.Given<Morning>.get()
  http.text(200, database.read(request, state => report_for(state, caller.id, id, morning)))
}

pub fn report_for(state: State, viewer: Str, id: Str, morning: Morning) -> Text {
  if error.found(state.runs.get((viewer, id))).phase is not :ended(_) {
    fail error.conflict("the run hasn't ended", code: "not_ended")
  }

  report.of_run(state, (viewer, id), morning.zone).text
}

fn delete(caller: SignedIn<Text>, request: Request, id: Str) -> Response {
  room.one_at_a_time(() => database.write(request, caller, (state, tx) => {
    key: Key = (tx.user_id, id)
    if not error.found(state.runs.get(key)).is_reported() {
      fail error.conflict("a run is kept until its report has gone", code: "not_reported")
    }

    runs.remove(edit state, key)
    http.empty(204)
  }))
}

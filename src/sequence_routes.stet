// The routes for an engineer's sequences.
import error
import json { Json }
import server/http { Created, Reply, Request, Response, SignedIn }
import server/verbs { Verbs }
import ./admission
import ./command { Command, Seconds, Volts }
import ./paging
import ./room
import ./sequence { Name, Sequence, Step, Steps }
import ./state { database, State }
import ./waits

pub fn add_routes(edit router: http.Router<Text>) {
  router.with(http.Options { max_body: room.max_upload_bytes, cpu: 2s }, group => {
    group.write("POST /sequences", upload)
  })

  router.read("GET /sequences", list)
  router.read("GET /sequences/:id", show)
  router.write("DELETE /sequences/:id", delete)
}

data Summary is Json { id: Text, name: Text, step_count: Int }

fn summary(id: Str, sequence: Sequence) -> Summary {
  Summary { id, name: sequence.name, step_count: sequence.steps.size }
}

data Upload is Json { name: Name, steps: Steps }

fn upload(caller: SignedIn<Text>, request: Request, body: http.Later<Upload>) -> Response {
  admission.write(request, caller, body, (state, tx, sent) => {
    id = tx.new_id()
    sequence = Sequence { name: sent.name, steps: sent.steps }
    shown = summary(id, sequence)
    state.sequences.insert((tx.user_id, id), sequence)
    admission.after_quotas(state, tx, () => waits.check(sent.steps))
    Created(shown).respond()
  })
}

data Listing is Json { sequences: List<Summary>, next: Text? }

fn list(caller: SignedIn<Text>, request: Request, wanted: paging.Wanted) -> Listing {
  database.read(request, state => {
    newest_first = state.sequences.all().under(caller.id).reversed()
    page = newest_first.page(wanted.from, wanted.limit, ((_, id), found) => summary(id, found))
    Listing { sequences: page.items, next: page.next }
  })
}

pub data Detail is Json { id: Text, name: Text, steps: List<StepView> }

// A step's timeout is shown even if it's the default, and `critical` only if it's true.
pub data StepView {
  role: Text,
  command: Command,
  timeout_seconds: Seconds,
  min_volts: Volts?,
  max_volts: Volts?,
  critical: Bool = false,
}

pub StepView is Json { omits_defaults = true }

fn step_view(step: Step) -> StepView {
  Step { role, command, timeout_seconds, min_volts, max_volts, critical } = step
  StepView { role, command, timeout_seconds, min_volts, max_volts, critical }
}

fn show(caller: SignedIn<Text>, request: Request, id: Str) -> Detail {
  database.read(request, state => detail_for(state, caller.id, id))
}

// privacy.stet proves that this shows nothing of anyone else's.
pub fn detail_for(state: State, viewer: Str, id: Str) -> Detail {
  found = error.found(state.sequences.get((viewer, id)))
  Detail { id, name: found.name, steps: found.steps.map(step => step_view(step)) }
}

fn delete(caller: SignedIn<Text>, request: Request, id: Str) -> Response {
  database.write(request, caller, (state, tx) => {
    if not state.sequences.has((tx.user_id, id)) { fail error.not_found() }
    state.sequences.remove((tx.user_id, id))
    http.empty(204)
  })
}

// The routes for an engineer's sequences.
import json { Json }
import server/http { Created, Reply, Request, Response, SignedIn }
import server/verbs { Verbs }
import ./sequence { Name, Sequence, Steps }
import ./state { database }

pub fn add_routes(edit router: http.Router<Text>) {
  // There's room for the longest sequence, even if its JSON is indented.
  router.with(http.Options { max_body: 4 << 20, cpu: 2s }, group => {
    group.write("POST /sequences", upload)
  })
}

data Summary is Json { id: Text, name: Text, step_count: Int }

fn summary(id: Str, sequence: Sequence) -> Summary {
  Summary { id, name: sequence.name, step_count: sequence.steps.size }
}

data Upload is Json { name: Name, steps: Steps }

fn upload(caller: SignedIn<Text>, request: Request, sent: Upload) -> Response {
  sequence = Sequence { name: sent.name, steps: sent.steps }
  database.write(request, caller, (state, tx) => {
    id = tx.new_id()
    state.sequences.insert((tx.user_id, id), sequence)
    Created(summary(id, sequence)).respond()
  })
}

// Proves that the reply to a request for one sequence, run or report depends on the viewer's own
// rows alone, and so does its refusal. Nothing calls this code. It trusts each handler to pass its
// caller as the viewer. The two lists walk their tables, which a proof can't follow, so they're
// only tested.
import error
import ./morning { Morning }
import ./run_routes
import ./sequence_routes
import ./state { State }

type Answer<T> = replied(T) | refused(error.Error)

fn answer<T>(reply: fn() -> T fails error.Error) -> Answer<T> {
  :replied(reply() catch refusal { return :refused(refusal) })
}

// Everyone else's rows may differ in any way.
spec fn have_same_rows_of(a: State, b: State, viewer: Str) -> Bool {
  every id: Text {
    identical(a.sequences.row((viewer, id)), b.sequences.row((viewer, id)))
      and identical(a.runs.row((viewer, id)), b.runs.row((viewer, id)))
      and every index: Int {
        identical(a.steps.row((viewer, id, index)), b.steps.row((viewer, id, index)))
      }
  }
}

pub fn others_dont_affect_a_sequence(a: State, b: State, viewer: Str, id: Str) -> ProofOnly<Bool>
    fails nothing {
  claim result

  in_a = answer(() => sequence_routes.detail_for(a, viewer, id))
  in_b = answer(() => sequence_routes.detail_for(b, viewer, id))
  proof_only(not have_same_rows_of(a, b, viewer) or identical(in_a, in_b))
}

pub fn others_dont_affect_a_run(a: State, b: State, viewer: Str, id: Str) -> ProofOnly<Bool>
    fails nothing {
  claim result

  in_a = answer(() => run_routes.detail_for(a, viewer, id))
  in_b = answer(() => run_routes.detail_for(b, viewer, id))
  proof_only(not have_same_rows_of(a, b, viewer) or identical(in_a, in_b))
}

pub fn others_dont_affect_a_report(
  a: State,
  b: State,
  viewer: Str,
  id: Str,
  morning: Morning,
) -> ProofOnly<Bool> fails nothing {
  claim result

  in_a = answer(() => run_routes.report_for(a, viewer, id, morning))
  in_b = answer(() => run_routes.report_for(b, viewer, id, morning))
  proof_only(not have_same_rows_of(a, b, viewer) or identical(in_a, in_b))
}

// What an upload and a new run both go through to be accepted. Their routes give their own
// refusals, in the order of their lines, and this adds those for a quota and for the lab's room.
import error
import server/http { Request, Response, SignedIn }
import server/saved_state { Tx }
import ./room
import ./state { database, State }

// Reads the body, and saves what `add` makes of it. No room in the lab is the last reason to
// refuse.
pub inline fn write<T: http.Input>(
  request: Request,
  caller: SignedIn<Text>,
  body: http.Later<T>,
  add: pure fn(edit State, edit Tx, T) -> Response fails error.Error,
) -> Response {
  room.one_at_a_time(() => {
    sent = body.read()

    // A change can't measure the memory, and nothing else can be added between this and the change.
    memory = room.measure()
    database.write(request, caller, (state, tx) => {
      response = add(edit state, edit tx, sent)
      after_quotas(state, tx, () => room.check(state, memory))
      response
    })
  })
}

// Makes checks whose refusals come after a quota's. The store only gives that one as the change
// ends, so a change that's over a quota has to be left to get there.
pub inline fn after_quotas(state: State, tx: Tx, check: pure fn() fails error.Error) {
  if state.fits_sequence_quota(tx.user_id) and state.fits_run_quota(tx.user_id) { check() }
}

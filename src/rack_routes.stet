// The rack, which all engineers share. It shows how busy each instrument is, but not with what.
import json { Json }
import server/http { Request, SignedIn }
import server/verbs { Verbs }
import ./instrument
import ./state { database }

pub fn add_routes(edit router: http.Router<Text>) { router.read("GET /instruments", list) }

data InstrumentView is Json { address: Int, in_use: Bool, runs_waiting: Int }
data Rack is Json { instruments: List<InstrumentView> }

fn list(_: SignedIn<Text>, request: Request) -> Rack {
  database.read(request, state => {
    var instruments = List<InstrumentView>()
    for address in 1..=instrument.last_address {
      running = state.runs.count_by(it => it.in_use, address)
      in_line = state.runs.all_by(it => it.line).under(address).count()
      instruments.push(InstrumentView {
        address,
        in_use: running > 0,
        runs_waiting: in_line - running,
      })
    }

    Rack { instruments }
  })
}

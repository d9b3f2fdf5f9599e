// Runs test sequences on simulated instruments overnight, and emails their reports in the morning.
// NOTES.md lists the rules that must always hold, and README.md says what checks each of them.
import error
import settings
import system
import server/auth
import server/http
import server/jobs
import server/mail
import server/members
import server/saved_state
import ./accounts
import ./channel
import ./instrument
import ./mailer { Mailer }
import ./morning { Morning }
import ./privacy
import ./rack_routes
import ./report_mail
import ./room
import ./run_routes
import ./sequence_routes
import ./state { database }
import ./waits
import ./workers

// Nothing gets round a channel's waits and timeouts.
claim never uses instrument.Instrument.execute except [channel.Channel.poll]

// A report's mail has one job, and nothing else sends it.
claim never uses jobs.Queue.add except [report_mail.queue, accounts.add_routes]
claim never uses Mailer.try_send except [report_mail.send, accounts.add_routes]
claim never uses mail.Transport except [Mailer.try_send]

fn add_routes(edit router: http.Router<Text>, worker_count: Int, sender: Mailer) {
  accounts.add_routes(edit router, sender)
  sequence_routes.add_routes(edit router)
  rack_routes.add_routes(edit router)
  run_routes.add_routes(edit router)
  router.health("/healthz", () => true)
  router.background(() => workers.serve(worker_count))
  report_mail.add_background_work(edit router, sender)
}

fn sign_in(request: http.SignInRequest) -> auth.SignIn<Text> {
  members.identify_caller(request, database.members())
}

fn respond_to_failure(request: http.Request, failure: error.Error) -> http.Response {
  waits.explain(failure) else http.coded_errors(request, failure)
}

fn main() {
  system.private_file_modes()  // so that this machine's other users can't read what it saves
  host = settings.host("HOST") else "127.0.0.1"
  port = settings.port("PORT") else 8080

  // With a worker for each instrument, a run waits only for its instruments.
  worker_count = settings.int("WORKERS", 1, instrument.last_address) else instrument.last_address
  sender = Mailer.from_settings()
  lab_morning = Morning.from_settings()
  http_config = http.Config {
    max_body: 65_536,
    max_body_memory: room.body_bytes(),
    logged_params: ["id"],
  }

  // Check the settings first, since opening the data may upgrade it, and that can't be undone.
  http_config.validate(host)
  with mail.Transport = mailer.relay_from_settings(),
      settings.Given = settings.give(lab_morning),
      room.LargeWrites = room.new_large_writes() {
    with saved_state.Store = database.open(saved_state.Options { members: accounts.options }) {
      http.serve(
        host,
        port,
        http_config,
        sign_in,
        respond_to_failure,
        router => add_routes(edit router, worker_count, sender),
        store: database.upkeep(),
      )
    }
  }
}

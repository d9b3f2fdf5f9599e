// Emails each run's report once its morning has come.
import json { Json }
import logging
import settings
import server/http
import server/jobs
import server/mail
import server/saved_state { Tx }
import ./accounts
import ./history
import ./mailer { Mailer }
import ./morning { Morning }
import ./report
import ./room
import ./run { Delivery }
import ./state { database, Key, State }

data ReportJob { owner: Text, run_id: Text }
ReportJob is Json { is_saved = true }

data Reports {}

Reports is jobs.Queue {
  name = "reports"
  Value = ReportJob
}

// The tries outlast a relay that's down through a lab's holiday, and each outlasts one that's slow.
const retries = jobs.Options { give_up: :after(720h), try_timeout: mail.try_timeout }

pub fn add_background_work(edit router: http.Router<Text>, mailer: Mailer) {
  router.background(() => jobs.when_due(database, s => s.runs.times(it => it.report_due), queue))
  router.background(() => {
    options = jobs.Options { ..retries, max_concurrent: room.reports_at_once() }
    Reports {}.run(database, :one_peer, job => send(job, mailer), save, options: options)
  })
}

// The job is added in the change that takes the report off the schedule, so there's just one.
fn queue(edit state: State, edit tx: Tx, key: Key) {
  claim jobs.Queue.add.calls.size
    == if delivery_of(old state, key) == delivery_of(state, key) { 0 } else { 1 }

  // A report that's due is queued.
  claim if (old state).runs.row(key)?.ending() is some(ending)
      and ending.delivery is :scheduled
      and ending.report_due_at <= old tx.now {
    delivery_of(state, key) == :sending
  }

  due_at = state.runs.get(key)?.ending()?.report_due_at else return
  if due_at <= tx.now and move_delivery(edit state, key, :scheduled, :sending) {
    Reports {}.add(edit tx, key.0, ReportJob { owner: key.0, run_id: key.1 })
  }
}

spec fn delivery_of(state: State, key: Key) -> Delivery? { state.runs.row(key)?.ending()?.delivery }

// Returns true if the relay took the mail, and false if it never will. Fails to be tried again.
fn send(job: jobs.Job<ReportJob>, mailer: Mailer) -> Bool {
  // A try sends one mail, which is this run's report. Once the relay says that it has taken it, the
  // job doesn't ask to be tried again, and the report isn't called sent until then.
  claim Mailer.try_send.calls.size <= 1
  claim before Mailer.try_send(_, _, subject, text, key) {
    key == job.idempotency_key and any report.of_run(_, run, _) returned email {
      run == (job.value.owner, job.value.run_id) and subject == email.subject and text == email.text
    }
  }

  claim (Mailer.try_send returned :done(_)) == (succeeds and result)

  ReportJob { owner, run_id } = job.value
  address = accounts.confirmed_address(owner)
  email = report.of_run(database.state(), (owner, run_id), settings.Given<Morning>.get().zone)

  // A run that has ended doesn't change, so every try sends the same mail under the same id.
  verdict = mailer.try_send(address, email.subject, email.text, key: job.idempotency_key)
  jobs.require_sent(verdict) catch e {
    if verdict is not :give_up(_, _) and not job.is_last_try { fail e }
    logging.error("a report can't be delivered", [("run", "{run_id}"), ("error", "{e}")])
    return false
  }

  true
}

fn save(edit state: State, edit _tx: Tx, job: ReportJob, was_sent: Bool) {
  // A report is shown as sent just if the relay took it, and otherwise as given up.
  claim if delivery_of(old state, (job.owner, job.run_id)) == :sending {
    delivery_of(state, (job.owner, job.run_id)) == if was_sent { :sent } else { :undelivered }
  }

  delivery: Delivery = if was_sent { :sent } else { :undelivered }
  _ = move_delivery(edit state, (job.owner, job.run_id), :sending, delivery)
}

fn move_delivery(edit state: State, key: Key, from: Delivery, to: Delivery) -> Bool {
  claim if history.is_sound(old state) { history.is_sound(state) }

  var reported = state.runs.get(key) else return false
  var ending = reported.ending() else return false
  if ending.delivery != from { return false }

  ending.delivery = to
  reported.phase = :ended(ending)
  state.runs.put(key, reported)
  true
}

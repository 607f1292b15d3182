// A job for each notice, which emails its rests as they now are, if its amendment is still current.
import error
import settings
import smtp
import uuid
import server/db { Tx }
import server/jobs
import server/jobs_sql { Queue }
import server/mail
import ./deliveries
import ./delivery { Outcome }
import ./emails
import ./policy

// A job's owner is its amendment's id, so a large amendment doesn't hold up a small one.
data Emails {}

Emails is Queue<Text> {
  name = "emails"
  Value = Int
}

// This is applied here and not by the queue, which would drop the job and leave the notice queued.
const give_up_after = 72h

pub fn queue(edit tx: Tx, amendment_id: Int, notice_id: Int) {
  add_job(edit tx, "{amendment_id}", notice_id)
}

// A notice's jobs take turns, since it can be revived before its last job has ended. Otherwise one
// could find the other's try under way, and take it for one that was cut short.
fn add_job(edit tx: Tx, owner: Str, notice_id: Int) {
  Emails {}.add(edit tx, owner, notice_id, line: "{notice_id}")
}

pub type Mailer { relay: mail.Relay, sender: smtp.Mailbox }

pub fn Mailer.from_settings() -> Mailer {
  address = settings.parsed("MAIL_FROM", smtp.Address.parse_international, "an email address")
    else fail settings.invalid("MAIL_FROM", "isn't set")
  var relay = if settings.bool("SMTP_TLS") else true {
    mail.relay("SMTP")
  } else {
    mail.relay_plain("SMTP")
  }

  if settings.has("SMTP_LOGIN") { relay = relay.with_login_from_env("SMTP_LOGIN") }
  Mailer { relay, sender: smtp.Mailbox { name: "Crew planning", address } }
}

// Runs until the server stops.
pub fn Mailer.run(self) {
  // No email goes round the check at the last moment.
  claim never uses mail.new_session except [mail.try_send_smtp_if]

  options = jobs.Options { give_up: :not_ever, try_timeout: mail.try_timeout }
  Emails {}.run(:one_peer, (_: Text, job: jobs.Job<Int>) => @try_to_send(job), save_try, options)
}

data EndedTry { id: Text, outcome: Outcome }

// Returns none if there was nothing to send. If it fails, the queue tries again later.
fn Mailer.try_to_send(self, job: jobs.Job<Int>) -> EndedTry? {
  claim mail.try_send_smtp_if.calls.size <= 1

  // The rests that get the last check are those in the email.
  claim before mail.try_send_smtp_if(_, _, message) { last Mailer.email returned message }
  claim before emails.last_check(_, _, _, written) {
    last Mailer.email(_, to) returned _ and to.letter.rests == written
  }

  // The outcome is the relay's own word.
  claim if succeeds and result is some(ended) {
    any mail.try_send_smtp_if returned verdict { is_true_to(ended.outcome, verdict) }
  }

  claim before deliveries.end_try(_, _, _, outcome) {
    any mail.try_send_smtp_if returned verdict { is_true_to(outcome, verdict) }
  }

  // An email that the relay only puts off is given up just when its three days are over.
  claim before outcome_of(given, is_overdue) {
    any mail.try_send_smtp_if returned verdict { verdict == given }
      and last Clock.now returned now
      and is_overdue == (now - job.added_at >= 72h)
  }

  claim if succeeds and result is some(ended) { outcome_of returned ended.outcome }
  claim before deliveries.end_try(_, _, _, outcome) { outcome_of returned outcome }

  notice_id = job.value
  composed = try db.transaction(tx => emails.compose_or_dismiss(edit tx, notice_id))
  try_id = "{uuid.v4(Random.bytes(16))}"
  var is_stopped = false
  verdict = mail.try_send_smtp_if(@relay, job.idempotency_key, @email(composed), confirm: () => {
    claim if succeeds and result {
      emails.last_check(id: notice_id, try_id: try_id) returned true
    }

    is_stopped =
      not db.transaction(tx => emails.last_check(edit tx, notice_id, try_id, composed.letter.rests))
    not is_stopped
  })

  // That's no fault of the relay's, so it's no reason to back off or to give up. The next try finds
  // what's left to send.
  if is_stopped { fail jobs.again_in(1s) }

  outcome = outcome_of(verdict, is_overdue: Clock.now() - job.added_at >= give_up_after)
  if outcome is :deferred {
    // If the database is away, `save_try` waits for it. The next try mustn't find this one still
    // cleared, or it would take the email for one that may have gone.
    is_queued = db.transaction(
      tx => deliveries.end_try(edit tx, notice_id, try_id, outcome)
    ) catch _ {
      false
    }

    if is_queued { jobs.require_sent(verdict) }
  }

  if verdict is :give_up(reason, _) { Log.line("the relay refused notice {notice_id}: {reason}") }
  EndedTry { id: try_id, outcome }
}

// An email that the relay has, or may have, is never taken for one that can be sent again.
spec fn is_true_to(outcome: Outcome, verdict: error.Verdict<Text>) -> Bool {
  (outcome is :accepted) == (verdict is :done(_))
    and (outcome is :unknown) == (verdict is :outcome_unknown(_))
}

fn outcome_of(verdict: error.Verdict<Text>, is_overdue: Bool) -> Outcome {
  claim is_true_to(result, verdict)
  claim (result is :deferred) == (verdict is :retry(_) | :busy(_) and not is_overdue)

  match verdict {
    :done(_) => :accepted
    :outcome_unknown(_) => :unknown
    :give_up(..) => :refused
    :retry(_) | :busy(_) => if is_overdue { :refused } else { :deferred }
  }
}

// This runs in the transaction that ends the job, so a notice that's still queued needs another.
fn save_try(owner: Text, edit tx: Tx, notice_id: Int, ended: EndedTry?) {
  claim before deliveries.end_try(_, saved_id, try_id, outcome) {
    saved_id == notice_id and ended is some(it) and it.id == try_id and it.outcome == outcome
  }

  claim if succeeds and ended is not none { deliveries.end_try returned _ }
  claim after deliveries.end_try returned true { add_job(notice_id: notice_id) called }

  EndedTry { id, outcome } = ended else return
  if deliveries.end_try(edit tx, notice_id, id, outcome) { add_job(edit tx, owner, notice_id) }
}

fn Mailer.email(self, to: emails.Addressed) -> smtp.Mail {
  address = smtp.Address.parse_international(to.email) else panic("only valid addresses are saved")
  smtp.Mail {
    sender: @sender,
    to: [smtp.Mailbox { name: to.letter.name, address }],
    subject: to.letter.subject(),
    text: to.letter.body(policy.current().local),
  }
}

// The mail that reminds a student of her homework. It waits in the store until the relay takes it.
import error
import json { Json }
import logging
import smtp
import server/jobs
import server/mail
import server/members { Member }
import server/rules
import server/saved_state { Tx }
import ./access
import ./mail_settings { Mailer }
import ./state { database, Delivery, Fate, State, unrecorded_sending }
import ./utc

// How things stood when the lecturer confirmed, however much later the mail goes.
pub data Reminder {
  student_id: Text,
  set_id: Text,
  set_title: Text,
  deadline: Moment,
  titles_left: List<Text>,
  sending_id: Text = unrecorded_sending,  // See Old jobs, below.
}

pub Reminder is Json { is_saved = true }

pub data Outbox {}

pub Outbox is jobs.Queue {
  name = "reminders"
  Value = Reminder
}

// Sends them until the server stops. `account_mail.send_links` logs what's wrong with the settings.
pub fn send_waiting() {
  mailer = mail_settings.mailer() catch _ { return }
  Outbox {}.run(database, :one_peer, job => send(mailer, job), save_fate)
}

// If this fails, it's called again later.
fn send(mailer: Mailer, job: jobs.Job<Reminder>) -> Fate {
  claim before mail.try_send_smtp_if(_, _, _) { last access.may_get_reminder returned true }
  claim mail.try_send_smtp never called

  // The mark book stops naming her only for these two reasons.
  claim if succeeds and result is :sent { mail.try_send_smtp_if returned :done(_) }
  claim if succeeds and result is :dropped { Reminder.recipient returned none }

  reminder = job.value
  student = reminder.recipient() else return :dropped
  adopt_if_old(reminder)
  message = reminder.mail_to(student, mailer)
    else return given_up(error.other("a student's address can't be mailed"))

  // A slow relay may take up to a minute to get as far as the mail's last line.
  verdict = mail.try_send_smtp_if(
    mailer.relay,
    job.idempotency_key,
    message,
    () => reminder.recipient() is not none,
  )

  fate_after(verdict, job.is_last_try)
}

// It's none if the reminder has to be dropped.
fn Reminder.recipient(self) -> Member? {
  student = try database.members().get(@student_id)
  if access.may_get_reminder(database.state(), student, @set_id, Clock.now()) {
    student
  } else {
    none
  }
}

// ## What became of it

// It fails if the reminder is to be tried again.
fn fate_after(verdict: error.Verdict<Text>, is_last_try: Bool) -> Fate {
  jobs.require_sent(verdict) catch e {
    if verdict is :give_up(_, _) or is_last_try { return given_up(e) }
    fail e
  }

  :sent
}

// The queue doesn't say when it gives up, so this is an answer and not a failure.
fn given_up(reason: error.Error) -> Fate {
  logging.error("a reminder was given up: {reason}")
  :given_up
}

// An earlier sending's reminders still go, but what becomes of them isn't recorded.
fn save_fate(edit db: State, edit _tx: Tx, reminder: Reminder, fate: Fate) {
  spec hers = (reminder.set_id, reminder.student_id)
  claim identical(db, State { ..old db, deliveries: db.deliveries })
  claim db.deliveries.differs_only_at(old db.deliveries, hers)
  claim if (old db).deliveries.row(hers) is some(latest) {
    db.deliveries.row(hers)
      == if latest.sending_id == reminder.sending_id { Delivery { ..latest, fate } } else { latest }
  }

  key = (reminder.set_id, reminder.student_id)
  if db.deliveries.get(key)?.sending_id == reminder.sending_id {
    db.deliveries.put(key, Delivery { sending_id: reminder.sending_id, fate })
  }
}

// ## Its wording

// It's none if her address can't be mailed.
fn Reminder.mail_to(self, student: Member, mailer: Mailer) -> smtp.Mail? {
  address = try smtp.Address.parse_international(student.name)
  text = @text(mailer.site_url) + (if student.invited { how_to_get_a_password } else { "" })
  mailer.mail_to(address, "Reminder: {@set_title}", text)
}

// It's worded to suit a deadline that has passed too.
fn Reminder.text(self, site_url: Href) -> Text {
  """
    Your deadline for {@set_title}: {utc.to_the_minute(@deadline)} UTC

    You have left to finish:
    {@titles_left.map(title => "- {title}").join("\n")}

    Open the coach at {site_url}

    """
}

const how_to_get_a_password = """

  You don't have a password yet. Choose one by the link in your invitation.
  If that's lost or over a week old, ask your lecturer to invite you again.

  """

// ## Old jobs
// A release from before sendings were recorded may have left reminders in the outbox. They have no
// row in `deliveries`, so each gets one at its next try, and the mark book can then name it.

fn adopt_if_old(reminder: Reminder) {
  if reminder.sending_id == unrecorded_sending {
    database.change(rules.no_caller(), (db, _) => record_old_job(edit db, reminder))
  }
}

// It's left out if its set has had a sending since.
fn record_old_job(edit db: State, reminder: Reminder) {
  first = db.deliveries.all().under(reminder.set_id).limit(1).values()
  if db.sets.has(reminder.set_id) and first.all(it => it.sending_id == unrecorded_sending) {
    waiting = Delivery { sending_id: unrecorded_sending, fate: :waiting }
    db.deliveries.put((reminder.set_id, reminder.student_id), waiting)
  }
}

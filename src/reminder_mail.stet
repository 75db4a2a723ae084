// The mail that reminds a student of her homework. It waits in the store until the relay takes it.
import error
import json { Json }
import smtp
import server/jobs
import server/mail
import server/members { Member }
import ./access
import ./account_mail
import ./mail_settings { Mailer }
import ./mark_file
import ./state { database }

// How things stood when the lecturer confirmed, however much later the mail goes.
pub data Reminder {
  student_id: Text,
  set_id: Text,
  set_title: Text,
  deadline: Moment,
  titles_left: List<Text>,
}

pub Reminder is Json { is_saved = true }

pub data Outbox {}

pub Outbox is jobs.Queue {
  name = "reminders"
  Value = Reminder
}

// Sends them until the server stops. `account_mail.send_links` logs what's wrong with the settings.
pub fn send_waiting() {
  (mailer, site_url) = account_mail.read_settings() catch _ { return }
  Outbox {}.run_calls(database, :one_peer, job => send(mailer, site_url, job))
}

// If this fails, it's called again later.
fn send(mailer: Mailer, site_url: Href, job: jobs.Job<Reminder>) {
  claim before mail.try_send_smtp_if(_, _, _) { last access.may_get_reminder returned true }
  claim mail.try_send_smtp never called

  reminder = job.value
  student = reminder.recipient() else return
  address = smtp.Address.parse_international(student.name)
    else fail jobs.give_up(error.other("a student's address can't be mailed"))

  message = smtp.Mail {
    sender: smtp.Mailbox { name: "", address: mailer.sender },
    to: [smtp.Mailbox { name: "", address }],
    subject: "Reminder: {reminder.set_title}",
    text: reminder.text(site_url) + (if student.invited { how_to_get_a_password } else { "" }),
  }

  // A slow relay may take up to a minute to get as far as the mail's last line.
  verdict = mail.try_send_smtp_if(mailer.relay, job.idempotency_key, message, () => reminder.recipient() is not none)
  jobs.require_sent(verdict)
}

// It's none if the reminder has to be dropped.
fn Reminder.recipient(self) -> Member? {
  student = try database.members().get(@student_id)
  if access.may_get_reminder(database.state(), student, @set_id, Clock.now()) { student } else { none }
}

// It's worded to suit a deadline that has passed too.
fn Reminder.text(self, site_url: Href) -> Text {
  """
    Your deadline for {@set_title}: {mark_file.in_utc(@deadline)} UTC

    You have left to finish:
    {@titles_left.map(title => "- {title}").join("\n")}

    Open the coach at {site_url}

    """
}

const how_to_get_a_password = """

  You don't have a password yet. Choose one by the link in your invitation.
  If that's lost or over a week old, ask your lecturer to invite you again.

  """

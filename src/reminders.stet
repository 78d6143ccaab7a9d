// Emails the marshals who have questions open or notices to confirm. A chief chooses when, so that
// an evening of revisions makes one email and not ten.
import calls
import error
import smtp
import server/backend { After, Staff, Tx }
import server/jobs
import server/mail
import server/password_reset
import ./access
import ./account_mail
import ./mail_settings { Mailer }
import ./notices
import ./progress { Progress }
import ./state { database, State }

// This keeps two chiefs, or an anxious one, from sending the same reminder twice.
const quiet_time = 15m

// Each job holds a marshal's id, and has that as its owner too.
data ReminderMails {}

ReminderMails is jobs.Queue { name = "reminders" }

// Returns how many marshals will get an email.
export mutation send(_: Staff) -> After<Reminder, Int> {
  account_mail.check_can_send()
  After(Reminder {})
}

data Reminder {}

Reminder is backend.Change {
  fn save(self, chief: Staff, edit db: State, edit tx: Tx) -> Int {
    with_work = db.postings.all()
      .keys()
      .filter(id => has_work(progress.of(db, access.overseen_by(chief, id))))
    if with_work.is_empty() { fail calls.invalid("Nobody has any questions to answer.") }
    due = with_work.filter(
      id => not (db.reminded_at.get(id) is some(at) and tx.now < at + quiet_time)
    )
    if due.is_empty() {
      fail calls.invalid("They've all been reminded in the last 15 minutes.")
    }

    for id in due {
      db.reminded_at.put(id, tx.now)

      // One that's still waiting for the relay will do.
      if ReminderMails {}.count_for(tx, id) == 0 { ReminderMails {}.add(edit tx, id, id) }
    }

    due.size
  }
}

fn has_work(tally: Progress) -> Bool { tally.passed < tally.total or tally.notices > 0 }

export query last_sent(_: Staff, db: State) -> Moment? { db.reminded_at.all().values().max() }

// Sends the reminders until the server stops. account_mail logs what's wrong with the settings.
pub fn deliver() {
  (mailer, site_url) = account_mail.read_settings() catch _ { return }
  ReminderMails {}.run(database, :one_peer, job => send_mail(mailer, site_url, job.value), record)
}

// An email can be held up, so the quiet time starts again when it goes. An invitee's link is only
// replaced then too, so a reminder that's dropped leaves it alone.
fn record(edit db: State, edit tx: Tx, marshal_id: Text, was_sent: Bool) {
  if not was_sent { return }
  if db.reminded_at.has(marshal_id) { db.reminded_at.put(marshal_id, tx.now) }
  if tx.members.get(marshal_id)?.invited == true {
    password_reset.queue_code(edit tx, marshal_id, database)
  }
}

// Returns false if the reminder is no longer needed. If this fails, it's called again later.
fn send_mail(mailer: Mailer, site_url: Href, marshal_id: Str) -> Bool {
  (db, marshal) = (database.state(), access.recipient(marshal_id))
  tally = progress.of(db, marshal)
  if not has_work(tally) { return false }
  member = database.members().get(marshal_id) else return false
  address = smtp.Address.parse_international(member.name)
    else fail jobs.give_up(error.other("a marshal's address isn't valid"))
  link: Href = "{site_url}/briefing"
  first_step = if member.invited {
    "First choose a password, by the link in the new invitation that follows this email. It replaces your earlier one.\n"
  } else {
    ""
  }

  is_moved = notices.of(db, marshal).any(notice => notice.change is :moved(_))
  news = if is_moved { "You've been moved, so check where you now stand.\n\n" } else { "" }
  (waiting, request) = if tally.notices == 0 {
    ("questions", "read the facts for your post, and answer those that are new to you")
  } else if tally.passed == tally.total {
    ("a change", "read what has changed at your post, and confirm it")
  } else {
    (
      "a change and questions",
      "confirm what has changed at your post, and answer what's new to you",
    )
  }

  message = smtp.Mail {
    sender: smtp.Mailbox { name: "", address: mailer.sender },
    to: [smtp.Mailbox { name: "", address }],
    subject: "Your marshal's briefing has {waiting} waiting",
    text: "{news}Please {request}:\n\n{link}\n\n{first_step}",
  }

  with mail.Transport = mailer.relay { jobs.require_sent(mail.try_send("", message)) }
  true
}

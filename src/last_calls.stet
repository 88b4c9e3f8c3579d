// What the page calls for a clerk to give a reader a week to collect their copies, and the mail
// that tells them. calling_in.stet edits the tables.
import error
import json { Json }
import smtp
import time
import extra/text_order
import server/backend { Now, Staff, Tx }
import server/jobs
import server/mail
import ../share/comics { passing_on_warning }
import ./mail_settings
import ./state { database, PullKey, State }

// Names the copies that a last call would cover now. This reads the store itself, since a query
// that takes `db` can't see the accounts.
export query due(clerk: Staff, now: Now, reader_id: Text) -> List<Text> {
  db = database.state()
  names_of(db, db.due_last_call(db.folder_of(clerk, reader_id), database.members(), now))
}

// In the order that the folder has them.
fn names_of(db: State, take keys: List<PullKey>) -> List<Text> {
  text_order.sort_by(edit keys, key => db.title_of(key))
  keys.map(((_, series_id, issue)) => db.comic_name(series_id, issue))
}

// The deadline is saved whether or not the mail can be sent.
export mutation send(clerk: Staff, edit db: State, edit tx: Tx, reader_id: Text) {
  call_id = tx.new_id()
  (covered, deadline) = db.give_last_call(tx, clerk, reader_id, call_id)
  notice = Notice { reader_id, comics: names_of(db, covered), deadline, call_id }
  Notices {}.add(edit tx, reader_id, notice)
}

// This has all that the mail says, so that each try sends the same one.
data Notice {
  reader_id: Text,
  comics: List<Text>,
  deadline: Moment,
  call_id: Text? = none,  // Early versions didn't save it.
}

Notice is Json { is_saved = true }

data Notices {}

Notices is jobs.Queue {
  name = "last_calls"
  Value = Notice
}

// Sends the mail until the server stops.
pub fn send_mail() {
  Notices {}.run(database, :one_peer, mail_notice, clear_unsent_call)
}

// The queue only calls this once `mail_notice` has succeeded.
fn clear_unsent_call(edit db: State, edit _tx: Tx, notice: Notice, _: ()) {
  if notice.call_id is some(id) { db.clear_unsent_call(notice.reader_id, id) }
}

// If this fails, it's called again later. That goes for missing settings too, so that a notice is
// given up after a few days, and isn't kept until mail is set up, long after its deadline.
fn mail_notice(job: jobs.Job<Notice>) {
  claim if succeeds { mail.try_send returned :done(_) }

  (mailer, site_url) = (mail_settings.mailer(), mail_settings.site_url())
  email = database.members().get(job.value.reader_id)?.name else ""
  address = smtp.Address.parse_international(email)
    else fail jobs.give_up(error.other("a last call's reader has no address"))
  message = smtp.Mail {
    sender: smtp.Mailbox { name: "", address: mailer.sender },
    to: [smtp.Mailbox { name: "", address }],
    subject: "Last call for your comics",
    text: job.value.text("{site_url}/folder"),
  }

  with mail.Transport = mailer.relay {
    jobs.require_sent(mail.try_send(job.idempotency_key, message))
  }
}

fn Notice.text(self, folder_link: Href) -> Text {
  """
    Please pick these up from your folder by {in_utc(@deadline)}:

    {@comics.join("\n")}

    After that, the shop may release them. {passing_on_warning}

    Your folder shows the deadline in your own time: {folder_link}

    """
}

// The server doesn't know the reader's time zone.
fn in_utc(moment: Moment) -> Text {
  (date, clock) = (time.date(moment), time.time_of_day(moment))
  month = time.month_names[date.month - 1]
  "{month} {date.day}, {date.year} at {clock.hour.zero_pad(2)}:{clock.minute.zero_pad(2)} UTC"
}

expect time.parse("2027-12-31T23:05:59Z").map(in_utc) == "December 31, 2027 at 23:05 UTC"

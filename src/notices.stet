// The mail that tells writers when a song needs them, and what has become of it. A notice is queued
// in the change that causes it, so a crash can't lose one.
import json { Json }
import smtp
import server/jobs
import server/mail
import server/saved_state { Tx }
import ../share/typed_text { isolated }
import ./mail_settings { Mailer }
import ./rounds
import ./song { Song, Stage }
import ./state { database, State }

pub type News = time_to_rate | time_to_review | final | withdrawn | removed

pub table news_of(stage: Stage) -> News {
  :rating    => :time_to_rate
  :reviewing => :time_to_review
  :final     => :final
  :withdrawn => :withdrawn
}

data Notice { news: News, writer: Text, song_id: Text, title: Text, round: Int }

Notice is Json { is_saved = true }

data Outbox {}

Outbox is jobs.Queue {
  name = "notices"
  Value = Notice
}

pub fn queue(edit tx: Tx, writers: [Text], news: News, song_id: Str, song: Song) {
  for writer in writers {
    notice = Notice { news, writer, song_id, title: song.details.title, round: song.round }
    Outbox {}.add(edit tx, song_id, notice)
  }
}

// Sends the notices until the server stops. account_mail.stet logs what's wrong with the settings.
pub fn send_all() {
  (mailer, site_url) = (mail_settings.mailer(), mail_settings.site_url()) catch _ { return }
  Outbox {}.run_calls(database, :one_peer, job => send(mailer, site_url, job.value))
}

// If this fails, it's called again later.
fn send(mailer: Mailer, site_url: Href, notice: Notice) {
  member = database.members().get(notice.writer) else return
  if member.disabled or not is_still_true(database.state(), notice) { return }

  address = smtp.Address.parse_international(member.name) else return
  link: Href = "{site_url}/songs/{notice.song_id}"
  message = smtp.Mail {
    sender: smtp.Mailbox { name: "Fair Measure", address: mailer.sender },
    to: [smtp.Mailbox { name: "", address }],
    subject: "{headline(notice.news)}: {notice.title}",
    text: body(notice, link),
  }

  with mail.Transport = mailer.relay { jobs.require_sent(mail.try_send("", message)) }
}

// A notice may have waited for hours while the relay was down.
fn is_still_true(db: State, notice: Notice) -> Bool {
  song = db.songs.get(notice.song_id) else return false
  is_awaited = rounds.is_waiting_for(db, notice.song_id, song, notice.writer)
  match notice.news {
    :time_to_rate => song.is_at(:rating, notice.round) and is_awaited
    :time_to_review => song.is_at(:reviewing, notice.round) and is_awaited
    :final => true
    :withdrawn => song.is_at(:withdrawn, notice.round)
    :removed => not song.writers.has(notice.writer)
  }
}

table headline(news: News) -> Str {
  :time_to_rate   => "Rate your cowriters"
  :time_to_review => "Review the split"
  :final          => "The split is final"
  :withdrawn      => "Withdrawn"
  :removed        => "You're no longer listed"
}

// No mail has a share or a rating in it.
fn body(notice: Notice, link: Href) -> Text {
  (title, round) = ("“{isolated(notice.title)}”", notice.round)
  match notice.news {
    :time_to_rate => "Round {round} of {title} is waiting for your ratings.\n\n{link}\n"
    :time_to_review =>
      "Version {round} of the split for {title} is waiting for your answer.\n\n{link}\n"
    :final => "Every writer has accepted version {round} of the split for {title}.\n\n{link}\n"
    :withdrawn => "An administrator has withdrawn {title}.\n\n{link}\n"
    :removed =>
      "An administrator has taken you off {title}.\n\nIf that's a mistake, tell them now.\n"
  }
}

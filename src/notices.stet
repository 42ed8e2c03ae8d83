// The mail that tells an owner that the office has acted on their offer. It holds only a link, so
// nothing private sits in a mailbox.
import json { Json }
import smtp
import server/backend { Tx }
import server/jobs
import server/mail
import ../share/events { Happening }
import ./mail_settings { Mailer }
import ./offer { Offer }
import ./state { database }

data Notice { owner_id: Text, number: Int, news: Text }
Notice is Json { is_saved = true }

data Notices {}

Notices is jobs.Queue {
  name = "notices"
  Value = Notice
}

// The job is saved in the same change as what it tells of, so a crash can't lose it.
pub fn tell_owner(edit tx: Tx, number: Int, offer: Offer, what: Happening) {
  news = if what is :step(:counter) and offer.stage.is_below(offer.terms.estimate) {
    "the office has countered, below your estimate"
  } else {
    usual_news(what)
  }

  Notices {}.add(edit tx, offer.owner_id, Notice { owner_id: offer.owner_id, number, news })
}

table usual_news(what: Happening) -> Str {
  :step(:check_estimate)    => "your estimate has been checked"
  :step(:accept)            => "your offer is accepted"
  :step(:counter)           => "the office asks for more months"
  :step(:take_back)         => "the office has taken back its counter"
  :step(:turn_down)         => "your offer has been turned down"
  :step(:set_opening)       => "the opening day has changed"
  :step(:request_opening)   => "the office asks to change the opening day"
  :step(:take_back_opening) => "the office no longer asks to change the opening day"
  :step(:cancel)            => "the agreement has been canceled"
  :message                  => "the office has written to you"
  :stays(_)                 => "the stays there have changed"
  else                      => "there's news"
}

// Runs until the server stops. `account_mail.send_links` logs what's wrong with the settings.
pub fn send_all() {
  (mailer, site_url) = (mail_settings.mailer(), mail_settings.site_url()) catch _ { return }
  Notices {}.run_calls(database, :one_peer, job => send(mailer, site_url, job))
}

fn send(mailer: Mailer, site_url: Href, job: jobs.Job<Notice>) {
  Notice { owner_id, number, news } = job.value
  owner = database.members().get(owner_id) else return
  if owner.disabled { return }
  address = smtp.Address.parse_international(owner.name) else return
  link: Href = "{site_url}/offers/{number}"
  message = smtp.Mail {
    sender: smtp.Mailbox { name: "A Roof for a Room", address: mailer.sender },
    to: [smtp.Mailbox { name: "", address }],
    subject: "Offer {number}: {news}",
    text: "There's news of offer {number}: {news}.\n\nSee it, and answer, at\n{link}\n",
  }

  jobs.require_sent(mail.try_send_smtp(mailer.relay, job.idempotency_key, message))
}

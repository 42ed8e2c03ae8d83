// All that has happened to an offer, and a form to write to the other side.
import icons { Icon }
import locale
import ../../share/events { Message }
import ../../share/stage { Action }
import ../../share/terms { dollars }
import ../../src/history { Entry }
import ../../src/offer_page { OfferPage }
import ./wording { day_change, lodging, lower_figure, months, people, stay_change }

pub view HistoryCard(offer: OfferPage) {
  live last_request = offer.history.find_last_where(entry => entry.what is :step(:request_opening))

  <div class="card stack">
    <h2><Icon name={icons.messages_square}/>"History and messages"</h2>
    <ol class="timeline">
      for i, entry in offer.history key i {
        <li class.is-message={entry.what is :message}>
          <p><strong>{entry.author}</strong>" {describe(entry)}"</p>
          if offer.has_lapsed_request and @last_request == i {
            <p>"This lapsed unanswered when the agreed months were over."</p>
          }
          // This is on its own line, where no name can imitate it.
          <div class="row byline">
            <span class="badge" class.primary={entry.side is :office}>
              if entry.side is :office { "Office" } else { "Owner" }
            </span>
            <small class="muted">{locale.date_time(entry.at)}</small>
          </div>
          if not entry.note.is_blank() { <blockquote class="written">{entry.note}</blockquote> }
        </li>
      }
    </ol>
    <form
      on.submit={
        await send(offer, form)
        form.reset()
      }
    >
      <div>
        <label>
          if offer.party is :owner { "Write to the office" } else { "Write to the owner" }
          <textarea name="message" required></textarea>
        </label>
      </div>
      <div class="row"><button class="end"><Icon name={icons.send}/>"Send"</button></div>
    </form>
  </div>
}

fn send(offer: OfferPage, message: Message) {
  await Server.history.write(offer.listed.number, message, entries_seen: offer.history.size)
}

fn describe(entry: Entry) -> Text {
  match entry.what {
    :made => "offered {asked(entry)}."
    :message => "wrote:"
    :new_phone => "gave a new phone number."
    :photo_added => "added a photo."
    :photo_removed => "removed a photo."
    :stays(news) => {
      done = news.changes.map(change => {
        size = if change.what is :resized(_, _, _) { "" } else { " ({people(change.people)})" }
        stay_change(change.what, "for {news.name}{size}")
      })

      "{done.join(", and ")}."
    }
    :step(action) => describe_step(action, entry)
  }
}

fn describe_step(action: Action, entry: Entry) -> Text {
  offered = lodging(entry.terms.beds, entry.terms.months)
  cost = entry.stage.checked_cost().map(it => dollars(it)) else ""
  is_lower = entry.stage.is_below(entry.terms.estimate)
  match (action, entry.stage) {
    (:revise, _) => "edited the offer: {asked(entry)}."
    (:withdraw, _) => "withdrew the offer."
    (:agree, _) => "agreed to {offered}, so the {cost} repair is accepted."
    (:decline, _) => if is_lower { "declined the counter." } else { "declined the extra months." }
    (:check_estimate, _) => "checked the estimate at {cost}."
    (:accept, _) => "accepted {offered}, for a {cost} repair."
    (:counter, :countered(lower, longer)) if is_lower =>
      "asked for {months(longer)}, at {lower_figure(lower, entry.terms.estimate, "the owner's")}."
    (:counter, :countered(_, longer)) =>
      "asked for {months(longer)} instead of {entry.terms.months}."
    (:counter, _) => panic("a counter leaves the offer countered")
    (:take_back, _) => "took back the counter."
    (:turn_down, _) => "turned down the offer."
    (:set_opening, :accepted(deal)) if deal.opens is some(day) =>
      "set the opening day to {locale.date(day)}."
    (:set_opening, _) => "cleared the opening day."
    (:request_opening, :accepted(deal)) if deal.request is some(asked) =>
      "asked to {day_change(asked.opens)}."
    (:agree_opening, :accepted(deal)) => "agreed to {day_change(deal.opens)}."
    (:request_opening | :agree_opening, _) => panic("those steps leave a deal")
    (:decline_opening, _) => "declined to change the opening day."
    (:take_back_opening, _) => "took back the request to change the opening day."
    (:cancel, _) => "canceled the agreement, with {dollars(entry.paid)} counted as paid out."
  }
}

fn asked(entry: Entry) -> Text {
  "{lodging(entry.terms.beds, entry.terms.months)}, for a {dollars(entry.terms.estimate)} repair"
}

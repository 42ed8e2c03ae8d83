// An owner's first screen, which shows how far each of their offers has come.
import icons { Icon }
import ../../share/stage { Stage }
import ../../share/terms { dollars }
import ../../src/listing { Listed }
import ./stage_badge { StageBadge }
import ./wording { day_change, lodging, lower_figure, months }

pub view MyOffers(offers: List<Listed>) {
  var now = Clock.now()

  <title>"My offers"</title>
  <header>
    <h1>"My offers"</h1>
    <a class="button primary" href="/new"><Icon name={icons.plus}/>"Make an offer"</a>
  </header>
  if offers.is_empty() {
    <div class="empty">
      <Icon name={icons.house_heart}/>
      <h2>"You haven't made an offer yet."</h2>
      <p>
        "Say what needs repairing and what it would cost, and how many beds you can give for how long."
      </p>
    </div>
  }
  <ul class="cards">
    // One that's waiting for the owner's answer comes first.
    for offer in offers.sorted_by(it => question(it, @now) is none) {
      <OfferCard offer={offer} question={question(offer, @now)}/>
    }
  </ul>
}

// What the office is waiting for the owner to answer, if anything.
fn question(offer: Listed, now: Moment) -> Text? {
  match offer.stage {
    :countered(cost, longer) if offer.stage.is_below(offer.estimate) =>
      "The office offers {lower_figure(cost, offer.estimate, "your")}, for {months(longer)}."
    :countered(_, longer) => "The office asks for {months(longer)}."
    :accepted(deal) if deal.request is some(asked) and not deal.has_ended(offer.months, now) =>
      "The office asks to {day_change(asked.opens)}."
    else => none
  }
}

view OfferCard(offer: Listed, question: Text?) {
  <li class="card stack">
    <div class="title">
      <h2><a class="cover" href="/offers/{offer.number}">{offer.property}</a></h2>
      <StageBadge stage={offer.stage}/>
    </div>
    <p class="bargain">"{lodging(offer.beds, offer.months)}, {price(offer)}"</p>
    if question is some(asked) { <p class="alert warning">"{asked} Please answer."</p> }
    if milestones_passed(offer.stage) is some(passed) { <Progress passed={passed}/> }
  </li>
}

fn price(offer: Listed) -> Text {
  checked =
    offer.stage.checked_cost() else return "for a repair that you put at {dollars(offer.estimate)}"
  "for a repair checked at {dollars(checked)}"
}

const milestones: List<Text> = ["Sent", "Checked", "Accepted", "Opening set"]

// A closed offer has none.
fn milestones_passed(stage: Stage) -> Int? {
  match stage {
    :submitted => 1
    :checked(_) | :countered(_, _) => 2
    :accepted(deal) => if deal.opens is none { 3 } else { 4 }
    :withdrawn | :turned_down | :canceled => none
  }
}

view Progress(passed: Int) {
  <ol class="progress">
    for i, name in milestones key i {
      <li class.passed={i < passed} aria-current={if i == passed - 1 { "step" }}>
        {name}
      </li>
    }
  </ol>
}

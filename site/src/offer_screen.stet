// One offer, as its owner or an officer sees it.
import icons { Icon }
import locale
import ../../share/ranking { nearest_rate }
import ../../share/terms { dollars }
import ../../src/offer_page { OfferPage }
import ./disabled_owners { DisabledOwnerAlert }
import ./history_card { HistoryCard }
import ./layout { Shell }
import ./lodgers_card { LodgersCard }
import ./next_step { NextStep }
import ./repair_card { RepairCard }
import ./stage_badge { StageBadge }
import ./wording

view OfferScreen(number: Int) at "/offers/{number}" in Shell {
  live offer = await Server.offer_page.get(number)
  live standing = await Server.offer_page.standing(number)
  live terms = @offer.details.terms

  <title>{@terms.property}</title>
  <header>
    <hgroup>
      <h1>{@terms.property}</h1>
      <p>
        "Offer {number} · {@terms.kind.label} in {@terms.area} · Made {locale.moment_date(@offer.listed.made_at)}"
      </p>
    </hgroup>
    <StageBadge stage={@offer.listed.stage}/>
  </header>
  if @offer.party is :office {
    <DisabledOwnerAlert number={number} property={@terms.property}/>
  }
  <NextStep offer={@offer} standing={@standing}/>
  <Figures offer={@offer}/>
  <div class="with-aside">
    <div class="stack">
      if @offer.listed.stage is :accepted(deal) and deal.opens is not none {
        <LodgersCard lodgers={@offer.stays}/>
      }
      <RepairCard offer={@offer}/>
      <HistoryCard offer={@offer}/>
    </div>
    <aside class="stack">
      <OwnerCard offer={@offer}/>
      if not @offer.other_offers.is_empty() { <OtherOffers offer={@offer}/> }
    </aside>
  </div>
}

view Figures(offer: OfferPage) {
  live terms = offer.details.terms
  live cost = offer.listed.stage.checked_cost()

  <dl class="stats">
    <div>
      <dt>"Bed-months"</dt>
      <dd>{@terms.bed_months().with_commas()}</dd>
      <dd>{wording.lodging(@terms.beds, @terms.months)}</dd>
    </div>
    <div><dt>"Owner's estimate"</dt><dd>{dollars(@terms.estimate)}</dd></div>
    if @cost is some(cost) {
      <div><dt>"Checked estimate"</dt><dd>{dollars(cost)}</dd></div>
      <div>
        <dt>"Per bed per month"</dt>
        <dd>{wording.rate(nearest_rate(cost, @terms.beds, @terms.months))}</dd>
      </div>
    }
  </dl>
}

view OwnerCard(offer: OfferPage) {
  <div class="card stack">
    <h2><Icon name={icons.user}/>"Owner"</h2>
    <dl class="facts">
      <dt>"Name"</dt>
      <dd>{offer.listed.owner_name}</dd>
      <dt>"Phone"</dt>
      <dd>{offer.details.contact.phone}</dd>
      <dt>"Address"</dt>
      <dd>{offer.details.contact.address}</dd>
    </dl>
    if offer.party is :owner {
      <a href="/offers/{offer.listed.number}/edit">"Change your phone number"</a>
    }
  </div>
}

// An officer needs these in view so as not to pay for the same repair twice.
view OtherOffers(offer: OfferPage) {
  <div class="card stack">
    <h2>
      <Icon name={icons.house}/>
      if offer.party is :owner { "Your other offers" } else { "From the same owner" }
    </h2>
    <ul class="list other-offers">
      for other in offer.other_offers {
        <li>
          <div><a class="property" href="/offers/{other.number}">{other.property}</a></div>
          <StageBadge stage={other.stage}/>
        </li>
      }
    </ul>
  </div>
}

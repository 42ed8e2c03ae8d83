// The first screen, with an owner's offers.
import icons { Icon }
import ../../share/terms { dollars }
import ../../src/offers { Summary }
import ./layout { Shell }
import ./stage_badge { StageBadge }
import ./wording { lodging }

view HomeScreen() at "/" in Shell {
  live mine = await Server.offers.mine()

  <title>"My offers"</title>
  <header>
    <h1>"My offers"</h1>
    <a class="button primary" href="/new"><Icon name={icons.plus}/>"Make an offer"</a>
  </header>
  if @mine.is_empty() {
    <p class="empty">"You haven't made an offer yet."</p>
  }
  <ul class="cards">
    for offer in @mine { <OfferCard offer={offer}/> }
  </ul>
}

view OfferCard(offer: Summary) {
  live terms = offer.terms

  <li class="card stack">
    <div class="row">
      <h2><a class="cover" href="/offers/{offer.number}">{@terms.property}</a></h2>
      <StageBadge stage={offer.stage} class="end"/>
    </div>
    <p>"{lodging(@terms.beds, @terms.months)}, for a {dollars(@terms.estimate)} repair"</p>
  </li>
}

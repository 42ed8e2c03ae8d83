// The first screen is the board for an officer, and an owner's own offers for anyone else.
import icons { Icon }
import ../../share/terms { dollars }
import ../../src/board
import ../../src/offers { Summary }
import ./board_view { BoardView, Pile }
import ./layout { Shell }
import ./stage_badge { StageBadge }
import ./wording { lodging, months }

view HomeScreen(edit show: Pile = :ranking) at "/" in Shell {
  live overview = await Server.board.overview()
  live mine = await Server.offers.mine()

  if @overview is some(overview) {
    <BoardView board={overview} pile={edit @show}/>
  } else {
    <MyOffers offers={@mine}/>
  }
}

view MyOffers(offers: List<Summary>) {
  <title>"My offers"</title>
  <header>
    <h1>"My offers"</h1>
    <a class="button primary" href="/new"><Icon name={icons.plus}/>"Make an offer"</a>
  </header>
  if offers.is_empty() {
    <p class="empty">"You haven't made an offer yet."</p>
  }
  <ul class="cards">
    for offer in offers { <OfferCard offer={offer}/> }
  </ul>
}

view OfferCard(offer: Summary) {
  live terms = offer.terms

  <li class="card stack">
    <div class="row">
      <h2><a class="cover" href="/offers/{offer.number}">{@terms.property}</a></h2>
      <StageBadge stage={offer.stage} class="end"/>
    </div>
    <p>"{lodging(@terms.beds, @terms.months)}, for a {dollars(@terms.estimate)} repair"</p>
    if offer.stage is :countered(_, longer) {
      <p class="alert warning">"The office asks for {months(longer)}. Please answer."</p>
    }
  </li>
}

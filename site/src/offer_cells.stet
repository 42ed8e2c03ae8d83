// The cells that several tables of offers have.
import ../../src/listing { Listed }
import ./wording

pub view PropertyCell(offer: Listed) {
  <div class="two-lines">
    <a class="property" href="/offers/{offer.number}">{offer.property}</a>
    <small>"Offer {offer.number} · {offer.area} · {offer.owner_name}"</small>
  </div>
}

// An agreement as a place to stay.
pub view PlaceCell(number: Int, property: Str, area: Str) {
  <div class="two-lines">
    <a class="property" href="/offers/{number}">{property}</a>
    <small>"Offer {number} · {area}"</small>
  </div>
}

pub view LodgingCell(offer: Listed) {
  <div class="two-lines">
    <span class="lodging">{wording.lodging(offer.beds, offer.months)}</span>
    <small>{wording.bed_months(offer.beds * offer.months)}</small>
  </div>
}

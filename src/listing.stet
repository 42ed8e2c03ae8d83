// An offer as a line in a list.
import fields
import ../share/stage { Stage }
import ./access { Caller }
import ./account
import ./offer { Offer }
import ./state { State }
import ../share/terms { Beds, Cost, Months }

pub data Listed {
  key number: Int,
  revision: Int,
  property: Text,
  area: Text,
  owner_name: Text,
  beds: Beds,
  months: Months,
  estimate: Cost,
  stage: Stage,
  made_at: Moment,
  is_own: Bool,
}

pub Listed is fields.Fields

pub fn listed(db: State, caller: Caller, number: Int, offer: Offer) -> Listed {
  // A decision sends back this number and revision, so they have to go with what's shown.
  claim result.number == number and result.revision == offer.revision
  claim result.stage == offer.stage and result.estimate == offer.terms.estimate
  claim result.beds == offer.terms.beds and result.months == offer.terms.months

  Listed {
    number,
    revision: offer.revision,
    property: offer.terms.property,
    area: offer.terms.area,
    owner_name: account.name_of(db, offer.owner_id),
    beds: offer.terms.beds,
    months: offer.terms.months,
    estimate: offer.terms.estimate,
    stage: offer.stage,
    made_at: offer.made_at,
    is_own: caller.party(offer) == :owner,
  }
}

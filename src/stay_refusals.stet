// What an officer is told when a stay doesn't fit.
import ../share/nights { Nights, in_words }
import ./household { Household }
import ./lodging { Lodging, Obstacle, Stay, beds_taken }
import ./offer { Offer }

fn span(nights: Nights) -> Text { "{in_words(nights.first)} to {in_words(nights.last)}" }

// `guests` includes the stay that's refused.
pub fn explain(
  obstacle: Obstacle,
  lodging: Lodging,
  guests: [Stay],
  offer: Offer,
  household: Household,
) -> Text {
  (night, property) = (in_words(obstacle.night), offer.terms.property)
  match obstacle.trouble {
    :not_agreed =>
      "{night} is outside the agreed nights at {property}, which are {span(lodging.agreed)}."
    :not_asked_for => {
      asked = lodging.asked.map(it => "move the nights to {span(it)}") else "clear the opening day"
      "{night} can't be used at {property} while its owner is being asked to {asked}."
    }
    :other_stay => "{night} is in another of {household.name}'s stays."
    :too_few_beds => {
      free = lodging.beds - (beds_taken(guests, obstacle.night) - household.size)
      "{night} has {free.with_noun("free bed", "free beds")} at {property}, and {household.name} needs {household.size}."
    }
  }
}

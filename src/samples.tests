// Offers and people for the tests to share.
import server/scenarios { TestClient }
import ../share/terms { Terms }
import ./people { invited }

// $12,000 for 48 bed-months is $250 for each.
pub const palm_court = Terms {
  property: "Palm Court",
  kind: :guesthouse,
  area: "Marigot",
  repair: "Replace the roof over the east wing.",
  estimate: 12_000,
  beds: 8,
  months: 6,
}

pub fn officer(name: Str) -> TestClient { invited(name, :officer).0 }

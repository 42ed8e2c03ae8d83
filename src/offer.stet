// An offer as it's saved.
import ../share/terms { Terms }

pub data Offer { owner_id: Text, terms: Terms, made_at: Moment }

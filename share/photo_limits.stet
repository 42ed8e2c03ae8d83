// When an owner may change an offer's photos. The page hides what the server would refuse.
import ./stage { Stage }

pub const max_photos = 8

// After a deal, a photo can show the finished repair.
pub fn may_add_photos(stage: Stage) -> Bool { stage.is_undecided() or stage is :accepted(_) }

// A check may rest on them, so they stay from then on.
pub fn may_remove_photos(stage: Stage) -> Bool { stage is :submitted }

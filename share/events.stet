// What an offer's history is made of.
import ./stage { Action }

pub type Happening = made | step(Action) | message | new_phone | photo_added | photo_removed

pub type Note = Text where it.char_count() <= 2_000, "Keep it to 2,000 characters."

pub type Message = Text
  where not it.is_blank() and it.char_count() <= 2_000,
    "Write something, in up to 2,000 characters."

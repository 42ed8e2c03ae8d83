// An owner's photos of the damage, which help an officer to check the estimate.
import calls
import server/backend { After, Request, Tx, User }
import server/backend_uploads { SavedFile }
import server/http
import server/private_rows { Private }
import ../share/photo_limits { max_photos, may_add_photos, may_remove_photos }
import ./access
import ./history
import ./state { State, database }
import ./steps

data NewPhoto { number: Int, photo: calls.Upload<12_000_000> }

NewPhoto is backend_uploads.Change {
  fn save(self, _: User, edit db: State, edit tx: Tx, file: SavedFile) {
    offer = access.writer(tx).own_offer(db, @number)
    if not may_add_photos(offer.stage) { fail calls.invalid("This offer is closed.") }
    if not file.is_picture() {
      fail calls.invalid("Choose a JPEG, PNG, GIF or WebP picture.")
    }

    if db.photos.count_under(@number) >= max_photos {
      fail calls.invalid("An offer can have up to {max_photos} photos.")
    }

    db.photos.insert((@number, tx.new_id()), Private(tx.user_id, file))
    history.record(edit db, edit tx, @number, offer, :photo_added)
  }
}

export mutation add(_: User, number: Int, photo: calls.Upload<12_000_000>) -> After<NewPhoto, ()> {
  run in background

  After(NewPhoto { number, photo })
}

export mutation remove(edit db: State, edit tx: Tx, number: Int, id: Text) {
  offer = access.writer(tx).own_offer(db, number)
  if not db.photos.has((number, id)) { return }
  if not may_remove_photos(offer.stage) {
    fail calls.invalid("The office has looked at this offer, so its photos stay on the record.")
  }

  db.photos.remove((number, id))
  steps.raise_revision(edit db, number, offer)
  history.record(edit db, edit tx, number, offer, :photo_removed)
}

pub fn send(
  caller: http.SignedIn<Text>,
  edit out: http.Stream,
  request: Request,
  number: Int,
  id: Str,
) {
  folder = database.upload_folder()
  backend_uploads.send(request, caller, database.state(), folder, edit out, (db, user) => {
    access.reader(user).photo(db, number, id)
  })
}

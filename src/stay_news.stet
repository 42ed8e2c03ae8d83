// Telling owners of one change that may touch several of a household's stays.
import server/backend { Tx }
import ../share/events { SizedChange, StayNews }
import ../share/terms { Name }
import ./history
import ./household { Move }
import ./state { State }
import ./stays

// What became of one stay at that offer.
pub data Alteration { offer: Int, change: SizedChange }

pub fn Alteration.as_move(self) -> Move { Move { offer: @offer, what: @change.what } }

// Each offer gets one entry, and its owner one mail, however many of its stays have changed.
pub fn by_offer(name: Name, altered: [Alteration]) -> Map<Int, StayNews> {
  claim every one in altered {
    result.get(one.offer) is some(news) and news.name == name and news.changes.has(one.change)
  }

  Map.of(
    altered,
    one => (
      one.offer,
      StayNews {
        name,
        changes: altered.filter(other => other.offer == one.offer).map(other => other.change),
      },
    ),
  )
}

pub fn tell_owners(edit db: State, edit tx: Tx, all_news: Map<Int, StayNews>) {
  claim identical(db, State { ..old db, history: db.history })
  claim if succeeds {
    has_told(old db, db, old tx, all_news, SpecMap<Int, StayNews>())
  }

  spec before = db
  spec first_tx = tx
  for number, news in all_news {
    invariant tx.now == first_tx.now and tx.user_id == first_tx.user_id and tx.role == first_tx.role
    invariant identical(db, State { ..before, history: db.history })
    invariant has_told(before, db, first_tx, all_news, _rest)
    invariant every waiting, _ in _rest {
      db.history.count_in(:under(waiting)) == before.history.count_in(:under(waiting))
    }

    offer = stays.offer_to_change(db, tx, number)
    history.record(edit db, edit tx, number, offer, :stays(news))
  }
}

// Whether each offer with news has just that added to its history, unless it's still `waiting`.
pub spec fn has_told(
  before: State,
  after: State,
  tx: Tx,
  all_news: Map<Int, StayNews>,
  waiting: SpecMap<Int, StayNews>,
) -> Bool {
  (every number, news in all_news {
    end = before.history.count_in(:under(number))
    waiting.has(number)
      or (end <= 1 << 50
        and before.offers.row(number) is some(offer)
        and stays.may_change_stays(offer, tx)
        and before.history.row((number, end)) is none
        and after.history.row((number, end)) == history.new_entry(tx, offer, :stays(news), ""))
  })
    and every number: Int, position: Int {
      after.history.row((number, position)) == before.history.row((number, position))
        or (all_news.has(number)
          and not waiting.has(number)
          and position == before.history.count_in(:under(number)))
    }
}

// Telling owners of one change that may touch several of a household's stays.
import server/backend { Tx }
import ../share/events { StayNews }
import ./history
import ./household { Household, Move }
import ./state { State }
import ./stays

// Each offer gets one entry, and its owner one mail, however many of its stays have changed.
pub fn by_offer(household: Household, moves: [Move]) -> Map<Int, StayNews> {
  claim every move in moves {
    result.get(move.offer) is some(news)
      and news.name == household.name
      and news.people == household.size
      and news.changes.has(move.what)
  }

  Map.of(
    moves,
    move => (
      move.offer,
      StayNews {
        name: household.name,
        people: household.size,
        changes: moves.filter(other => other.offer == move.offer).map(other => other.what),
      },
    ),
  )
}

pub fn tell_owners(edit db: State, edit tx: Tx, all_news: Map<Int, StayNews>) {
  claim identical(db, State { ..old db, history: db.history })
  claim if succeeds {
    has_told(old db, db, old tx, all_news, SpecMap<Int, StayNews>())
  }

  spec before = db
  spec first_tx = tx
  for number, news in all_news {
    invariant tx.now == first_tx.now and tx.user_id == first_tx.user_id and tx.role == first_tx.role
    invariant identical(db, State { ..before, history: db.history })
    invariant has_told(before, db, first_tx, all_news, _rest)
    invariant every waiting, _ in _rest {
      db.history.count_in(:under(waiting)) == before.history.count_in(:under(waiting))
    }

    offer = stays.offer_to_change(db, tx, number)
    history.record(edit db, edit tx, number, offer, :stays(news))
  }
}

// Whether each offer with news has just that added to its history, unless it's still `waiting`.
pub spec fn has_told(
  before: State,
  after: State,
  tx: Tx,
  all_news: Map<Int, StayNews>,
  waiting: SpecMap<Int, StayNews>,
) -> Bool {
  (every number, news in all_news {
    end = before.history.count_in(:under(number))
    waiting.has(number)
      or (end <= 1 << 50
        and before.offers.row(number) is some(offer)
        and stays.may_change_stays(offer, tx)
        and before.history.row((number, end)) is none
        and after.history.row((number, end)) == history.new_entry(tx, offer, :stays(news), ""))
  })
    and every number: Int, position: Int {
      after.history.row((number, position)) == before.history.row((number, position))
        or (all_news.has(number)
          and not waiting.has(number)
          and position == before.history.count_in(:under(number)))
    }
}

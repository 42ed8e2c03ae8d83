// The households, a page at a time.
import fields
import text_search
import extra/data_table { Query, ServerPage }
import server/backend { User }
import ../share/profile { People }
import ./access
import ./state { State }

pub data ListedHousehold { key number: Int, name: Text, size: People }

pub ListedHousehold is fields.Fields

export query count(user: User, db: State) -> Int {
  _ = access.reader(user).as_office()
  db.households.size()
}

// Those whose names have all the words that are searched for, in the order of their names.
export query by_name(user: User, db: State, query: Query) -> ServerPage<ListedHousehold> {
  words = query.search_words()
  found = access.reader(user)
    .as_office()
    .all_households(db)
    .filter(((_, household)) => words.all(word => text_search.contains(household.name, word)))
    .map(((number, it)) => ListedHousehold { number, name: it.name, size: it.size })
  query.page_of(found.sorted_by(it => text_search.fold(it.name)))
}

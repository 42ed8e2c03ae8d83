// The budget.
import calls { Edit }
import server/backend { Staff, Tx }
import ../share/fund { Budget, Fund }
import ./access
import ./account
import ./spending
import ./state { BudgetChange, State }

export query current(_: Staff, db: State) -> Fund { db.fund }

pub data ListedChange { at: Moment, author: Text, budget: Budget }

// Gives the newest first.
export query changes(_: Staff, db: State) -> List<ListedChange> {
  db.budget_changes.all().reversed().values().map(change => ListedChange {
    at: change.at,
    author: account.name_of(db, change.author_id),
    budget: change.budget,
  })
}

// An Edit can't undo another officer's change unseen.
export mutation set(_: Staff, edit db: State, edit tx: Tx, budget: Edit<Budget>) -> Budget {
  _ = access.writer(tx).as_office()
  amount = budget.over(db.fund.budget)
  if amount == db.fund.budget { return amount }
  db.fund = spending.with_budget(db.fund, amount)
  change = BudgetChange { at: tx.now, author_id: tx.user_id, budget: amount }
  db.budget_changes.insert(db.budget_changes.size(), change)
  amount
}

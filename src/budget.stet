// The budget.
import calls { Edit }
import server/backend { Staff, Tx }
import ../share/fund { Budget, Fund }
import ./access
import ./spending
import ./state { State }

export query current(_: Staff, db: State) -> Fund { db.fund }

// An Edit can't undo another officer's change unseen.
export mutation set(_: Staff, edit db: State, edit tx: Tx, budget: Edit<Budget>) -> Budget {
  access.writer(tx).check_is_officer()
  db.fund = spending.with_budget(db.fund, budget.over(db.fund.budget))
  db.fund.budget
}

// Where an officer sets the budget, and sees who set it before.
import editing { Draft }
import icons { Icon }
import locale
import widgets/toasts
import ../../share/fund { Budget }
import ../../share/terms { dollars }
import ../../src/budget
import ./fund_view { FundSummary }
import ./layout { Field, Shell }

view BudgetScreen() at "/budget" in Shell {
  live fund = await Server.budget.current()
  live changes = await Server.budget.changes()

  <title>"Budget"</title>
  <h1>"Budget"</h1>
  <FundSummary fund={@fund}/>
  <div class="pair">
    <BudgetForm saved={@fund.budget}/>
    <div class="card stack">
      <h2><Icon name={icons.history}/>"Changes"</h2>
      if @changes.is_empty() { <p class="muted">"Nobody has set the budget yet."</p> }
      <ol class="timeline">
        for i, change in @changes key i {
          <li>
            <p><strong>{change.author}</strong>" set it to {dollars(change.budget)}."</p>
            <small class="muted">{locale.date_time(change.at)}</small>
          </li>
        }
      </ol>
    </div>
  </div>
}

view BudgetForm(saved: Budget) {
  var draft = Draft.of(saved)

  <form
    class="card"
    edits={edit @draft}
    key={0}
    on.submit={
      await Server.budget.set(form)
      toasts.show("The budget is saved.", kind: :success)
    }
  >
    <h2><Icon name={icons.wallet}/>"Set the budget"</h2>
    <Field
      label="Total budget in dollars"
      hint="This includes what's already accepted, held or paid, so it can't be less than those."
      inputmode="decimal"
      value={edit @draft}
      required
    />
    <div class="row"><button class="primary end">"Save the budget"</button></div>
  </form>
}

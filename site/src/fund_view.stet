// Where the budget has gone, as figures and as a bar.
import ../../share/fund { Fund }
import ../../share/terms { Money, dollars }

// `marked` is the cost of the offers that the ranking marks, if that's being shown.
pub view FundSummary(fund: Fund, marked: Money? = none) {
  <div class="fund">
    <dl class="stats">
      <div><dt>"Budget"</dt><dd>{dollars(fund.budget)}</dd></div>
      <div><dt><i class="swatch accepted"></i>"Accepted"</dt><dd>{dollars(fund.accepted)}</dd></div>
      <div>
        <dt><i class="swatch held"></i>"Held for counters"</dt><dd>{dollars(fund.held)}</dd>
      </div>
      if fund.paid > 0 {
        <div>
          <dt><i class="swatch paid"></i>"Paid, then canceled"</dt><dd>{dollars(fund.paid)}</dd>
        </div>
      }
      <div>
        <dt>"Remaining"</dt>
        <dd>{dollars(fund.remaining())}</dd>
        if marked is some(amount) {
          <dd><i class="swatch marked"></i>"{dollars(amount)} for offers that fit"</dd>
        }
      </div>
    </dl>
    // The figures above say the same to a screen reader.
    <div class="fund-bar" aria-hidden="true">
      <i class="accepted" style.width="{percent(fund.accepted, fund.budget)}%"></i>
      <i class="held" style.width="{percent(fund.held, fund.budget)}%"></i>
      <i class="paid" style.width="{percent(fund.paid, fund.budget)}%"></i>
      <i class="marked" style.width="{percent(marked else 0, fund.budget)}%"></i>
    </div>
  </div>
}

// To a tenth of a percent.
pub fn percent(part: Money, whole: Money) -> F64 {
  if whole == 0 { 0.0 } else { F64(part.units * 1_000 / whole.units) / 10.0 }
}

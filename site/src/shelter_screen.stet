// What the accepted repairs have bought.
import icons { Icon }
import time
import extra/data_table { column }
import ../../share/terms { Money, dollars }
import ../../src/shelter { Agreement }
import ./beds_chart { BedsChart, beds_on }
import ./layout { Shell }
import ./offer_cells { LodgingCell, PropertyCell }
import ./spreadsheets
import ./today { today }
import ./wording

view ShelterScreen() at "/shelter" in Shell {
  live agreements = await Server.shelter.agreements()
  live day = today()
  live taken = Server.shelter.taken(@day.date)

  <title>"Shelter"</title>
  <header>
    <hgroup><h1>"Shelter"</h1><p>"The beds that accepted repairs have secured."</p></hgroup>
    if not @agreements.is_empty() {
      <div class="row">
        <button on.click={spreadsheets.download_agreements(@agreements)}>
          <Icon name={icons.download}/>"Download agreements"
        </button>
        <button on.click={spreadsheets.download_stays(await Server.shelter.stays())}>
          <Icon name={icons.download}/>"Download stays"
        </button>
      </div>
    }
  </header>
  if @taken.failure is some(failure) { <p class="alert danger">{failure.message}</p> }
  <Totals agreements={@agreements} taken={@taken} today={@day.date}/>
  if @agreements.any(it => it.nights is not none) {
    <BedsChart agreements={@agreements} today={@day.date}/>
  }
  <AgreementTable agreements={@agreements} taken={@taken} today={@day.date}/>
}

// Here and below, `taken` is none until it has come.
view Totals(agreements: List<Agreement>, taken: Map<Int, Int>?, today: time.Date) {
  live bed_months = agreements.sum(it => it.offer.beds * it.offer.months)
  live cost: Money = agreements.sum(it => it.cost)
  live open = beds_on(today, agreements)
  live people = taken?.values().sum()
  live awaited = agreements.filter(it => is_awaiting_repair(it, today)).sum(it => it.offer.beds)

  <dl class="stats">
    <div><dt>"Beds open tonight"</dt><dd>{@open.with_commas()}</dd></div>
    <div><dt>"Taken tonight"</dt><dd>{@people?.with_commas() else "…"}</dd></div>
    <div>
      <dt>"Free tonight"</dt><dd>{@people.map(it => (@open - it).with_commas()) else "…"}</dd>
    </div>
    <div><dt>"Beds awaiting repair"</dt><dd>{@awaited.with_commas()}</dd></div>
    <div><dt>"Bed-months secured"</dt><dd>{@bed_months.with_commas()}</dd></div>
    <div>
      <dt>"Cost of repairs"</dt>
      <dd>{dollars(@cost)}</dd>
      if @bed_months > 0 {
        <dd>"{wording.rate(@cost.div(@bed_months, :half_up))} per bed per month"</dd>
      }
    </div>
  </dl>
}

fn is_awaiting_repair(agreement: Agreement, today: time.Date) -> Bool {
  nights = agreement.nights else return true
  today < nights.first
}

fn tonight(agreement: Agreement, taken: Map<Int, Int>?, today: time.Date) -> Text {
  if is_awaiting_repair(agreement, today) { return "Not open yet" }
  if agreement.nights?.has(today) != true { return "Over" }
  people = (taken else return "…").get(agreement.offer.number) else 0
  "{people.with_commas()} taken, {(agreement.offer.beds - people).with_commas()} free"
}

view AgreementTable(agreements: List<Agreement>, taken: Map<Int, Int>?, today: time.Date) {
  live columns = [
    column("offer.property", "Agreement", cell_class: "wrap"),
    column("shelter", "Shelter", has_data: false),
    column("tonight", "Tonight", has_data: false),
    column("cost", "Repair"),
    column("rate", "Per bed per month"),
    column("nights.first", "Nights", cell_class: "wrap"),
  ]
  live table = data_table.table(agreements, it => "{it.offer.number}", @columns)

  <data_table.Table
    table={@table}
    label="Agreements"
    class="agreements"
    empty="No offer has been accepted yet."
  >
    view cell(agreement, field) {
      match field {
        "offer.property" => <PropertyCell offer={agreement.offer}/>
        "shelter" => <LodgingCell offer={agreement.offer}/>
        "tonight" => <span class="tonight">{tonight(agreement, taken, today)}</span>
        "cost" => "{dollars(agreement.cost)}"
        "rate" => "{wording.rate(agreement.rate)}"
        else => {
          if agreement.nights is some(nights) {
            <span class="nights">{wording.span(nights)}</span>
          } else {
            <span class="nights badge warning">"Awaiting repair"</span>
          }
        }
      }
    }
  </data_table.Table>
  if @table.page_count > 1 { <data_table.Footer table={@table}/> }
}

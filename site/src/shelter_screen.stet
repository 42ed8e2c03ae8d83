// What the accepted repairs have bought.
import icons { Icon }
import time
import extra/data_table { column }
import ../../share/terms { Money, dollars }
import ../../src/shelter { Agreement }
import ./agreements_file
import ./beds_chart { BedsChart, beds_on }
import ./layout { Shell }
import ./offer_cells { LodgingCell, PropertyCell }
import ./today { today }
import ./wording

view ShelterScreen() at "/shelter" in Shell {
  live agreements = await Server.shelter.agreements()
  live day = today()

  <title>"Shelter"</title>
  <header>
    <hgroup><h1>"Shelter"</h1><p>"The beds that accepted repairs have secured."</p></hgroup>
    if not @agreements.is_empty() {
      <button on.click={agreements_file.download(@agreements)}>
        <Icon name={icons.download}/>"Download"
      </button>
    }
  </header>
  <Totals agreements={@agreements} today={@day.date}/>
  if @agreements.any(it => it.nights is not none) {
    <BedsChart agreements={@agreements} today={@day.date}/>
  }
  <AgreementTable agreements={@agreements}/>
}

view Totals(agreements: List<Agreement>, today: time.Date) {
  live bed_months = agreements.sum(it => it.offer.beds * it.offer.months)
  live cost: Money = agreements.sum(it => it.cost)
  live undated = agreements.filter(it => it.nights is none).sum(it => it.offer.beds)

  <dl class="stats">
    <div><dt>"Beds open tonight"</dt><dd>{beds_on(today, agreements).with_commas()}</dd></div>
    <div><dt>"Beds awaiting repair"</dt><dd>{@undated.with_commas()}</dd></div>
    <div><dt>"Bed-months secured"</dt><dd>{@bed_months.with_commas()}</dd></div>
    <div>
      <dt>"Cost of repairs"</dt>
      <dd>{dollars(@cost)}</dd>
      if @bed_months > 0 {
        <dd>"{wording.rate(@cost.div(@bed_months, :half_up))} per bed per month"</dd>
      }
    </div>
  </dl>
}

view AgreementTable(agreements: List<Agreement>) {
  live columns = [
    column("offer.property", "Agreement", cell_class: "wrap"),
    column("shelter", "Shelter", has_data: false),
    column("cost", "Repair"),
    column("rate", "Per bed per month"),
    column("nights.first", "Nights"),
  ]
  live table = data_table.table(agreements, it => "{it.offer.number}", @columns)

  <data_table.Table table={@table} label="Agreements" empty="No offer has been accepted yet.">
    view cell(agreement, field) {
      match field {
        "offer.property" => <PropertyCell offer={agreement.offer}/>
        "shelter" => <LodgingCell offer={agreement.offer}/>
        "cost" => "{dollars(agreement.cost)}"
        "rate" => "{wording.rate(agreement.rate)}"
        else => {
          if agreement.nights is some(nights) {
            <span class="nights">{wording.span(nights)}</span>
          } else {
            <span class="nights badge warning">"Awaiting repair"</span>
          }
        }
      }
    }
  </data_table.Table>
  if @table.page_count > 1 { <data_table.Footer table={@table}/> }
}

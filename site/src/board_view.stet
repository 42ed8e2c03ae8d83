// The officers' first screen.
import icons { Icon }
import extra/data_table { column }
import widgets/relative_time { RelativeTime }
import widgets/tabs
import ../../share/terms { dollars }
import ../../src/board { Board }
import ../../src/listing { Listed }
import ./fund_view { FundSummary }
import ./offer_cells { LodgingCell, PropertyCell }
import ./ranking_table { RankingTable }
import ./unread_list { UnreadList }
import ./wording

pub type Pile = ranking | to_check | messages

pub view BoardView(board: Board, edit pile: Pile) {
  live marked = board.ranking.filter(row => row.mark is :fits)

  <title>"Board"</title>
  <hgroup>
    <h1>"Recovery board"</h1>
    <p>"Offers are ranked by what a bed would cost for a month, cheapest first."</p>
  </hgroup>
  if board.fund.budget == 0 {
    <p class="alert warning">
      <span><a href="/budget">"Set the budget"</a>" to see which offers fit."</span>
    </p>
  }
  <FundSummary fund={board.fund} marked={@marked.sum(row => row.cost)}/>
  <div class="stack">
    <tabs.Tabs
      id="piles"
      aria-label="Offers"
      items={Pile.all}
      selected={@pile}
      on.select={@pile = value}
    >
      view label(shown) {
        match shown {
          :ranking => "Ranking ({board.ranking.size})"
          :to_check => "To check ({board.to_check.size})"
          :messages => "Messages ({board.unread.size})"
        }
      }
    </tabs.Tabs>
    <tabs.Panel id="piles" class="stack">
      match @pile {
        :ranking => {
          if not @marked.is_empty() {
            shelter = @marked.sum(row => row.offer.beds * row.offer.months)
            <p class="outlook">
              "The remaining money reaches {@marked.size.with_noun("offer", "offers")}, which would add {wording.bed_months(shelter)} of shelter."
            </p>
          }
          <RankingTable rows={board.ranking}/>
        }
        :to_check => <CheckQueue offers={board.to_check}/>
        :messages => <UnreadList messages={board.unread}/>
      }
    </tabs.Panel>
  </div>
}

view CheckQueue(offers: List<Listed>) {
  live columns = [
    column("property", "Offer", cell_class: "wrap"),
    column("shelter", "Shelter", has_data: false),
    column("estimate", "Owner's estimate"),
    column("made_at", "Made"),
    data_table.actions_column("Check", width: 130),
  ]
  live table =
    data_table.table(offers, offer => "{offer.number}", @columns, default_sort: "made_at")

  <data_table.Table
    table={@table}
    label="Estimates to check"
    empty="Every estimate has been checked."
  >
    view cell(offer, field) {
      match field {
        "property" => <PropertyCell offer={offer}/>
        "shelter" => <LodgingCell offer={offer}/>
        "estimate" => "{dollars(offer.estimate)}"
        "made_at" => <RelativeTime at={offer.made_at} is_past={true}/>
        else => {
          <a
            class="button small"
            href="/offers/{offer.number}"
            aria-label="Review {offer.property}"
          >
            "Review"
            <Icon name={icons.arrow_right}/>
          </a>
        }
      }
    }
  </data_table.Table>
  if @table.page_count > 1 { <data_table.Footer table={@table}/> }
}

// The first screen is the board for an officer, and an owner's own offers for anyone else.
import ../../src/board
import ../../src/offers
import ./board_view { BoardView, Pile }
import ./layout { Shell }
import ./my_offers { MyOffers }

view HomeScreen(edit show: Pile = :ranking) at "/" in Shell {
  live overview = await Server.board.overview()
  live mine = await Server.offers.mine()

  if @overview is some(overview) {
    <BoardView board={overview} pile={edit @show}/>
  } else {
    <MyOffers offers={@mine}/>
  }
}

// Every board, and where it is.
import icons { Icon }
import ../../src/account
import ../../src/boards
import ../../src/itinerary { Itinerary }
import ./board_forms { NewBoard }
import ./layout { Shell }
import ./timeline { Legend, Span, Timeline }
import ./words { StatusBadges, whereabouts }

view BoardsScreen() at "/boards" in Shell {
  live listed = await Server.boards.list()
  live is_steward = await Server.account.is_steward()
  var is_adding = false

  <title>"Boards"</title>
  <header>
    <hgroup>
      <h1>"Boards"</h1>
      <p>"Where each prototype is, and where it's going. Open one to ask for it."</p>
    </hgroup>
    if @is_steward {
      <button class="primary" on.click={@is_adding = true}>
        <Icon name={icons.plus}/>"List a board"
      </button>
    }
  </header>
  if @listed.first() is some(first) {
    <div class="stack">
      <Legend/>
      for board in @listed {
        <BoardCard board={board} span={Span.around(first.today)}/>
      }
    </div>
  } else {
    <p class="empty">"No boards have been listed yet."</p>
  }
  if @is_adding { <NewBoard on.close={@is_adding = false}/> }
}

view BoardCard(board: Itinerary, span: Span) {
  <article class="card stack board-card">
    <div class="row">
      <h2><a href="/boards/{board.id}">{board.listing.name}</a></h2>
      <StatusBadges board={board}/>
      <p class="muted whereabouts">
        {whereabouts(board)}
        if not board.line.is_empty() { " · {board.line.size} in line" }
      </p>
    </div>
    if board.status is not :available | :retired { <Timeline board={board} span={span}/> }
  </article>
}

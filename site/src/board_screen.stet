// One board, with its journey and its logbook.
import icons { Icon }
import locale
import ../../src/account
import ../../src/boards
import ../../src/desk
import ../../src/itinerary { Itinerary }
import ../../src/logbook { LogPage }
import ../../src/profile
import ./ask_form { AskForm }
import ./board_forms { BoardEditor, MissingButton, RetireButton }
import ./duty_card { Duties }
import ./layout { Shell }
import ./return_forms { ReturnQuestion }
import ./stops { Stops }
import ./timeline { Span, Timeline }
import ./words { StatusBadges, holdup_in, whereabouts }

view BoardScreen(id: Text, before: Text? = none) at "/boards/{id}" in Shell {
  live board = await Server.boards.one(id)
  live duties = await Server.desk.mine()
  live log = await Server.logbook.newest(id, before)
  live saved = await Server.profile.mine()
  live is_steward = await Server.account.is_steward()
  var is_editing = false

  <title>{@board.listing.name}</title>
  <header>
    <hgroup>
      <h1>{@board.listing.name}</h1>
      <p class="row"><StatusBadges board={@board}/><span>{whereabouts(@board)}</span></p>
    </hgroup>
    if @is_steward {
      <button on.click={@is_editing = true}><Icon name={icons.pencil}/>"Edit"</button>
      if @board.status is not :retired { <MissingButton board={@board}/> }
      <RetireButton board={@board}/>
    }
  </header>
  if not @board.listing.description.is_blank() {
    <p class="description">{@board.listing.description}</p>
  }

  // A recipient has the question on their card.
  if @board.question is some(question) and not @board.current.is_mine {
    <ReturnQuestion board_id={id} question={question} may_answer={@board.may_answer}/>
  }
  <Duties
    duties={@duties.filter(duty => duty.board_id == id)}
    held_up={if holdup_in(@board.status) is not none { [id] } else { [] }}
  />
  <div class="with-aside">
    <Journey board={@board}/>
    <Borrowing board={@board} has_address={@saved is not none}/>
    <Logbook id={id} log={@log} is_newest={before is none}/>
  </div>
  if @is_editing {
    <BoardEditor board={@board} on.close={@is_editing = false}/>
  }
}

view Journey(board: Itinerary) {
  <div class="card stack">
    <h2>"Journey"</h2>
    if holdup_in(board.status) is some(holdup) and not board.line.is_empty() {
      <p class="alert warning">"Don't count on these dates while it's {holdup.adjective}."</p>
    }
    if board.status is not :available | :retired {
      <Timeline board={board} span={Span.whole_journey(board)}/>
    }
    <Stops board={board}/>
  </div>
}

view Borrowing(board: Itinerary, has_address: Bool) {
  <div class="card stack">
    <h2>"Borrow it"</h2>
    if board.borrowing_refusal is some(reason) {
      <p class="muted">{reason}</p>
      if not has_address { <a class="button" href="/account">"Add your address"</a> }
    } else {
      <AskForm board={board} key={board.id}/>
    }
  </div>
}

view Logbook(id: Text, log: LogPage, is_newest: Bool) {
  <div class="card stack" id="logbook">
    <h2>"Logbook"</h2>
    <ul class="list">
      for line in log.lines {
        <li>
          <div>
            <span class="deed">{line.text}</span>
            if not line.remark.is_blank() { <small>{line.remark}</small> }
          </div>
          <small class="muted">{locale.date_time(line.at)}</small>
        </li>
      }
    </ul>
    if not is_newest or log.next is not none {
      <nav class="row" aria-label="Logbook pages">
        if not is_newest { <a href="/boards/{id}#logbook">"Newest entries"</a> }
        if log.next is some(next) {
          <a href="/boards/{id}?before={next}#logbook" class="end">"Older entries"</a>
        }
      </nav>
    }
  </div>
}

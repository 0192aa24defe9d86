// The boards that need a steward, and whom to ask about each.
import extra/data_table
import ../../src/stuck { Contact, StuckBoard }

pub view StuckBoards() {
  live listed = Server.stuck.list()

  // The server has put them in order.
  live columns = [
    data_table.column("name", "Board", sortable: false),
    data_table.column("reasons", "Why", sortable: false, has_data: false),
    data_table.column("people", "Whom to ask", sortable: false, has_data: false),
  ]
  live table = data_table.table(@listed, board => board.id, @columns)

  <div class="card stack stuck">
    <h2>"Stuck boards"</h2>
    <data_table.Table table={@table} label="Stuck boards" empty="No board needs a steward.">
      view cell(board, field) {
        match field {
          "name" => <a href="/boards/{board.id}">{board.name}</a>
          "reasons" => <div>
            for i, reason in board.reasons key i { <p>{reason}</p> }
          </div>
          else => <div>
            for person in board.people { <Person person={person}/> }
          </div>
        }
      }
    </data_table.Table>
    if @table.page_count > 1 { <data_table.Footer table={@table}/> }
  </div>
}

view Person(person: Contact) {
  <p><span class="muted">"{person.part}: "</span>"{person.name}, {person.email}"</p>
}

// The first screen, which says what a member should do next.
import ../../src/account
import ../../src/boards
import ../../src/desk
import ../../src/profile
import ../../src/regions
import ./duty_card { Duties }
import ./layout { Shell }
import ./stuck_boards { StuckBoards }

view DeskScreen() at "/" in Shell {
  live all_duties = await Server.desk.mine()
  live held_up = await Server.boards.held_up_ids()
  live saved = await Server.profile.mine()
  live listed = await Server.regions.list()
  live is_steward = await Server.account.is_steward()

  // A lost parcel would otherwise stay here forever. The board's own screen still has its card.
  live duties = @all_duties.filter(duty => not duty.is_retired)

  <title>"My desk"</title>
  <h1>"My desk"</h1>
  if @duties.is_empty() {
    <FirstStep
      has_regions={not @listed.is_empty()}
      has_address={@saved is not none}
      is_steward={@is_steward}
    />
  } else {
    <div class="stack"><Duties duties={@duties} held_up={@held_up}/></div>
  }
  if @is_steward and not @listed.is_empty() { <StuckBoards/> }
}

view FirstStep(has_regions: Bool, has_address: Bool, is_steward: Bool) {
  <div class="empty">
    if has_address {
      <p>"There's nothing on your desk, and nothing on its way."</p>
      <a class="button primary" href="/boards">"Find a board"</a>
    } else if has_regions {
      <p>"Welcome! Before you can borrow a board, we need to know where to mail it."</p>
      <a class="button primary" href="/account">"Add your address"</a>
    } else if is_steward {
      <p>
        "Begin with the regions where members live. They can then save addresses, and you can list boards."
      </p>
      <a class="button primary" href="/shipping">"Set up regions"</a>
    } else {
      <p>"Welcome! A steward has yet to set up the regions, so come back soon."</p>
    }
  </div>
}

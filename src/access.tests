import calls { Edit }
import server/access_test { Customer }
import server/scenarios { Reply, TestClient, anonymous }
import server/two_worlds
import ./account
import ./amendments
import ./handover
import ./helpers/accounts { invited, joined, signed_in }
import ./helpers/collective { edit_profile, heron_with_bo, list_board, member, set_up, settle }
import ./helpers/deeds {
  agree_as, borrow, change_to, decline_as, extend_by, finish_as, lose, mail, receive, say_back_as,
}
import ./helpers/shown { label_seen_by }
import ./main { play }
import ./missing
import ./people

// This fails if a user can see or change what's another's, or use what's only for stewards. It
// finds each export by itself.
test "each route keeps users apart" with scenarios {
  set_time_limit(5m)
  access_test.run(with_regions, set_up_users, [
    :shared("/_calls/account/join"),
    :shared("/_calls/reset/*"),
    :shared("/_calls/boards/held_up_ids"),
    :shared("/_calls/boards/list"),
    :shared("/_calls/boards/one"),
    :shared("/_calls/loans/quote"),
    :shared("/_calls/loans/book"),
    :shared("/_calls/logbook/newest"),
    :shared("/_calls/profile/time_zones"),
    :shared("/_calls/regions/list"),
  ])
}

// The test above lets a `:shared` route send anything. This one plays a scene twice, changing only
// a secret, and fails if any route then sends an outsider something different.
test "only stewards can tell what a member's email address is" with scenarios {
  set_time_limit(5m)
  two_worlds.run(play, worlds => {
    (admin, (bo, _)) = (signed_in("admin"), invited("bo"))
    _ = worlds.secretly_either(
      owner: admin,
      outsiders: [bo, anonymous()],
      () => admin.post_call(Server.people.invite("Ann", "ann@example.com", :member)),
      () => admin.post_call(Server.people.invite("Ann", "amy@example.com", :member)),
    )
  })
}

// Cy is next after Bo, who is meant to be shown her address if he says that he's done. So that call
// is left to the next test.
test "an address and a tracking number are hidden from all but the person who is mailing"
    with scenarios {
  set_time_limit(5m)
  two_worlds.run(play, except: ["POST /_calls/handover/finish"], worlds => {
    (heron, bo) = heron_with_bo()
    mail_cy_a_secret(edit worlds, heron, bo)
  })
}

// Di is next, so being done only shows Bo her address, which is no secret here. He says so in the
// scene, so that all the reads come after it.
test "a holder who is done learns no address but the next one, and no tracking number"
    with scenarios {
  set_time_limit(5m)
  two_worlds.run(play, worlds => {
    (heron, bo) = heron_with_bo()
    borrow(member("Di", "Europe"), heron, 5)
    mail_cy_a_secret(edit worlds, heron, bo)
    finish_as(bo, heron)
    expect label_seen_by(bo, heron).value.address == "1 Di Street"
  })
}

// Cy joins the line for Heron, with which Bo has days to go. Ed is packing another board for her,
// and a steward is behind her. The worlds differ in her address, and in that parcel's tracking.
fn mail_cy_a_secret(edit worlds: two_worlds.Worlds, heron: Str, bo: TestClient) {
  (admin, cy, ed) = (signed_in("admin"), member("Cy", "Asia"), member("Ed", "Asia"))
  settle(admin, "Asia")
  wren = list_board(admin, "Wren", "Ed")
  borrow(cy, heron, 5)
  for borrower in [cy, admin] { borrow(borrower, wren, 5) }
  _ = worlds.secretly_either(
    owner: cy,
    outsiders: [bo, admin],
    () => readdress_and_mail(cy, ed, wren, "Lantern Lane"),
    () => readdress_and_mail(cy, ed, wren, "Harbor Road"),
  )
}

fn readdress_and_mail(
  recipient: TestClient,
  holder: TestClient,
  board_id: Str,
  address: Str,
) -> Reply {
  edit_profile(recipient, it => { it.address = address })
  holder.post_call(
    Server.handover.mark_sent(board_id, label_seen_by(holder, board_id), "To {address}")
  )
}

// List what a lower role may use after `except`, so that a route that's added later is refused too.
const only_for_admins = """
  /_calls/people/* except /_calls/people/list /_calls/people/invite /_calls/people/withdraw
  /_calls/people/set_disabled
  """

// This is called for each of two users, on one server. If the test can't make an export work, it
// prints a line to add here, and a release waits for that.
fn set_up_users(name: Str) -> Customer {
  admin = signed_in("admin")
  member(name, "Europe").send(Server.account.change_password("a-password", "a-password"))
  (user, signed_out) = (signed_in(name), joined("old-{name}"))
  expect signed_out.post("/_calls/sign_out", "").status() == 204
  ((clerk, _), (leaver, leaver_id)) =
    (invited("clerk-{name}", :steward), invited("left-{name}", :steward))
  go_through_a_loan(admin, user, name)
  Customer {
    people: [user],
    staff: [copy admin, copy clerk],  // They may see every user's data.
    staff_only: [
      "/_calls/people/*",
      "/_calls/boards/* except /_calls/boards/list /_calls/boards/one /_calls/boards/held_up_ids",
      "/_calls/missing/*",
      "/_calls/regions/add",
      "/_calls/regions/update",
      "/_calls/stuck/list",
    ],
    refused: [(signed_out, "/_calls/account/my_name"), (clerk, only_for_admins)],
    leavers: [(leaver, admin.new_call(Server.people.set_disabled(leaver_id, true)))],
  }
}

// The test copies these requests, which only work at the right point in a journey.
fn go_through_a_loan(admin: TestClient, user: TestClient, name: Str) {
  outgoing = list_board(admin, "From {name}", name)
  extend_by(user, outgoing, 1)
  finish_as(user, outgoing)
  borrow(admin, outgoing, 5)
  lose(admin, outgoing)
  admin.send(Server.missing.mark_found(outgoing))
  mail(user, outgoing)
  _ = user.send(Server.handover.set_tracking(outgoing, Edit.of("", "{name}'s parcel")))
  say_back_as(user, outgoing)

  incoming = list_board(admin, "To {name}", "Admin")
  borrow(user, incoming, 5)
  user.send(Server.amendments.cancel(incoming, label_seen_by(admin, incoming).value.loan_id))
  borrow(user, incoming, 5)
  change_to(user, incoming, 4)
  mail(admin, incoming)
  say_back_as(admin, incoming)
  decline_as(user, incoming)
  say_back_as(admin, incoming)
  agree_as(user, incoming)
  mail(admin, incoming)
  receive(user, incoming)
}

fn with_regions(scene: fn()) {
  play(() => {
    settle(set_up(), "Europe")
    scene()
  })
}

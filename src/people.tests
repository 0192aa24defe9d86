import test_tabs
import server/scenarios { anonymous, checkpoint, wait }
import ./helpers/accounts { appoint, id_of, invited, joined, mailed_code, signed_in }
import ./main { play }
import ./people
import ./reset

test "an admin invites someone as a steward, demotes them, and disables them"
    with scenarios, test_tabs {
  play(() => {
    (office, since) = (signed_in("admin").open_tab("/account"), checkpoint())
    office.click("People")
    office.click("Invite someone")
    office.type("Their name", "ann")
    office.type("Their email", "ann@example.com")
    office.type("Their role", "steward")
    office.click("Invite")
    anonymous().send(Server.reset.set_password(mailed_code("ann", since), "a-password"))

    ann = signed_in("ann")
    expect ann.send(Server.people.list()).size == 2
    office.click("Change ann@example.com")
    office.click("Make member")
    expect ann.send(Server.people.list()) fails e and e.kind is :forbidden
    office.click("Change ann@example.com")
    office.click("Disable")
    office.click("Disable them")
    expect ann.send(Server.people.list()) fails e and e.kind is :signed_out
  })
}

test "stewards can't give a role, or change their equals or an admin" with scenarios {
  play(() => {
    ((ann, _), _) = (invited("ann", :steward), invited("bo", :steward))
    inviting = Server.people.invite("cy", "cy@example.com", :steward)
    expect ann.send(inviting) fails e and e.kind is :forbidden
    for person in ann.send(Server.people.list()) {
      expect ann.send(Server.people.set_disabled(person.id, true)) fails e and e.kind is :forbidden
    }
  })
}

test "an admin can disable another, even the first, but not themselves" with scenarios {
  play(() => {
    ((ann, ann_id), first) = (invited("ann", :admin), signed_in("admin"))
    ann.send(Server.people.set_disabled(id_of(ann, "admin"), true))
    expect first.send(Server.people.list()) fails e and e.kind is :signed_out
    expect ann.send(Server.people.set_disabled(ann_id, true)) fails e and e.kind is :forbidden
  })
}

test "withdrawing an invitation ends its link and frees its address, but an account stays"
    with scenarios {
  play(() => {
    (sam, _) = (joined("Sam"), joined("Bo"))
    appoint("Sam")
    since = checkpoint()
    sam.send(Server.people.invite("Ed", "ed@example.com", :member))
    code = mailed_code("ed", since)
    sam.send(Server.people.withdraw(id_of(sam, "ed")))
    expect anonymous().send(Server.reset.set_password(code, "a-password")) fails e
      and e.message == "This link has been used or has expired."
    expect sam.send(Server.people.withdraw(id_of(sam, "Bo"))) fails e
      and e.message == "That account may be in use, so it can't be withdrawn."
    expect sam.send(Server.people.list()).map(it => it.name).sorted() == ["Admin", "Bo", "Sam"]

    wait(15m)
    expect joined("ed").send(Server.account.my_name()) == "ed"
    expect signed_in("Bo").send(Server.account.my_name()) == "Bo"
  })
}

// The steps under "Try it" in README.md.
import test_tabs { BrowserTab, open_tab }
import server/scenarios { checkpoint }
import ./helpers/accounts { mailed_code, sign_in_by_form }
import ./helpers/shown { sentences }
import ./main { play }

fn save_details(tab: BrowserTab, address: Str) {
  tab.click("Your account")
  tab.type("Region", "Europe")
  tab.type("Postal address", address)
  tab.click("Save details")
}

test "an empty server comes to have a loan that's booked, mailed and received"
    with scenarios, test_tabs {
  play(() => {
    admin = open_tab("/")
    sign_in_by_form(admin, "admin", "a-password")
    admin.click("Shipping")
    admin.click("Add a region")
    admin.type("Name", "Europe")
    admin.click("Add region")
    save_details(admin, "1 Admin Street")
    admin.click("Boards")
    admin.click("List a board")
    admin.type("Name", "Heron")
    admin.type("Who has it now", "Admin (Europe), admin@example.com")
    admin.click("List it")

    (bo, since) = (open_tab("/", browser: "private"), checkpoint())
    bo.click("Create an account")
    bo.type("Email", "bo@example.com")
    bo.type("Name", "Bo")
    bo.type("Password", "bo-borrows-boards")
    bo.click("Join")
    bo.type("Code", mailed_code("bo", since))
    bo.click("Join")
    save_details(bo, "1 Bo Street")
    bo.click("Boards")
    bo.click("Heron")
    bo.click("Book this loan")

    admin.click("My desk")
    expect sentences(admin).last() == "1 Bo Street"
    admin.click("I'm mailing it")
    admin.click("Mark as sent")
    bo.click("My desk")
    bo.click("It has arrived")
    bo.click("Mark as received")
    expect sentences(bo)[0] == "5 working days left after today"
  })
}

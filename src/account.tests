import test_tabs { css, open_tab }
import server/scenarios { anonymous, checkpoint, kill, start }
import ./main { play }
import ./movers
import ./people
import ./responses
import ./review
import ./today
import ./support/accounts { joined, mailed_code, post_join, signed_in }
import ./support/diaries { mark }
import ./support/fixtures { ann_cy_kim_and_fees }
import ./support/forms { join_by_form, sign_in_by_form }

test "signing in takes the right password, which its owner can change" with scenarios, test_tabs {
  play(() => {
    (_, tab) = (joined("ann"), open_tab("/"))
    sign_in_by_form(tab, "ann", "a-wrong-one")
    expect tab.is_visible("Those details don't match an account.")
    sign_in_by_form(tab, "ann", "a-password")
    tab.visit("/account")
    tab.type("Current password", "a-password")
    tab.type("New password", "another-password")
    tab.click("Change password")
    expect tab.is_visible("Your password has been changed.")
  })
}

test "nobody joins without the code that was mailed to their address" with scenarios {
  play(() => {
    since = checkpoint()
    _ = post_join("ann", none)
    expect post_join("bo", mailed_code("ann", since)).contains("That code is wrong")
    expect anonymous().send(Server.account.sign_in("bo@example.com", "a-password")) fails _
  })
}

test "someone joins by the form, and signing out clears every tab" with scenarios, test_tabs {
  play(() => {
    tab = open_tab("/")
    join_by_form(tab, "ann")
    expect tab.is_visible("Today")

    other = open_tab("/")
    other.click("Account menu")
    expect not other.is_visible("People")
    other.click("Sign out")
    expect tab.is_visible("Sign in") and not tab.is_visible("Today")
  })
}

// ## Names

test "the admin changes their name, within the limits" with scenarios, test_tabs {
  play(() => {
    ((_, _, kim, id), admin) = (ann_cy_kim_and_fees(), signed_in("admin"))
    mark(admin, id)
    tab = admin.open_tab("/account")
    expect tab.value("Name") == "Admin"
    tab.type("Name", "Dana Roy")
    tab.click("Change name")
    expect tab.texts(css(".account-name")) == ["Dana Roy"]

    for name in [Text("  "), "a".repeat(101)] {
      tab.type("Name", name)
      tab.click("Change name")
      expect tab.is_visible("Enter a name of up to 100 characters.")
      expect admin.post("/_calls/account/rename", rename_json("Dana Roy", name)).status() == 400
    }

    kill()
    start([])
    expect admin.send(Server.account.my_name()) == "Dana Roy"
    expect kim.open_tab("/people").has_text(css(".list"), "Dana Roy (admin@example.com)")
    expect kim.open_tab("/review/{id}").has_text(css(".note"), "Dana Roy marked this")

    longest = "é".repeat(100)
    expect admin.post("/_calls/account/rename", rename_json("Dana Roy", longest)).status() == 200
  })
}

fn rename_json(was: Str, now: Str) -> Text {
  `{"change":{"was":"WAS","now":"NOW"}}`.replace("WAS", was).replace("NOW", now)
}

test "a new name shows on earlier entries and reports, and an invitation can't undo it"
    with scenarios {
  play(() => {
    (ann, cy, kim, id) = ann_cy_kim_and_fees()
    cy.send(Server.responses.report(id, "Old."))
    _ = ann.send(Server.account.rename(Edit.of("ann", "Anne")))
    _ = cy.send(Server.account.rename(Edit.of("cy", "Cyrus")))
    expect ann.send(Server.account.rename(Edit.of("ann", "From an old tab"))) fails _
    expect kim.send(Server.people.invite("ann", "ann@example.com", :mover)) fails _

    expect cy.send(Server.today.reading())?.present.map(card => card.writer) == ["Anne"]
    expect cy.send(Server.movers.roster()).others.map(mover => mover.name) == ["Anne"]
    case = kim.send(Server.review.one(id))
    expect case.writer == "Anne" and case.reports.map(report => report.reader) == ["Cyrus"]
  })
}

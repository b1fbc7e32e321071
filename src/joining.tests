// An admin chooses whether people can join by themselves.
import tasks
import test_tabs { css, open_tab }
import server/scenarios { anonymous, checkpoint, kill, set_peer, start, wait }
import ./account
import ./main { play }
import ./people
import ./reset
import ./state { Joining }
import ./support/accounts { id_of, invited, joined, mailed_code, names, post_join, signed_in }
import ./support/forms { join_by_form }

const refusal = "You need an invitation to join."

test "an admin closes joining, and opens it again" with scenarios, test_tabs {
  play(() => {
    (admin, kim) = (signed_in("admin"), invited("kim", :coordinator).0)
    var since = checkpoint()
    _ = post_join("eve", none)
    eves_code = mailed_code("eve", since)

    office = admin.open_tab("/people")
    expect office.texts(css("[aria-pressed=true]")) == ["Anyone with an email address"]
    office.click("Invitation only")
    expect office.texts(css("[aria-pressed=true]")) == ["Invitation only"]
    expect post_join("eve", eves_code).contains(refusal)
    expect names(admin) == ["Admin", "kim"]
    expect kim.send(Server.people.set_joining(:anyone)) fails e and e.kind is :forbidden
    expect not kim.open_tab("/people").is_visible("Who may join")

    kill()
    start([])
    since = checkpoint()
    expect post_join("flo", none).contains(refusal)
    wait(1m)
    expect since.outgoing_calls("MAIL").is_empty()
    visitor = open_tab("/")
    expect visitor.is_visible("Joining is by invitation. Ask your coordinator for one.")
    expect not visitor.is_visible("Create an account")

    kim.send(Server.people.invite("flo", "flo@example.com", :mover))
    anonymous().send(Server.reset.set_password(mailed_code("flo", since), "a-password"))
    expect signed_in("flo").send(Server.account.my_name()) == "flo"

    office.click("Anyone with an email address")
    visitor.reload()
    join_by_form(visitor, "gus")
    expect names(admin) == ["Admin", "flo", "gus", "kim"]
  })
}

test "a code that was refused while joining was closed works once it's reopened" with scenarios {
  play(() => {
    (admin, since) = (signed_in("admin"), checkpoint())
    _ = post_join("eve", none)
    code = mailed_code("eve", since)
    admin.send(Server.people.set_joining(:invitation_only))
    expect post_join("eve", code).contains(refusal)
    wait(50m)
    admin.send(Server.people.set_joining(:anyone))
    expect post_join("eve", code).status() == 200 and names(admin) == ["Admin", "eve"]
  })
}

test "members, resets and ADMIN_EMAIL still work, and a reset makes no account" with scenarios {
  play(() => {
    (ann, admin) = (joined("ann"), signed_in("admin"))
    expect ann.send(Server.people.set_joining(:invitation_only)) fails e and e.kind is :forbidden
    admin.send(Server.people.set_joining(:invitation_only))

    since = checkpoint()
    for name in ["eve", "ann"] {
      anonymous().send(Server.reset.send_link("{name}@example.com"))
    }

    anonymous().send(Server.reset.set_password(mailed_code("ann", since), "a-password"))
    expect signed_in("ann").send(Server.account.my_name()) == "ann"
    expect since.outgoing_calls("MAIL eve").is_empty()

    admin.send(Server.people.set_disabled(id_of(admin, "ann"), true))
    start(["ADMIN_EMAIL=dana@example.com"])
    expect names(signed_in("dana")) == ["Admin", "Admin", "ann"]
  })
}

// slow/no_mail.sh tries a real build with no mail settings at all. A test's would print the mail.
test "nobody can ask to join while a mail setting is missing" with scenarios {
  missing = each("SMTP", "MAIL_FROM", "SITE_URL")
  play(() => {
    start(["{missing}="])
    expect post_join("eve", none).contains("This site can't send email yet.")
  })
}

test "a code that was waiting for the relay isn't mailed once joining is closed" with scenarios {
  joining = each(Joining.all)
  play(() => {
    set_peer("smtp", :down)
    _ = post_join("eve", none)
    wait(5s)
    signed_in("admin").send(Server.people.set_joining(joining))
    since = checkpoint()
    set_peer("smtp", :ok)
    wait(30m)
    expect since.outgoing_calls("MAIL eve").is_empty() == (joining is :invitation_only)
  })
}

test "someone who is halfway through the form is told that they need an invitation"
    with scenarios, test_tabs {
  play(() => {
    tab = open_tab("/")
    tab.click("Create an account")
    tab.type("Email", "eve@example.com")
    tab.type("Name", "eve")
    tab.type("Password", "a-password")
    signed_in("admin").send(Server.people.set_joining(:invitation_only))
    tab.click("Join")
    expect tab.is_visible(refusal)
    tab.click("Back")
    expect tab.is_visible("Sign in") and not tab.is_visible("Create an account")
  })
}

test "the form to sign in again only offers an account if anyone may join"
    with scenarios, test_tabs {
  joining = each(Joining.all)
  play(() => {
    (admin, (ann, ann_id)) = (signed_in("admin"), invited("ann"))
    tab = ann.open_tab("/")
    admin.send(Server.people.set_joining(joining))
    admin.send(Server.people.set_disabled(ann_id, true))
    wait(1m)
    expect tab.is_visible("Your session has ended.")
    expect tab.is_visible("Create an account") == (joining is :anyone)
  })
}

test "nobody whose joining races with its closing gets in afterward" with scenarios {
  head_start = each(0ms, 1ms, 2ms, 5ms, 10ms, 50ms)
  play(() => {
    (admin, since) = (signed_in("admin"), checkpoint())
    _ = post_join("eve", none)
    code = mailed_code("eve", since)
    (reply, names_at_closing) = simulate(
      only: [],
      () => tasks.all(
        () => post_join("eve", code),
        () => {
          _ = tasks.sleep(head_start)
          admin.send(Server.people.set_joining(:invitation_only))
          names(admin)
        },
      ),
    )

    expect names(admin) == names_at_closing
    expect (reply.status(), reply.contains(refusal))
      == if names_at_closing.has("eve") { (200, false) } else { (403, true) }
  })
}

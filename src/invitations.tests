// An invitation ends when whoever last sent it is disabled or demoted.
import server/scenarios { TestClient, anonymous, checkpoint, kill, start, wait }
import ./account { mailed_code, signed_in }
import ./main { play }
import ./people { invited }
import ./reset
import ./roles { Role }

// Returns the code in their link.
fn invite(sender: TestClient, name: Str, role: Role = :mover) -> Text {
  since = checkpoint()
  sender.send(Server.people.invite(name, "{name}@example.com", role))
  mailed_code(name, since)
}

fn can_accept(code: Text) -> Bool {
  anonymous().post_call(Server.reset.set_password(code, "a-password")).status() == 200
}

fn names(staff: TestClient) -> List<Text> {
  staff.send(Server.people.list()).map(person => person.name).sorted()
}

test "disabling someone ends the invitations that are waiting, for good" with scenarios {
  play(() => {
    admin = signed_in("admin")
    ((max, max_id), (kim, kim_id)) = (invited("max", :admin), invited("kim", :coordinator))
    admin.send(Server.people.set_joining(:invitation_only))
    (lus, flos, hals) = (invite(max, "lu", :admin), invite(kim, "flo"), invite(admin, "hal"))
    expect can_accept(invite(kim, "gus"))
    kill()
    start([])

    for is_disabled in [true, false] {
      for id in [copy max_id, copy kim_id] {
        admin.send(Server.people.set_disabled(id, is_disabled))
      }

      expect not can_accept(lus) and not can_accept(flos)
      expect names(admin) == ["Admin", "gus", "hal", "kim", "max"]
      wait(11m)  // A link is mailed at most once in ten minutes.
      since = checkpoint()
      for name in ["lu", "flo"] {
        anonymous().send(Server.reset.send_link("{name}@example.com"))
      }

      wait(1m)
      expect since.outgoing_calls("MAIL").is_empty()
    }

    expect signed_in("gus").send(Server.account.my_name()) == "gus" and can_accept(hals)
    new_link = invite(admin, "flo")
    expect not can_accept(flos) and can_accept(new_link)
  })
}

test "demoting someone ends their invitations, but not one that another has sent again"
    with scenarios {
  play(() => {
    admin = signed_in("admin")
    ((max, max_id), (kim, kim_id)) = (invited("max", :admin), invited("kim", :coordinator))
    lus = invite(max, "lu", :admin)
    admin.send(Server.people.set_role(max_id, :coordinator))
    expect not can_accept(lus)

    guss = invite(kim, "gus")
    admin.send(Server.people.set_role(kim_id, :admin))
    expect can_accept(guss)

    _ = invite(kim, "flo")
    newest = invite(admin, "flo")
    admin.send(Server.people.set_disabled(kim_id, true))
    expect can_accept(newest)
  })
}

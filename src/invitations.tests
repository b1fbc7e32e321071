// An invitation ends when whoever last sent it is disabled or demoted.
import tasks
import server/scenarios { anonymous, checkpoint, kill, start, wait }
import ./account
import ./main { play }
import ./people
import ./reset
import ./roles { Role }
import ./support/accounts { id_of, invited, names, send_invitation, signed_in }

fn can_accept(code: Text) -> Bool {
  anonymous().post_call(Server.reset.set_password(code, "a-password")).status() == 200
}

test "disabling someone ends the invitations that are waiting, for good" with scenarios {
  play(() => {
    admin = signed_in("admin")
    ((max, max_id), (kim, kim_id)) = (invited("max", :admin), invited("kim", :coordinator))
    admin.send(Server.people.set_joining(:invitation_only))
    (lus, flos, hals) = (
      send_invitation(max, "lu", :admin),
      send_invitation(kim, "flo"),
      send_invitation(admin, "hal"),
    )
    expect can_accept(send_invitation(kim, "gus"))
    kill()
    start([])

    for is_disabled in [true, false] {
      for id in [copy max_id, copy kim_id] {
        admin.send(Server.people.set_disabled(id, is_disabled))
      }

      expect not can_accept(lus) and not can_accept(flos)
      expect names(admin) == ["Admin", "gus", "hal", "kim", "max"]
      wait(11m)  // A link is mailed at most once in ten minutes.
      since = checkpoint()
      for name in ["lu", "flo"] {
        anonymous().send(Server.reset.send_link("{name}@example.com"))
      }

      wait(1m)
      expect since.outgoing_calls("MAIL").is_empty()
    }

    expect signed_in("gus").send(Server.account.my_name()) == "gus" and can_accept(hals)
    new_link = send_invitation(admin, "flo")
    expect not can_accept(flos) and can_accept(new_link)
  })
}

test "demoting someone ends their invitations, but not one that another has sent again"
    with scenarios {
  play(() => {
    admin = signed_in("admin")
    ((max, max_id), (kim, kim_id)) = (invited("max", :admin), invited("kim", :coordinator))
    lus = send_invitation(max, "lu", :admin)
    admin.send(Server.people.set_role(max_id, :coordinator))
    expect not can_accept(lus)

    guss = send_invitation(kim, "gus")
    admin.send(Server.people.set_role(kim_id, :admin))
    expect can_accept(guss)

    _ = send_invitation(kim, "flo")
    newest = send_invitation(admin, "flo")
    admin.send(Server.people.set_disabled(kim_id, true))
    expect can_accept(newest)
  })
}

test "an invitation ends with its sender even if the invitee has been disabled or promoted"
    with scenarios {
  play(() => {
    (admin, (kim, kim_id)) = (signed_in("admin"), invited("kim", :coordinator))
    for name in ["flo", "gus"] { _ = send_invitation(kim, name) }
    admin.send(Server.people.set_disabled(id_of(admin, "flo"), true))
    admin.send(Server.people.set_role(id_of(admin, "gus"), :admin))
    admin.send(Server.people.set_disabled(kim_id, true))
    expect names(admin) == ["Admin", "kim"]
  })
}

// ## Any history

type Sender = max | kim
type Invitee = flo | gus

type Step =
  | invite(Sender, Invitee)
  | accept(Invitee)
  | delete(Invitee)
  | set_role(Sender, Role)
  | set_disabled(Sender, Bool)

type Steps = List<Step> where it.size <= 12

type Standing = unknown | waiting(sender: Sender) | member

data Model { roles: [Role; 2], disabled: [Bool; 2], standings: [Standing; 2] }

fn Model.may_invite(self, sender: Sender) -> Bool {
  @roles[Int(sender)] is not :mover and not @disabled[Int(sender)]
}

fn Model.lose_trust_in(edit self, sender: Sender) {
  for edit standing in @standings {
    if standing == :waiting(sender) { standing = :unknown }
  }
}

test "a link works just while its sender has kept their standing since they sent it" (steps: Steps)
    with scenarios {
  set_time_limit(2m)
  play(() => {
    admin = signed_in("admin")
    ids = [invited("max", :admin).1, invited("kim", :coordinator).1]
    var model = Model {
      roles: [:admin, :coordinator],
      disabled: [false, false],
      standings: [:unknown, :unknown],
    }

    var links = [Text(""), ""]
    first: List<Step> = [:invite(:max, :flo), :invite(:kim, :gus)]
    last: List<Step> = [:accept(:flo), :accept(:gus)]
    for step in first + steps + last {
      match step {
        :invite(sender, who) => {
          if not model.may_invite(sender) or model.standings[Int(who)] is :member { continue }
          links[Int(who)] = send_invitation(signed_in(sender.name), who.name)
          model.standings[Int(who)] = :waiting(sender)
        }
        :accept(who) => {
          is_waiting = model.standings[Int(who)] is :waiting(_)
          expect can_accept(links[Int(who)]) == is_waiting
          if is_waiting { model.standings[Int(who)] = :member }
        }
        :delete(who) => if model.standings[Int(who)] is :waiting(_) {
          admin.send(Server.people.withdraw(id_of(admin, who.name)))
          model.standings[Int(who)] = :unknown
        }
        :set_role(sender, role) => {
          admin.send(Server.people.set_role(ids[Int(sender)], role))
          if Int(role) < Int(model.roles[Int(sender)]) { model.lose_trust_in(sender) }
          model.roles[Int(sender)] = role
        }
        :set_disabled(sender, is_disabled) => {
          admin.send(Server.people.set_disabled(ids[Int(sender)], is_disabled))
          if is_disabled { model.lose_trust_in(sender) }
          model.disabled[Int(sender)] = is_disabled
        }
      }

      listed = names(admin)
      for who in Invitee.all {
        expect listed.has(who.name) == (model.standings[Int(who)] is not :unknown)
      }
    }
  })
}

test "no invitation is left by inviting or accepting while its sender is being removed"
    with scenarios {
  (is_demoted, head_start) = (each(false, true), each(0ms, 1ms, 2ms, 5ms))
  play(() => {
    (admin, (max, max_id)) = (signed_in("admin"), invited("max", :admin))
    flos = send_invitation(max, "flo", :admin)
    removal = if is_demoted {
      Server.people.set_role(max_id, :coordinator)
    } else {
      Server.people.set_disabled(max_id, true)
    }

    (_, is_accepted, left) = simulate(
      only: [],
      () => tasks.all(
        () => max.post_call(Server.people.invite("lu", "lu@example.com", :admin)),
        () => can_accept(flos),
        () => {
          _ = tasks.sleep(head_start)
          admin.send(removal)
          admin.send(Server.people.list())
        },
      ),
    )

    expect admin.send(Server.people.list()) == left and left.all(person => not person.is_invited)
    expect left.any(person => person.name == "flo") == is_accepted
  })
}

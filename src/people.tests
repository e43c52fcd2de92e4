import random
import tasks
import test_tabs { css }
import server/scenarios { anonymous, checkpoint, wait }
import ./account
import ./main { play }
import ./reset
import ./roles { Role }
import ./testing/team {
  accept, address_of, id_of, invited, joined, mailed_code, send_invitation, signed_in,
}

test "an admin invites someone as a manager, demotes them, and disables them"
    with scenarios, test_tabs {
  play(() => {
    (office, since) = (signed_in("admin").open_tab("/account"), checkpoint())
    office.click("People")
    office.type("Their name", "ann")
    office.type("Their email", "ann@example.com")
    office.type("Their role", "manager")
    office.click("Invite")
    anonymous().send(Server.reset.set_password(mailed_code("ann", since), "a-password"))

    ann = signed_in("ann")
    expect ann.send(Server.people.list()).size == 2
    office.click("Manage ann@example.com")
    office.click("Make rep")
    expect ann.send(Server.people.list()) fails e and e.kind is :forbidden
    office.click("Manage ann@example.com")
    office.click("Disable")
    expect ann.send(Server.people.list()) fails e and e.kind is :signed_out
  })
}

test "a manager can't give a role, or change their equals or an admin" with scenarios {
  play(() => {
    ((ann, _), _) = (invited("ann", :manager), invited("bo", :manager))
    inviting = Server.people.invite("cy", "cy@example.com", :manager)
    expect ann.send(inviting) fails e and e.kind is :forbidden
    for person in ann.send(Server.people.list()) {
      expect ann.send(Server.people.set_disabled(person.id, true)) fails e and e.kind is :forbidden
    }
  })
}

test "an admin can disable another, even the first, but not themselves" with scenarios {
  play(() => {
    ((ann, ann_id), first) = (invited("ann", :admin), signed_in("admin"))
    ann.send(Server.people.set_disabled(id_of(ann, "admin"), true))
    expect first.send(Server.people.list()) fails e and e.kind is :signed_out
    expect ann.send(Server.people.set_disabled(ann_id, true)) fails e and e.kind is :forbidden
  })
}

test "a withdrawn invitation's link is dead, and a new one lets her in" with scenarios, test_tabs {
  play(() => {
    meera = joined("Meera", :manager)
    withdrawn = send_invitation(meera, "Asha")
    office = meera.open_tab("/people")
    office.click("Manage asha@example.com")
    office.click("Withdraw the invitation")
    expect not office.has_text(css(".people"), "Asha")
    expect accept(withdrawn) fails e and e.message == "This link has been used or has expired."

    accept(send_invitation(meera, "Asha"))
    expect signed_in("Asha").send(Server.account.my_name()) == "Asha"
  })
}

test "a disabled manager's invitation ends, and doesn't come back with her" with scenarios {
  play(() => {
    (admin, (meera, meera_id)) = (signed_in("admin"), invited("Meera", :manager))
    accept(send_invitation(meera, "Asha"))
    unused = send_invitation(meera, "Vikram")
    admin.send(Server.people.set_disabled(meera_id, true))
    admin.send(Server.people.set_disabled(meera_id, false))
    expect accept(unused) fails e and e.code == "bad-link"

    wait(1h)  // Nobody is mailed a second link soon after their first.
    since = checkpoint()
    anonymous().send(Server.reset.send_link(address_of("Vikram")))
    wait(1m)
    expect since.outgoing_calls("MAIL {address_of("Vikram")}").is_empty()
    expect admin.send(Server.people.list()).map(person => person.name) == ["Admin", "Meera", "Asha"]

    accept(send_invitation(admin, "Vikram"))
    for name in ["Asha", "Vikram"] {
      expect signed_in(name).send(Server.account.my_name()) == name
    }
  })
}

// `sender` is a position in the test's list of staff.
data Link { sender: Int, role: Role, code: Text }

fn could_send(sender: Person, role: Role) -> Bool {
  not sender.is_disabled and (sender.role == :admin or (sender.role == :manager and role == :rep))
}

test "an invitation lasts just while whoever last sent it could still send it" (seed: u64)
    with scenarios {
  set_time_limit(5m)
  play(() => {
    (admin, staff) = (signed_in("admin"), [invited("ann", :admin), invited("bo", :manager)])
    var clients = staff.map(it => it.0), dice = random.new(seed)
    var live = Map<Text, Link>(), codes = List<Text>()
    for _ in 0..24 {
      (sender, role) = (dice.below(2), Role.all[dice.below(3)])
      guest: Text = "guest{dice.below(3)}"
      match dice.below(8) {
        0..=3 => {
          code = send_invitation(clients[sender], guest, role) catch refusal {
            expect refusal.kind is :forbidden
            continue
          }

          codes.push(code)
          live[guest] = Link { sender, role, code }
        }
        4 | 5 => admin.send(Server.people.set_role(staff[sender].1, role))
        6 => admin.send(Server.people.set_disabled(staff[sender].1, true))
        else => if edit live.get(guest) is some(link) {
          admin.send(Server.people.set_role(id_of(admin, guest), role)) catch refusal {
            expect refusal.kind is :forbidden
            continue
          }

          link.role = role
        }
      }

      everyone = admin.send(Server.people.list())
      live.retain((_, link) => could_send(everyone[1 + link.sender], link.role))
      expect everyone[3..].map(person => person.name).sorted() == live.keys().sorted()
      if everyone[1 + sender].is_disabled {
        admin.send(Server.people.set_disabled(staff[sender].1, false))
        clients[sender] = signed_in(everyone[1 + sender].name)
      }
    }

    for code in codes {
      if live.any((_, link) => link.code == code) {
        accept(code)
      } else {
        expect accept(code) fails e and e.code == "bad-link"
      }
    }
  })
}

test "no invitation slips out as its sender is disabled or demoted" with scenarios {
  set_time_limit(2m)
  is_demoted = each(false, true)
  play(() => {
    (admin, (meera, id)) = (signed_in("admin"), invited("Meera", :manager))
    requests = [
      (meera, Server.people.invite("Asha", address_of("Asha"), :rep)),
      (
        copy admin,
        if is_demoted {
          Server.people.set_role(id, :rep)
        } else {
          Server.people.set_disabled(id, true)
        },
      ),
    ]
    simulate(only: [], () => {
      _ = tasks.map_index(requests.size, i => requests[i].0.post_call(requests[i].1))
    })

    expect admin.send(Server.people.list()).map(person => person.name) == ["Admin", "Meera"]
  })
}

test "an admin who is made a manager loses their invitation to a manager, but not to a rep"
    with scenarios {
  play(() => {
    (ann, ann_id) = invited("ann", :admin)
    (to_manager, to_rep) = (send_invitation(ann, "bo", :manager), send_invitation(ann, "cy"))
    signed_in("admin").send(Server.people.set_role(ann_id, :manager))
    expect accept(to_manager) fails e and e.code == "bad-link"
    accept(to_rep)
  })
}

test "an invitation ends with its sender even if it has expired, or its invitee is disabled"
    with scenarios {
  play(() => {
    (admin, (meera, meera_id)) = (signed_in("admin"), invited("Meera", :manager))
    for name in ["Asha", "Vikram"] { _ = send_invitation(meera, name) }
    meera.send(Server.people.set_disabled(id_of(meera, "Asha"), true))
    wait(24h * 8)
    admin.send(Server.people.set_disabled(meera_id, true))
    expect admin.send(Server.people.list()).map(person => person.name) == ["Admin", "Meera"]
  })
}

test "People says who invited each person, and what to do to promote a manager's invitee"
    with scenarios, test_tabs {
  play(() => {
    (admin, (meera, _)) = (signed_in("admin"), invited("Meera", :manager))
    accept(send_invitation(meera, "Asha"))
    _ = send_invitation(meera, "Vikram")
    office = admin.open_tab("/people")
    office.click("Manage vikram@example.com")
    office.click("Make manager")
    expect office.has_text(css("body"), "Invite them again yourself")

    _ = send_invitation(admin, "Vikram", :manager)
    office.click("Manage meera@example.com")
    office.click("Disable")
    expect office.texts(css("main li > div:has(> small)")) == [
      "Admin admin@example.com",
      "Meera meera@example.com Invited by Admin",
      "Asha asha@example.com Invited by Meera",
      "Vikram vikram@example.com Invited by Admin",
    ]
  })
}

test "on People, names and roles line up whether or not a row has a menu"
    with scenarios, test_tabs {
  test_tabs.browser_only()
  play(() => {
    meera = joined("Meera", :manager)
    accept(send_invitation(meera, "Asha"))
    _ = send_invitation(meera, "Vikram")
    tab = meera.open_tab("/people")
    expect tab.count(css(".people > li")) == 4 and tab.count(css(".people button")) == 2
    for width in [1280, 360] {
      tab.resize(width, 800)
      names = tab.bounding_boxes(css(".people > li > div"))
      badges = tab.bounding_boxes(css(".people .badge:has(+ .menu-slot)"))
      expect names.size == 4 and badges.size == 4
      for i, name in names {
        expect name.x == names[0].x
        expect (badges[i].x + badges[i].width - badges[0].x - badges[0].width).abs() < 1.0
        expect (badges[i].y + badges[i].height / 2.0 - name.y - name.height / 2.0).abs() < 1.0
      }
    }
  })
}

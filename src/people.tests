import test_tabs { css }
import server/scenarios { anonymous, checkpoint }
import ../share/units { Charger }
import ./main { play }
import ./office {
  decide_on, hand_in_new, id_of, invited, mailed_code, set_charger, set_prices, signed_in,
}
import ./people
import ./reset
import ./samples { night }

test "an admin invites someone as a clerk, demotes them, and disables them"
    with scenarios, test_tabs {
  play(() => {
    (tab, since) = (signed_in("admin").open_tab("/account"), checkpoint())
    tab.click("People")
    tab.click("Invite someone")
    tab.type("Their name", "ann")
    tab.type("Their email", "ann@example.com")
    tab.type("Their role", "clerk")
    tab.click("Invite")
    anonymous().send(Server.reset.set_password(mailed_code("ann", since), "a-password"))

    ann = signed_in("ann")
    expect ann.send(Server.people.list()).size == 2
    tab.click("Change ann@example.com")
    tab.click("Make employee")
    expect ann.send(Server.people.list()) fails e and e.kind is :forbidden
    tab.click("Change ann@example.com")
    tab.click("Disable")
    expect tab.texts(css("tbody .status")) == ["Active", "Disabled"]
    expect ann.send(Server.people.list()) fails e and e.kind is :signed_out
  })
}

test "a clerk can't give a role, or change their equals or an admin" with scenarios {
  play(() => {
    ((ann, _), _) = (invited("ann", :clerk), invited("bo", :clerk))
    inviting = Server.people.invite("cy", "cy@example.com", :clerk)
    expect ann.send(inviting) fails e and e.kind is :forbidden
    for person in ann.send(Server.people.list()) {
      expect ann.send(Server.people.set_disabled(person.id, true)) fails e and e.kind is :forbidden
    }
  })
}

test "a clerk can't invite anyone, or send an invitation again" with scenarios {
  play(() => {
    ((kari, _), admin) = (invited("kari", :clerk), signed_in("admin"))
    admin.send(Server.people.invite("cy", "cy@example.com", :employee))
    name = each("kari2", "cy")
    expect kari.send(Server.people.invite(name, "{name}@example.com", :employee)) fails e
      and e.kind is :forbidden
    expect admin.send(Server.people.list()).size == 3
  })
}

test "a clerk isn't offered an invitation, but still disables and enables an employee"
    with scenarios, test_tabs {
  play(() => {
    _ = invited("bo")
    tab = invited("kari", :clerk).0.open_tab("/people")
    expect not tab.is_visible("Invite someone")
    for (action, status) in [("Disable", "Disabled"), ("Enable", "Active")] {
      tab.click("Change bo@example.com")
      tab.click(action)
      expect tab.texts(css("tbody .status")) == ["Active", status, "Active"]
    }
  })
}

test "an admin can disable another, even the first, but not themselves" with scenarios {
  play(() => {
    ((ann, ann_id), first) = (invited("ann", :admin), signed_in("admin"))
    ann.send(Server.people.set_disabled(id_of(ann, "admin"), true))
    expect first.send(Server.people.list()) fails e and e.kind is :signed_out
    expect ann.send(Server.people.set_disabled(ann_id, true)) fails e and e.kind is :forbidden
  })
}

test "each list of people tells apart two who differ only in their address"
    with scenarios, test_tabs {
  play(() => {
    admin = signed_in("admin")
    set_prices(admin, "2026-12-01", 20, [100, 50, 80])
    for login in ["ola", "olah"] {
      since = checkpoint()
      admin.send(Server.people.invite("Ola Hansen", "{login}@example.com", :employee))
      anonymous().send(Server.reset.set_password(mailed_code(login, since), "a-password"))
      set_charger(id_of(admin, login), Charger { power: 6, area: :no1 })
      decide_on(admin, hand_in_new(signed_in(login), night()), :accept)
    }

    // This follows the menu, so it covers a list that's added later.
    tab = admin.open_tab("/account")
    var lists = 0
    for i in 1..=tab.count(css("header nav a")) {
      tab.click(css("header nav a:nth-of-type({i})"))
      rows = tab.texts(css("tbody tr")).filter(row => row.contains("Ola Hansen"))
      expect Set.of(rows).size == rows.size
      if rows.size == 2 { lists += 1 }
    }

    expect lists >= 3
  })
}

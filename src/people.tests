import test_tabs { css, open_tab }
import server/scenarios { TestClient, anonymous, checkpoint }
import ./helpers { id_of, invited, mailed_code, signed_in }
import ./main { play }
import ./people
import ./reset

test "a chief invites someone as a chief, demotes them, and disables them"
    with scenarios, test_tabs {
  play(() => {
    (office, since) = (signed_in("chief").open_tab("/people"), checkpoint())
    office.click("Invite someone")
    office.type("Their name", "ann")
    office.type("Their email", "ann@example.com")
    office.type("Their role", "chief")
    office.click("Invite")
    anonymous().send(Server.reset.set_password(mailed_code("ann", since), "a-password"))

    ann = signed_in("ann")
    expect ann.send(Server.people.list()).size == 2
    for label in ["Account of ann@example.com", "Make a marshal"] { office.click(label) }
    expect ann.send(Server.people.list()) fails e and e.kind is :forbidden
    for label in ["Account of ann@example.com", "Disable account", "Disable"] {
      office.click(label)
    }

    expect ann.send(Server.people.list()) fails e and e.kind is :signed_out
  })
}

test "a chief enables a disabled marshal, and makes them a chief" with scenarios, test_tabs {
  play(() => {
    (chief, (_, ann_id)) = (signed_in("chief"), invited("ann"))
    _ = chief.send(Server.people.set_disabled(ann_id, true))
    office = chief.open_tab("/people")
    expect office.texts(css("td .badge")) == ["Disabled", "Chief"]
    for label in ["Account of ann@example.com", "Enable account"] { office.click(label) }
    for label in ["Account of ann@example.com", "Make a chief", "Make chief"] {
      office.click(label)
    }

    expect office.texts(css("td .badge")) == ["Chief", "Chief"]
    expect signed_in("ann").send(Server.people.list()).size == 2
  })
}

test "an invitation is for a marshal unless the chief says so, and can be withdrawn"
    with scenarios, test_tabs {
  play(() => {
    office = signed_in("chief").open_tab("/people")
    office.click("Invite someone")
    office.type("Their name", "ann")
    office.type("Their email", "ann@example.com")
    office.click("Invite")
    expect office.texts(css("td .badge")) == ["Invited", "Chief"]
    for label in ["Account of ann@example.com", "Withdraw invitation"] { office.click(label) }
    expect office.texts(css("td .name")) == ["Chief marshal"]
  })
}

test "a chief who cancels promotes and disables nobody" with scenarios, test_tabs {
  choice = each("Make a chief", "Disable account")
  play(() => {
    (ann, _) = invited("ann")
    office = signed_in("chief").open_tab("/people")
    for label in ["Account of ann@example.com", choice, "Cancel"] { office.click(label) }
    expect ann.send(Server.account.me()).role is :marshal
  })
}

test "a marshal can't invite, promote or disable anyone" with scenarios {
  play(() => {
    ((ann, ann_id), (_, bo_id)) = (invited("ann"), invited("bo"))
    inviting = Server.people.invite("cy", "cy@example.com", :marshal)
    expect ann.send(inviting) fails e and e.kind is :forbidden
    expect ann.send(Server.people.set_role(ann_id, :chief)) fails e and e.kind is :forbidden
    expect ann.send(Server.people.set_disabled(bo_id, true)) fails e and e.kind is :forbidden
  })
}

test "a chief can disable another, even the first, but not themselves" with scenarios {
  play(() => {
    ((ann, ann_id), first) = (invited("ann", :chief), signed_in("chief"))
    _ = ann.send(Server.people.set_disabled(id_of(ann, "chief"), true))
    expect first.send(Server.people.list()) fails e and e.kind is :signed_out
    expect ann.send(Server.people.set_disabled(ann_id, true)) fails e and e.kind is :forbidden
  })
}

// What becomes of an invitation while it waits.
import server/scenarios { TestClient, anonymous, checkpoint }
import ./account { email_of, mailed_code, signed_in }
import ./main { play }
import ./people { id_of, invited }
import ./postings { move_marshal }
import ./posts { add_post }
import ./reset
import ./roles { Role }

with scenarios

// Returns the code in their link.
fn invite(chief: TestClient, name: Str, role: Role) -> Text {
  since = checkpoint()
  chief.send(Server.people.invite(name, email_of(name), role))
  mailed_code(name, since)
}

fn accept(code: Str) {
  anonymous().send(Server.reset.set_password(code, "a-password"))
}

test "a removed chief's invitees keep their links, names and posts, but are marshals" {
  (is_disabled, eve_invited_as) = (each(true, false), each(Role.chief, Role.marshal))
  play(() => {
    (chief, (bo, bo_id)) = (signed_in("chief"), invited("bo", :chief))
    codes = [invite(bo, "eve", eve_invited_as), invite(bo, "fay", :marshal)]
    _ = bo.send(Server.people.set_role(id_of(bo, "eve"), :chief))
    for name in ["eve", "fay"] {
      move_marshal(bo, id_of(bo, name), add_post(bo, "Gate {name}"))
    }

    if is_disabled {
      _ = chief.send(Server.people.set_disabled(bo_id, true))
    } else {
      _ = chief.send(Server.people.set_role(bo_id, :marshal))
    }

    for i, name in ["eve", "fay"] {
      accept(codes[i])
      invitee = signed_in(name)
      expect invitee.send(Server.account.me())
        == account.Me { name, role: :marshal, has_post: true }
      expect invitee.send(Server.people.set_disabled(id_of(chief, "chief"), true)) fails e
        and e.kind is :forbidden
    }
  })
}

// A walk that has just enough people at its crossing, for tests and screenshots.
import calls { Edit }
import server/scenarios { TestClient }
import ./account
import ./helpers {
  add_fact, add_post, id_of, invited, move_marshal, pass_all, set_needed, signed_in,
}
import ./people
import ./readiness { PostStatus }

pub data Volunteer { client: TestClient, id: Text }

pub data CrossingWalk {
  chief: TestClient,
  start: Text,
  crossing: Text,
  finish: Text,
  traffic: Text,
  ann: Volunteer,
  bo: Volunteer,
  cy: Volunteer,
  di: Volunteer,
  ed: Volunteer,
  flo: Volunteer,
  gus_id: Text,
}

// Start and Finish need 1, and Crossing needs 2. Ann and Bo are briefed at Crossing, Cy and Di at
// Start, and Ed at Finish. Flo and the chief, Zoe, have never had a post. Nor has Gus, who hasn't
// accepted his invitation.
pub fn crossing_walk() -> CrossingWalk {
  chief = signed_in("chief")
  _ = chief.send(Server.account.rename(Edit.of("Chief marshal", "Zoe")))
  start = add_post(chief, "Start")
  crossing = add_post(chief, "Crossing", "Phone box")
  finish = add_post(chief, "Finish")
  set_needed(chief, crossing, 2)
  _ = add_fact(chief, "Emergency")
  traffic = add_fact(chief, "Traffic", :chosen([crossing]))
  _ = add_fact(chief, "Medals", :chosen([finish]))
  chief.send(Server.people.invite("Gus", "gus@example.com", :marshal))
  CrossingWalk {
    chief,
    start,
    crossing,
    finish,
    traffic,
    ann: volunteer(chief, "Ann", crossing),
    bo: volunteer(chief, "Bo", crossing),
    cy: volunteer(chief, "Cy", start),
    di: volunteer(chief, "Di", start),
    ed: volunteer(chief, "Ed", finish),
    flo: volunteer(chief, "Flo", none),
    gus_id: id_of(chief, "Gus"),
  }
}

fn volunteer(chief: TestClient, name: Str, post_id: Text?) -> Volunteer {
  (client, id) = invited(name)
  move_marshal(chief, id, post_id)
  pass_all(client)
  Volunteer { client, id }
}

pub fn CrossingWalk.status_of(self, post_id: Str) -> PostStatus {
  @chief.send(Server.readiness.board()).first_where(post => post.id == post_id)
    else panic("not on the board")
}

pub fn CrossingWalk.disable(self, leaver: Volunteer) {
  _ = @chief.send(Server.people.set_disabled(leaver.id, true))
}

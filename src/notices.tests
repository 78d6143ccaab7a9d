import server/scenarios { TestClient }
import ./account { signed_in }
import ./briefing { is_briefed, pass_all }
import ./facts { add_fact, change_fact, reword, withdraw }
import ./main { play }
import ./people { invited }
import ./postings { move_marshal }
import ./posts { add_post, change_post }
import ./readiness
import ./reminders

with scenarios

// Ann is alone at the bridge, and is briefed on its two facts. The finish has Medals.
pub data BriefedWalk {
  chief: TestClient,
  ann: TestClient,
  ann_id: Text,
  bridge: Text,
  finish: Text,
  water: Text,
  first_aid: Text,
}

pub fn briefed_walk() -> BriefedWalk {
  (chief, (ann, ann_id)) = (signed_in("chief"), invited("ann"))
  (bridge, finish) = (add_post(chief, "Bridge", "North bank"), add_post(chief, "Finish"))
  water = add_fact(chief, "Water", :chosen([bridge]))
  first_aid = add_fact(chief, "First aid", :chosen([bridge]))
  _ = add_fact(chief, "Medals", :chosen([finish]))
  reword(chief, water, "At the hall.")
  move_marshal(chief, ann_id, bridge)
  pass_all(ann)
  BriefedWalk { chief, ann, ann_id, bridge, finish, water, first_aid }
}

pub fn BriefedWalk.set_landmark(self, landmark: Str) {
  change_post(@chief, @bridge, post => { post.landmark = landmark })
}

fn BriefedWalk.is_bridge_ready(self) -> Bool {
  @chief.send(Server.readiness.board()).any(post => post.id == @bridge and post.readiness is :ready)
}

test "a post isn't ready while its marshal hasn't heard that it has moved" {
  play(() => {
    walk = briefed_walk()
    walk.set_landmark("South bank")
    expect not is_briefed(walk.ann) and not walk.is_bridge_ready()
    expect walk.chief.send(Server.reminders.send()) == 1
  })
}

test "a post isn't ready while its marshal hasn't heard that a fact has gone" {
  is_withdrawn = each(true, false)
  play(() => {
    walk = briefed_walk()
    if is_withdrawn {
      withdraw(walk.chief, walk.water)
    } else {
      change_fact(walk.chief, walk.water, fact => { fact.scope = :chosen([walk.finish]) })
    }

    expect not is_briefed(walk.ann) and not walk.is_bridge_ready()
    expect walk.chief.send(Server.reminders.send()) == 1
  })
}

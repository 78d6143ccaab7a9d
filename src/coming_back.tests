// A fact that a marshal has confirmed as gone, and that's on their briefing again.
import calls { Seen }
import server/scenarios { kill, start }
import ./briefing
import ./cover
import ./facts { FactDetails }
import ./helpers {
  change_fact, change_post, changes_for, confirm_all, is_briefed, move_marshal, moved_to,
  notices_of, readiness_of, reword, score, withdraw,
}
import ./impact { Impact }
import ./main { play }
import ./notices { Change, Quote }
import ./plan { Place }
import ./posts
import ./reminders
import ./walks { CrossingWalk, crossing_walk }

with scenarios

fn emergency_words() -> Quote {
  Quote { version: 1, heading: "Emergency", text: "Ring for an ambulance before anyone else." }
}

fn traffic_words() -> Quote {
  Quote { version: 1, heading: "Traffic", text: "Hold walkers until the lights change." }
}

// Ann confirms at Crossing that the fact has gone, and then confirms a move to Start.
fn withdraw_and_move_ann(walk: CrossingWalk, fact_id: Str) {
  withdraw(walk.chief, fact_id)
  confirm_all(walk.ann.client)
  move_marshal(walk.chief, walk.ann.id, walk.start)
  confirm_all(walk.ann.client)
}

test "a fact that was confirmed as gone at one post applies again when it comes to another" {
  play(() => {
    walk = crossing_walk()
    CrossingWalk { chief, ann, cy, ed, emergency, .. } = walk
    withdraw_and_move_ann(walk, emergency)
    withdraw(chief, emergency, is_withdrawn: false)
    expect changes_for(ann.client) == [:back(emergency_words())]
    expect score(ann.client) == (1, 1) and not is_briefed(ann.client)
    expect is_briefed(cy.client) and is_briefed(ed.client)
    expect chief.send(Server.reminders.send()) == 1
    confirm_all(ann.client)
    expect is_briefed(ann.client)
  })
}

test "a fact that came back while a marshal was away applies again when they return" {
  play(() => {
    walk = crossing_walk()
    CrossingWalk { chief, ann, crossing, traffic, .. } = walk
    withdraw_and_move_ann(walk, traffic)
    withdraw(chief, traffic, is_withdrawn: false)
    expect is_briefed(ann.client)
    row = chief.send(Server.cover.for_post(crossing)).candidates.first_where(it => it.id == ann.id)
    expect row?.questions == 0 and row?.notices == 2

    move_marshal(chief, ann.id, crossing)
    expected = [moved_to("Crossing", "Phone box"), :back(traffic_words())]
    expect changes_for(ann.client) == expected
    kill()
    start([])
    expect changes_for(ann.client) == expected
    for notice in notices_of(ann.client) {
      expect readiness_of(walk.chief, walk.crossing) != :ready
      ann.client.send(Server.notices.confirm(Seen.of(notice)))
    }

    expect readiness_of(walk.chief, walk.crossing) == :ready
  })
}

test "the editor's preview counts the notice for a fact that was confirmed as gone elsewhere" {
  play(() => {
    walk = crossing_walk()
    CrossingWalk { chief, ann, traffic, .. } = walk
    change_fact(chief, traffic, fact => { fact.scope = :chosen([]) })
    confirm_all(ann.client)
    move_marshal(chief, ann.id, walk.start)
    confirm_all(ann.client)
    wider = FactDetails { ..chief.send(Server.facts.one(traffic)).details, scope: :every_post }
    expect chief.send(Server.impact.of_saving(traffic, wider)) == Impact {
      asked: ["Cy", "Di", "Ed"],
      notified: ["Ann"],
      no_longer_ready: ["Start", "Finish"],
    }
  })
}

test "facts that apply again after a move come in the order that their going was confirmed" {
  play(() => {
    walk = crossing_walk()
    CrossingWalk { chief, ann, emergency, traffic, .. } = walk
    withdraw(chief, traffic)
    withdraw_and_move_ann(walk, emergency)
    for id in [emergency, traffic] { withdraw(chief, id, is_withdrawn: false) }
    move_marshal(chief, ann.id, walk.crossing)
    expect changes_for(ann.client)[1..] == [:back(traffic_words()), :back(emergency_words())]
  })
}

test "what a marshal confirmed at a post outlasts that post" {
  play(() => {
    walk = crossing_walk()
    withdraw_and_move_ann(walk, walk.emergency)
    walk.chief.send(Server.posts.remove(Seen.of(walk.chief.send(Server.posts.list())[1])))
    withdraw(walk.chief, walk.emergency, is_withdrawn: false)
    expect changes_for(walk.ann.client) == [:back(emergency_words())]
  })
}

test "a marshal who has confirmed that a fact is back isn't told again at the post that it left" {
  play(() => {
    walk = crossing_walk()
    withdraw_and_move_ann(walk, walk.emergency)
    withdraw(walk.chief, walk.emergency, is_withdrawn: false)
    confirm_all(walk.ann.client)
    kill()
    start([])
    move_marshal(walk.chief, walk.ann.id, walk.crossing)
    expect changes_for(walk.ann.client) == [moved_to("Crossing", "Phone box")]
  })
}

test "a fact that goes again makes a notice just if it was passed while it was back" {
  passes = each(true, false)
  play(() => {
    CrossingWalk { chief, ann, traffic, .. } = crossing_walk()
    withdraw(chief, traffic)
    confirm_all(ann.client)
    reword(chief, traffic, "Cross at the island.")
    withdraw(chief, traffic, is_withdrawn: false)
    if passes {
      expect ann.client.send(Server.briefing.answer(traffic, 2, "On the green man"))
    }

    withdraw(chief, traffic)
    if passes {
      island = Quote { version: 2, heading: "Traffic", text: "Cross at the island." }
      expect changes_for(ann.client) == [:gone(island)] and not is_briefed(ann.client)
      confirm_all(ann.client)
    }

    expect notices_of(ann.client).is_empty() and is_briefed(ann.client)
  })
}

test "a pass from before the confirmation makes no notice, even if the notice quoted an older one" {
  play(() => {
    CrossingWalk { chief, ann, start, crossing, traffic, .. } = crossing_walk()
    change_fact(chief, traffic, fact => {
      fact.wording.text = "Cross at the island."
      fact.scope = :chosen([start])
    })

    move_marshal(chief, ann.id, start)
    expect ann.client.send(Server.briefing.answer(traffic, 2, "On the green man"))
    move_marshal(chief, ann.id, crossing)
    expect changes_for(ann.client)[1..] == [:gone(traffic_words())]
    confirm_all(ann.client)
    change_fact(chief, traffic, fact => { fact.scope = :every_post })
    withdraw(chief, traffic)
    expect is_briefed(ann.client)
  })
}

// Ann confirms that Emergency has gone, and is moved to Start before she confirms that it's back.
// She confirms that at Start, but it's still waiting at Crossing.
fn leave_a_second_notice_at_crossing(walk: CrossingWalk) {
  CrossingWalk { chief, ann, emergency, .. } = walk
  withdraw(chief, emergency)
  confirm_all(ann.client)
  withdraw(chief, emergency, is_withdrawn: false)
  move_marshal(chief, ann.id, walk.start)
  expect changes_for(ann.client) == [moved_to("Start"), :back(emergency_words())]
  confirm_all(ann.client)
  expect is_briefed(ann.client)
}

test "a notice that a fact is back waits at its post, even once that's confirmed at another" {
  play(() => {
    walk = crossing_walk()
    CrossingWalk { chief, ann, crossing, .. } = walk
    leave_a_second_notice_at_crossing(walk)
    row = chief.send(Server.cover.for_post(crossing)).candidates.first_where(it => it.id == ann.id)
    expect row?.questions == 0 and row?.notices == 2

    move_marshal(chief, ann.id, crossing)
    expect changes_for(ann.client) == [moved_to("Crossing", "Phone box"), :back(emergency_words())]
    for notice in notices_of(ann.client) {
      expect not is_briefed(ann.client)
      ann.client.send(Server.notices.confirm(Seen.of(notice)))
    }

    expect is_briefed(ann.client)
  })
}

// README.md gives this as a limit.
test "a fact that goes again while that second notice waits leaves no notice" {
  play(() => {
    walk = crossing_walk()
    leave_a_second_notice_at_crossing(walk)
    move_marshal(walk.chief, walk.ann.id, walk.crossing)
    withdraw(walk.chief, walk.emergency)
    expect score(walk.ann.client) == (1, 1)
    expect changes_for(walk.ann.client) == [moved_to("Crossing", "Phone box")]
  })
}

test "a notice that replaces another about the same fact takes its place in the list" {
  play(() => {
    CrossingWalk { chief, ann, crossing, emergency, traffic, .. } = crossing_walk()
    withdraw(chief, emergency)
    confirm_all(ann.client)
    reword(chief, emergency, "Ring 112.")
    withdraw(chief, emergency, is_withdrawn: false)
    withdraw(chief, traffic)
    change_post(chief, crossing, post => { post.landmark = "" })
    was = Place { name: "Crossing", landmark: "Phone box" }
    place: Change = :place(was, Place { ..was, landmark: "" })
    reworded = Quote { version: 2, heading: "Emergency", text: "Ring 112." }
    expect changes_for(ann.client) == [place, :back(reworded), :gone(traffic_words())]

    expect ann.client.send(Server.briefing.answer(emergency, 2, "999"))
    withdraw(chief, emergency)
    expect changes_for(ann.client) == [place, :gone(reworded), :gone(traffic_words())]
  })
}

import test_tabs { css }
import server/scenarios { TestClient, becomes_true, wait }
import ./briefing
import ./helpers {
  add_fact, add_post, change_fact, change_post, confirm_all, invited, move_marshal, notices_of,
  pass_all, pick_post, set_needed, signed_in, still_open, withdraw, wording_on,
}
import ./main { play }
import ./plan { Scope, Wording }
import ./walks { RiverWalk, SmallWalk, briefed_walk, busy_crossing_walk, river_walk, small_walk }

with scenarios

test "the editor says whom a revision would ask again, and which posts it would cost"
    with test_tabs {
  play(() => {
    walk = river_walk()
    tab = walk.chief.open_tab("/facts/{walk.emergency}/edit")
    wait(1s)
    expect tab.texts(css(".impact p")) == ["Nobody gets an extra question."]

    // Dev isn't named, since he has this question open already.
    tab.type("Fact", "Call 112.")
    wait(1s)
    expect tab.texts(css(".impact p")) == [
      "4 marshals will have to answer it: Maggie, Owen, Priya, Tom.",
      "2 posts won't be ready until then: Start line, Finish.",
    ]
    tab.click("Save")
    tab.click("Readiness")
    expect tab.is_visible("0 of 5 posts ready")
  })
}

test "a new fact is for every post at first, and its form says whom that would ask" with test_tabs {
  play(() => {
    walk = small_walk()
    pass_all(walk.chief, walk.ann)
    tab = walk.chief.open_tab("/facts/new")
    for label in ["Heading", "Fact", "Question", "Right answer", "Wrong answer 1"] {
      tab.type(label, "My {label}")
    }

    wait(1s)
    expect tab.texts(css(".impact p"))
      == ["1 marshal will have to answer it: ann.", "1 post won't be ready until then: Bridge."]
    tab.click("Add fact")
    expect still_open(walk.ann) == ["My Heading"]
  })
}

test "a wider fact asks those who are new to it, a new one everybody, and a withdrawn one nobody" {
  play(() => {
    RiverWalk { chief, water, .. } = river_walk()
    wider = FactDetails { ..chief.send(Server.facts.one(water)).details, scope: :every_post }
    expect chief.send(Server.impact.of_saving(water, wider)).asked == ["Dev", "Maggie", "Owen"]
    expect chief.send(Server.impact.of_saving(none, wider)).asked.size == 5
    withdraw(chief, water)
    expect chief.send(Server.impact.of_saving(water, wider)).asked.is_empty()
  })
}

test "the preview goes by how many a post needs" {
  needs_two = each(false, true)
  play(() => {
    walk = busy_crossing_walk()
    move_marshal(walk.chief, walk.cy.id, walk.crossing)
    pass_all(walk.chief, walk.cy.client)
    move_marshal(walk.chief, walk.cy.id, walk.start)
    confirm_all(walk.cy.client)
    if needs_two { set_needed(walk.chief, walk.start, 2) }
    wider = FactDetails {
      ..walk.chief.send(Server.facts.one(walk.traffic)).details,
      scope: :chosen([walk.start, walk.crossing]),
    }

    expect walk.chief.send(Server.impact.of_saving(walk.traffic, wider))
      == Impact { asked: ["Di"], no_longer_ready: if needs_two { ["Start"] } else { [] } }
  })
}

test "the longest fact can be previewed, but only by a chief" {
  play(() => {
    walk = small_walk()
    wording = Wording {
      ..wording_on("Water"),
      text: "💧".repeat(1_000),
      question: "💧".repeat(200),
    }

    preview = Server.impact.of_saving(none, FactDetails { wording, scope: :every_post })
    expect walk.chief.send(preview).asked == ["ann"]
    expect walk.ann.send(preview) fails e and e.kind is :forbidden
  })
}

test "the editor warns of a ready post that would be left with no facts" with test_tabs {
  play(() => {
    SmallWalk { chief, ann, water, traffic, .. } = small_walk()
    withdraw(chief, water)
    pass_all(chief, ann)
    tab = chief.open_tab("/readiness")
    expect tab.texts(css(".route .badge")) == ["Ready", "No marshal"]
    tab.visit("/facts/{traffic}/edit")
    tab.press_in("Choose posts", "backspace")
    pick_post(tab, "Finish")
    wait(1s)
    expect tab.texts(css(".impact p")) == [
      "Nobody gets an extra question.",
      "1 marshal will have to confirm the change: ann.",
      "1 post will have no facts, and so won't be ready: Bridge.",
    ]
    tab.click("Save")
    tab.click("Readiness")
    expect tab.texts(css(".route .badge")) == ["No facts", "1 notice to confirm", "No marshal"]
  })
}

test "the editor names who would have to confirm that a fact has left their post" with test_tabs {
  play(() => {
    (walk, (_, bo_id)) = (briefed_walk(), invited("bo"))
    move_marshal(walk.chief, bo_id, walk.bridge)
    tab = walk.chief.open_tab("/facts/{walk.water}/edit")
    tab.type("Fact", "At the hut.")
    tab.press_in("Choose posts", "backspace")
    pick_post(tab, "Finish")
    wait(1s)
    expect tab.texts(css(".impact p")) == [
      "Nobody gets an extra question.",
      "1 marshal will have to confirm the change: ann.",
      "1 post won't be ready until then: Bridge.",
    ]
  })
}

test "the editor doesn't call a revision harmless while it can't ask the server" with test_tabs {
  play(() => {
    walk = small_walk()
    pass_all(walk.chief, walk.ann)
    tab = walk.chief.open_tab("/facts/{walk.water}/edit")
    wait(1s)
    tab.set_network(:offline)
    tab.type("Fact", "At the pub.")
    wait(3s)
    expect not tab.is_visible("Nobody gets an extra question.")
    tab.set_network(:ok)
    wait(30s)
    expect tab.texts(css(".impact p"))
      == ["1 marshal will have to answer it: ann.", "1 post won't be ready until then: Bridge."]
  })
}

// What's in the editor of Water, and how long the chief then looks at it.
data Glance { is_reworded: Bool, is_for_no_post: Bool, is_online: Bool, tenths: Tenths }

type Tenths = Int where 0 <= it <= 10
type Glances = List<Glance> where it.size <= 6

test "whenever the preview shows, it's about what's in the form" (glances: Glances) with test_tabs {
  set_time_limit(5m)
  play(() => {
    walk = small_walk()
    pass_all(walk.chief, walk.ann)
    tab = walk.chief.open_tab("/facts/{walk.water}/edit")
    var is_costly = false
    for glance in glances {
      tab.set_network(if glance.is_online { :ok } else { :offline }, optional: true)
      tab.type("Fact", if glance.is_reworded { "At the pub." } else { "All about Water." })
      tab.click(if glance.is_for_no_post { "Only some posts" } else { "Every post" })
      is_costly = glance.is_reworded and not glance.is_for_no_post
      wait(100ms * glance.tenths)
      expect not tab.is_visible(preview_line(not is_costly))
    }

    tab.set_network(:ok, optional: true)
    expect becomes_true(30s, () => tab.is_visible(preview_line(is_costly)))
  })
}

fn preview_line(is_costly: Bool) -> Str {
  if is_costly {
    "1 marshal will have to answer it: ann."
  } else {
    "Nobody gets an extra question."
  }
}

// ## The preview against what saving then does

data MixedWalk {
  chief: TestClient,
  marshals: List<(Text, TestClient)>,  // in the order of their names
  water: Text,
  with_water: List<Text>,
  without_water: List<Text>,
}

// Has a post with each mix of Water and Dogs, and marshals who've passed each mix of those.
fn mixed_walk() -> MixedWalk {
  chief = signed_in("chief")
  with_water = ["Water only", "Unread", "Both", "Half read", "Empty"].map(it => add_post(chief, it))
  without_water = ["Dogs only", "Moved to", "No facts"].map(it => add_post(chief, it))
  [water_only, unread, both, half_read, _] = with_water else panic("five posts")
  [dogs_only, moved_to, no_facts] = without_water else panic("three posts")
  water = add_fact(chief, "Water", :chosen(with_water))
  dogs = add_fact(chief, "Dogs", :chosen([both, half_read, dogs_only, moved_to]))
  withdraw(chief, add_fact(chief, "Medals"))

  // Each marshal answers at the post that has both facts, and then moves to their own.
  crew: List<(Text, Text, List<Text>)> = [
    ("ann", water_only, [water]),
    ("bo", unread, []),
    ("cy", both, [water, dogs]),
    ("di", both, [dogs]),
    ("ed", half_read, [water]),
    ("flo", dogs_only, [dogs]),
    ("gus", moved_to, [dogs]),
    ("hal", moved_to, [water, dogs]),
    ("ivy", no_facts, []),
  ]
  marshals = crew.map(((name, post_id, passed)) => {
    (marshal, id) = invited(name)
    move_marshal(chief, id, both)
    for fact_id in passed {
      expect marshal.send(Server.briefing.answer(fact_id, 1, "Right"))
    }

    move_marshal(chief, id, post_id)
    confirm_all(marshal)
    (name, marshal)
  })

  MixedWalk { chief, marshals, water, with_water, without_water }
}

// Works out what a save did from the briefings and the board, before it and after.
fn MixedWalk.impact_of(self, save: fn()) -> Impact {
  notices_before = @marshals.map(((_, marshal)) => notices_of(marshal).size)
  open_before = @marshals.map(((_, marshal)) => still_open(marshal).size)
  board_before = @chief.send(Server.readiness.board())
  save()

  var seen = Impact {}
  for i, (name, marshal) in @marshals {
    if still_open(marshal).size > open_before[i] { seen.asked.push(name) }
    if notices_of(marshal).size > notices_before[i] { seen.notified.push(name) }
  }

  for i, post in @chief.send(Server.readiness.board()) {
    if board_before[i].readiness is not :ready { continue }
    if post.readiness is not :ready { seen.no_longer_ready.push(post.name) }
    if post.readiness is :no_facts { seen.left_without_facts.push(post.name) }
  }

  seen
}

type Saving = new_fact | revision | revision_while_withdrawn

test "the preview says just what saving then does" {
  set_time_limit(5m)
  saving = each(Saving.new_fact, Saving.revision, Saving.revision_while_withdrawn)
  text = each("All about Water.", " All about Water. ", "At the pub.")
  which_scope = each(0..4)
  play(() => {
    walk = mixed_walk()
    scopes: List<Scope> = [
      :chosen(walk.with_water),
      :chosen(walk.without_water),
      :chosen([]),
      :every_post,
    ]
    details = FactDetails {
      wording: Wording { ..wording_on("Water"), text },
      scope: scopes[which_scope],
    }

    if saving is :revision_while_withdrawn { withdraw(walk.chief, walk.water) }

    id = if saving is :new_fact { none } else { some(walk.water) }
    preview = walk.chief.send(Server.impact.of_saving(id, details))
    expect preview == walk.impact_of(() => {
      if saving is :new_fact {
        _ = walk.chief.send(Server.facts.add(details))
      } else {
        change_fact(walk.chief, walk.water, fact => { fact = details })
      }
    })
  })
}

// Two marshals share the bridge. Each may have passed Water, and may keep up with the notices.
data Colleague { has_passed_water: Bool, confirms: Bool }
data Revision { is_for_bridge: Bool, is_reworded: Bool, follows_new_landmark: Bool }
type Revisions = List<Revision> where it.size <= 5

test "the preview says just what saving does, as a fact leaves a post and comes back" (
  first: Colleague,
  second: Colleague,
  needs_both: Bool,
  revisions: Revisions,
) {
  set_time_limit(5m)
  play(() => {
    SmallWalk { chief, ann, bridge, finish, water, traffic, .. } = small_walk()
    (bo, bo_id) = invited("bo")
    move_marshal(chief, bo_id, bridge)
    if needs_both { set_needed(chief, bridge, 2) }
    crew = [(ann, first), (bo, second)]
    for (marshal, habits) in crew {
      expect marshal.send(Server.briefing.answer(traffic, 1, "Right"))
      if habits.has_passed_water { pass_all(chief, marshal) }
    }

    walk = MixedWalk {
      chief,
      marshals: [("ann", ann), ("bo", bo)],
      water,
      with_water: [bridge],
      without_water: [finish],
    }

    for number, revision in revisions {
      if revision.follows_new_landmark {
        change_post(chief, bridge, post => { post.landmark = "Bank {number}" })
      }

      for (marshal, habits) in crew {
        if habits.confirms { confirm_all(marshal) }
      }

      var details = chief.send(Server.facts.one(water)).details
      details.scope =
        :chosen(if revision.is_for_bridge { walk.with_water } else { walk.without_water })
      if revision.is_reworded { details.wording.text = "Plan {number}" }
      preview = chief.send(Server.impact.of_saving(water, details))
      expect preview
        == walk.impact_of(() => change_fact(chief, water, fact => { fact = copy details }))
    }
  })
}

import calls { Edit }
import tasks
import test_tabs { css }
import server/scenarios { TestClient, becomes_true, kill, start, wait }
import ./briefing
import ./helpers {
  change_fact, change_post, changes_for, confirm_all, id_of, invited, is_briefed, move_marshal,
  moved_to, notices_of, pass_all, readiness_of, reword, score, withdraw,
}
import ./main { play }
import ./people
import ./posts { PostDetails }
import ./reminders
import ./walks { SmallWalk, briefed_walk }

with scenarios

fn bridge_on(landmark: Str) -> Place { Place { name: "Bridge", landmark } }

fn water_at_the_hall() -> Quote { Quote { version: 2, heading: "Water", text: "At the hall." } }

test "a post isn't ready while its marshal hasn't heard of its new landmark" {
  play(() => {
    walk = briefed_walk()
    walk.set_landmark("South bank")
    expect not is_briefed(walk.ann) and readiness_of(walk.chief, walk.bridge) != :ready
    expect walk.chief.send(Server.reminders.send()) == 1
  })
}

test "a post isn't ready while its marshal hasn't heard that a fact has gone" {
  is_withdrawn = each(true, false)
  play(() => {
    walk = briefed_walk()
    if is_withdrawn {
      withdraw(walk.chief, walk.water)
    } else {
      change_fact(walk.chief, walk.water, fact => { fact.scope = :chosen([walk.finish]) })
    }

    expect not is_briefed(walk.ann) and readiness_of(walk.chief, walk.bridge) != :ready
    expect walk.chief.send(Server.reminders.send()) == 1
  })
}

test "two changes of landmark make one notice, which a screen that's behind can't confirm" {
  play(() => {
    walk = briefed_walk()
    walk.set_landmark("South bank")
    stale = Seen.of(notices_of(walk.ann)[0])
    walk.set_landmark("East bank")
    expect changes_for(walk.ann) == [:place(bridge_on("North bank"), bridge_on("East bank"))]
    expect score(walk.ann) == (2, 2) and walk.chief.send(Server.reminders.send()) == 1
    expect walk.ann.send(Server.notices.confirm(stale)) fails e and e.code == "changed_elsewhere"
    expect readiness_of(walk.chief, walk.bridge) != :ready
    confirm_all(walk.ann)
    expect readiness_of(walk.chief, walk.bridge) == :ready
  })
}

test "a change that's undone, a new order and a stray space leave no notice" {
  play(() => {
    walk = briefed_walk()
    for landmark in ["South bank", "North bank"] { walk.set_landmark(landmark) }
    expect notices_of(walk.ann).is_empty() and readiness_of(walk.chief, walk.bridge) == :ready
    walk.chief.send(Server.posts.reorder(walk.bridge, none))
    change_post(walk.chief, walk.bridge, post => { post.name = "Bridge " })
    expect notices_of(walk.ann).is_empty() and readiness_of(walk.chief, walk.bridge) == :ready
  })
}

test "a marshal confirms that a fact has gone, and then that it's back" {
  play(() => {
    SmallWalk { chief, ann, water, .. } = briefed_walk()
    withdraw(chief, water)
    expect changes_for(ann) == [:gone(water_at_the_hall())]
    expect score(ann) == (1, 1) and not is_briefed(ann)
    stale = Server.notices.confirm(Seen.of(notices_of(ann)[0]))
    confirm_all(ann)
    expect is_briefed(ann)

    withdraw(chief, water, is_withdrawn: false)
    expect changes_for(ann) == [:back(water_at_the_hall())]
    expect ann.send(stale) fails e and e.code == "changed_elsewhere"
    expect score(ann) == (2, 2) and not is_briefed(ann)
    confirm_all(ann)
    expect is_briefed(ann)
  })
}

test "a fact that's rewritten as it goes is quoted as it was passed, to those who passed it" {
  play(() => {
    (walk, (bo, bo_id)) = (briefed_walk(), invited("bo"))
    move_marshal(walk.chief, bo_id, walk.bridge)
    expect not bo.send(Server.briefing.answer(walk.water, 2, "Wrong"))
    change_fact(walk.chief, walk.water, fact => {
      fact.wording.text = "At the hut."
      fact.scope = :chosen([walk.finish])
    })

    expect changes_for(walk.ann) == [:gone(water_at_the_hall())] and notices_of(bo).is_empty()
    expect not walk.ann.post_call(Server.briefing.mine()).contains("At the hut.")
  })
}

test "a notice waits at its post while its marshal is elsewhere, and through a restart" {
  play(() => {
    walk = briefed_walk()
    withdraw(walk.chief, walk.traffic)
    waiting = changes_for(walk.ann)
    move_marshal(walk.chief, walk.ann_id, walk.finish)
    expect changes_for(walk.ann) == [moved_to("Finish")]
    confirm_all(walk.ann)
    expect not is_briefed(walk.ann)
    pass_all(walk.chief, walk.ann)
    expect is_briefed(walk.ann)
    move_marshal(walk.chief, walk.ann_id, walk.bridge)
    expected = [moved_to("Bridge", "North bank")] + waiting
    expect waiting.size == 1 and changes_for(walk.ann) == expected
    kill()
    start([])
    expect changes_for(walk.ann) == expected and readiness_of(walk.chief, walk.bridge) != :ready
  })
}

test "a change that's made while a marshal is away makes no notice, but can undo one" {
  play(() => {
    walk = briefed_walk()
    walk.set_landmark("South bank")
    withdraw(walk.chief, walk.traffic)
    move_marshal(walk.chief, walk.ann_id, none)
    for landmark in ["North bank", "East bank"] { walk.set_landmark(landmark) }
    withdraw(walk.chief, walk.traffic, is_withdrawn: false)
    for id in [walk.traffic, walk.water] { withdraw(walk.chief, id) }
    move_marshal(walk.chief, walk.ann_id, walk.bridge)
    expect changes_for(walk.ann) == [moved_to("Bridge", "East bank")]
  })
}

test "a confirmation from one post doesn't count for the same fact at another" {
  play(() => {
    SmallWalk { chief, ann, ann_id, finish, water, .. } = briefed_walk()
    change_fact(chief, water, fact => { fact.scope = :chosen([finish]) })
    stale = Server.notices.confirm(Seen.of(notices_of(ann)[0]))
    move_marshal(chief, ann_id, finish)
    withdraw(chief, water)
    expect ann.send(stale) fails e and e.code == "changed_elsewhere"
    expect changes_for(ann) == [moved_to("Finish"), :gone(water_at_the_hall())]
  })
}

test "nobody else can confirm a marshal's notice" {
  play(() => {
    (walk, (bo, bo_id)) = (briefed_walk(), invited("bo"))
    move_marshal(walk.chief, bo_id, walk.bridge)
    walk.set_landmark("South bank")
    confirming = Server.notices.confirm(Seen.of(notices_of(walk.ann)[0]))
    expect walk.chief.send(confirming) fails e and e.kind is :not_found

    // Bo has the same notice, so this confirms his own, and passes none of his questions.
    bo.send(confirming)
    expect notices_of(bo).is_empty() and score(bo) == (0, 2)
    expect notices_of(walk.ann).size == 1 and readiness_of(walk.chief, walk.bridge) != :ready
  })
}

test "a confirmation that races a change never leaves the new landmark unannounced" {
  play(() => {
    walk = briefed_walk()
    walk.set_landmark("South bank")
    confirming = Server.notices.confirm(Seen.of(notices_of(walk.ann)[0]))
    south = PostDetails { name: "Bridge", landmark: "South bank" }
    editing = Server.posts.update(walk.bridge, Edit.of(south, PostDetails {
      ..south,
      landmark: "East bank",
    }))

    statuses = simulate(only: [], () => {
      tasks.map_index(3, i => {
        if i == 2 {
          walk.chief.post_call(editing).status()
        } else {
          walk.ann.post_call(confirming).status()
        }
      })
    })

    confirmations = statuses[..2].count(status => status == 200)
    from = if confirmations == 1 { "South bank" } else { "North bank" }
    expect confirmations <= 1 and statuses[2] == 200
    expect changes_for(walk.ann) == [:place(bridge_on(from), bridge_on("East bank"))]
  })
}

test "a notice doesn't stop an invitation from being withdrawn, or a post from being removed" {
  play(() => {
    walk = briefed_walk()
    walk.chief.send(Server.people.invite("cy", "cy@example.com", :marshal))
    cy_id = id_of(walk.chief, "cy")
    move_marshal(walk.chief, cy_id, walk.bridge)
    walk.set_landmark("South bank")
    walk.chief.send(Server.people.withdraw(cy_id))
    move_marshal(walk.chief, walk.ann_id, walk.finish)
    walk.chief.send(Server.posts.remove(Seen.of(walk.chief.send(Server.posts.list())[0])))
    expect changes_for(walk.ann) == [moved_to("Finish")]
  })
}

// ## Through the page

const confirm_place = "Confirm: The post's name or landmark has changed"

test "a chief is warned, and the marshal confirms the old and the new with one press"
    with test_tabs {
  play(() => {
    walk = briefed_walk()
    (office, tab) =
      (walk.chief.open_tab("/posts"), walk.ann.open_tab("/briefing", browser: "phone"))
    walk.set_landmark("South bank")
    expect becomes_true(
      15s,
      () => tab.is_visible("Bridge · South bank") and office.is_visible("South bank"),
    )
    office.click("Edit Bridge")
    expect office.has_text(css("dialog"), "Marshals at this post will be asked to confirm")
    office.type("Post's name", "Ford")
    office.type("Landmark", "")
    office.click("Save")
    wait(15s)
    expect tab.texts(css(".notice dd")) == ["Bridge · North bank", "Ford · no landmark"]
    expect not tab.is_visible("You're fully briefed") and not tab.is_visible("Nothing to read yet")
    tab.click(confirm_place)
    expect tab.is_visible("You're fully briefed") and tab.count(css(".notice")) == 0
  })
}

test "a confirmation that another change overtakes doesn't count, and the marshal is told"
    with test_tabs {
  play(() => {
    walk = briefed_walk()
    walk.set_landmark("South bank")
    tab = walk.ann.open_tab("/briefing")
    tab.set_network(:late_request(2s))
    tab.click(confirm_place)
    walk.set_landmark("East bank")
    expect becomes_true(15s, () => tab.has_text(css("body"), "that doesn't count"))
    tab.set_network(:ok)
    expect becomes_true(15s, () => tab.is_visible("Bridge · East bank"))
    expect readiness_of(walk.chief, walk.bridge) != :ready
    tab.click(confirm_place)
    expect readiness_of(walk.chief, walk.bridge) == :ready
  })
}

test "a marshal reads that each fact has gone, even the last, and that one is back" with test_tabs {
  play(() => {
    SmallWalk { chief, ann, water, traffic, .. } = briefed_walk()
    reword(chief, water, "At the hut.")
    for id in [water, traffic] { withdraw(chief, id) }
    tab = ann.open_tab("/briefing")
    expect tab.texts(css(".notice h2, .notice p")) == [
      "No longer applies: Water",
      "At the hall.",
      "No longer applies: Traffic",
      "All about Traffic.",
    ]
    tab.click("Confirm: No longer applies: Water")
    withdraw(chief, traffic, is_withdrawn: false)
    withdraw(chief, water, is_withdrawn: false)
    wait(15s)
    expect tab.texts(css(".notice h2, .notice p")) == ["Applies again: Water", "At the hut."]
    tab.click("Confirm: Applies again: Water")
    expect tab.is_visible("1 question to go") and tab.count(css(".notice")) == 0
  })
}

test "each of a chief's screens says why a marshal who has passed everything isn't briefed"
    with test_tabs {
  play(() => {
    walk = briefed_walk()
    walk.set_landmark("South bank")
    withdraw(walk.chief, walk.water)
    tab = walk.chief.open_tab("/readiness")
    expect tab.texts(css(".route .badge"))
      == ["1 more must be briefed", "2 notices to confirm", "No marshal"]
    expect tab.texts(css(".crew .tally")) == ["1 of 1"]
    expect tab.is_visible("1 marshal has a notice to confirm.")
    expect not tab.has_text(css("main"), "questions open")
    tab.click("Email a reminder")
    expect tab.is_visible("A reminder is on its way to 1 marshal.")

    // With its last fact gone, the post has two reasons not to be ready.
    withdraw(walk.chief, walk.traffic)
    wait(15s)
    expect tab.texts(css(".route .badge")) == ["No facts", "3 notices to confirm", "No marshal"]
    tab.click("Marshals")
    tab.type(css("input[type=search]"), "notices")
    wait(1s)
    expect tab.texts(css("td .name, td .badge")) == ["ann", "3 notices to confirm"]
    tab.click("ann")
    expect tab.texts(css(".notice h2")) == [
      "The post's name or landmark has changed",
      "No longer applies: Water",
      "No longer applies: Traffic",
    ]
    expect tab.count(css(".notice button")) == 0
  })
}

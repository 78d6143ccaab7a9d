import tasks
import test_tabs { css }
import server/scenarios { TestClient, anonymous, becomes_true, wait }
import ./facts
import ./helpers {
  add_fact, answer_with, change_fact, choose_answer, confirm_all, id_of, invited, is_briefed,
  move_marshal, pass_all, reword, still_open, withdraw,
}
import ./main { play }
import ./postings
import ./posts { PostDetails }
import ./results
import ./walks { CrossingWalk, SmallWalk, crossing_walk, small_walk }

with scenarios

test "a marshal is briefed once they've got every question for their post right" {
  play(() => {
    SmallWalk { ann, water, traffic, .. } = small_walk()
    expect ann.send(Server.briefing.answer(water, 1, "Right"))
    expect not ann.send(Server.briefing.answer(traffic, 1, "Wrong"))
    expect ann.send(Server.briefing.answer(traffic, 1, "Maybe")) fails e and e.kind is :invalid
    expect still_open(ann) == ["Traffic"] and not is_briefed(ann)
    expect ann.send(Server.briefing.answer(traffic, 1, "Right")) and is_briefed(ann)

    // A later slip is pointed out, but changes nothing.
    expect not ann.send(Server.briefing.answer(water, 1, "Wrong")) and is_briefed(ann)
    expect ann.send(Server.briefing.mine()).items.map(fact => fact.wrong_tries) == [0, 1]
  })
}

test "a revision reopens only that fact, and is compared with the last version that was passed" {
  play(() => {
    SmallWalk { chief, ann, water, medals, .. } = small_walk()
    pass_all(chief, ann)
    reword(chief, medals, "They're gold.")
    expect is_briefed(ann)
    reword(chief, water, "At the hall.")
    expect not ann.send(Server.briefing.answer(water, 2, "Wrong"))
    reword(chief, water, "At the pub.")
    expect still_open(ann) == ["Water"] and not is_briefed(ann)
    expect ann.send(Server.briefing.mine()).items[0].status == :changed("All about Water.")
  })
}

test "an answer to any version but the current one doesn't count" {
  play(() => {
    SmallWalk { chief, ann, water, .. } = small_walk()
    reword(chief, water, "At the hall.")
    expect ann.send(Server.briefing.answer(water, each(0, 1, 3), each("Right", "Wrong"))) fails e
      and e.message.contains("doesn't count")
    reword(chief, water, "At the pub.")
    fact = copy ann.send(Server.briefing.mine()).items[0]
    expect fact.status == :new and fact.wrong_tries == 0
  })
}

test "an answer that isn't one of the choices is refused, and is no wrong try" {
  play(() => {
    CrossingWalk { chief, ann, traffic, .. } = crossing_walk()
    reword(chief, traffic, "The lights are slow.")
    expect ann.client.send(Server.briefing.answer(traffic, 2, "Maybe")) fails e
      and e.message == "Choose one of the answers."
    expect ann.client.send(Server.briefing.mine()).items[1].wrong_tries == 0
  })
}

test "a move opens only what's new, and moving back opens only what has changed since" {
  play(() => {
    SmallWalk { chief, ann, ann_id, bridge, finish, traffic, .. } = small_walk()
    pass_all(chief, ann)
    move_marshal(chief, ann_id, finish)
    expect still_open(ann) == ["Medals"] and not is_briefed(ann)
    move_marshal(chief, ann_id, bridge)
    expect still_open(ann).is_empty() and not is_briefed(ann)
    confirm_all(ann)
    expect is_briefed(ann)
    move_marshal(chief, ann_id, none)
    expect not is_briefed(ann)
    reword(chief, traffic, "The road is open.")
    move_marshal(chief, ann_id, bridge)
    expect still_open(ann) == ["Traffic"]
  })
}

test "a fact opens when it's extended to a post, but not when it's restored" {
  play(() => {
    SmallWalk { chief, ann, water, medals, .. } = small_walk()
    pass_all(chief, ann)
    change_fact(chief, medals, fact => { fact.scope = :every_post })
    expect still_open(ann) == ["Medals"]
    for id in [medals, water] { withdraw(chief, id) }
    withdraw(chief, water, is_withdrawn: false)
    expect is_briefed(ann)
  })
}

test "a marshal sees their post's new name and landmark, and has no question to retake" {
  play(() => {
    SmallWalk { chief, ann, bridge, .. } = small_walk()
    pass_all(chief, ann)
    (seen, ford) = (
      chief.send(Server.posts.list())[0].details,
      PostDetails { name: "Ford", landmark: "South bank" },
    )
    _ = chief.send(Server.posts.update(bridge, calls.Edit.of(seen, ford)))
    expect ann.send(Server.briefing.mine()).post == Place { name: "Ford", landmark: "South bank" }
    expect still_open(ann).is_empty()
    expect not is_briefed(ann)
    confirm_all(ann)
    expect is_briefed(ann)
  })
}

test "nobody reads or answers a fact that isn't for their post" {
  play(() => {
    SmallWalk { chief, ann, water, traffic, medals, .. } = small_walk()
    (no_post, _) = invited("bo")
    withdraw(chief, traffic)
    expect no_post.send(Server.briefing.mine()).items.is_empty()
    expect no_post.send(Server.briefing.answer(water, 1, "Right")) fails e and e.kind is :not_found
    expect ann.send(Server.briefing.answer(each(medals, traffic), 1, "Right")) fails e
      and e.kind is :not_found
    expect anonymous().send(Server.briefing.mine()) fails e and e.kind is :signed_out
  })
}

test "answers that race a revision leave everyone with that question open" {
  play(() => {
    SmallWalk { chief, ann, bridge, water, .. } = small_walk()
    (bo, bo_id) = invited("bo")
    move_marshal(chief, bo_id, bridge)
    marshals = [ann, bo]
    simulate(only: [], () => {
      _ = tasks.map_index(3, i => {
        if i == 2 { return reword(chief, water, "At the pub.") }
        for _ in 0..3 {
          _ = marshals[i].post_call(Server.briefing.answer(water, 1, "Right"))
        }
      })
    })

    for marshal in marshals { expect still_open(marshal) == ["Water", "Traffic"] }
  })
}

test "an answer that races a revision and a move is kept just if the marshal was told so" {
  play(() => {
    SmallWalk { chief, ann, ann_id, bridge, finish, traffic, .. } = small_walk()
    seen = chief.send(Server.facts.one(traffic)).details
    var revised = copy seen
    revised.wording.text = "The road is open."
    posting = calls.Seen.of(chief.send(Server.results.of_marshal(ann_id)).posting)
    statuses = simulate(only: [], () => {
      tasks.map_index(3, i => match i {
        0 => ann.post_call(Server.briefing.answer(traffic, 1, "Right")).status()
        1 => chief.post_call(Server.facts.revise(traffic, calls.Edit.of(seen, revised))).status()
        else => chief.post_call(Server.postings.move(posting, finish, bridge)).status()
      })
    })

    expect statuses[0] is 200 | 400 | 404 and statuses[1..] == [200, 200]
    move_marshal(chief, ann_id, bridge)
    expected: Status = if statuses[0] == 200 { :changed("All about Traffic.") } else { :new }
    expect ann.send(Server.briefing.mine()).items[1].status == expected
  })
}

test "an answer is saved once, even if the server crashes or its disk fails" {
  set_time_limit(120s)
  play(() => {
    SmallWalk { ann, water, .. } = small_walk()
    same_call = ann.with_header("idempotency-key", "first-try")
    _ = simulate(() => same_call.post_call(Server.briefing.answer(water, 1, "Wrong")))
    expect not same_call.send(Server.briefing.answer(water, 1, "Wrong"))
    expect ann.send(Server.briefing.mine()).items[0].wrong_tries == 1
  })
}

// ## Through the page

test "a marshal reads each fact, and answers until they get it right" with test_tabs {
  play(() => {
    tab = small_walk().ann.open_tab("/")
    expect tab.texts(css("h1")) == ["Bridge"] and tab.is_visible("North bank")
    expect tab.texts(css(".facts h3")) == ["Water", "Traffic"]
      and tab.is_visible("2 questions to go")
    tab.click("Start the check")
    choose_answer(tab, "Wrong")
    expect tab.is_visible("What about Water?") and not tab.is_visible("All about Water.")
    tab.click("Check my answer")
    expect tab.has_text(css("main"), "Not quite.") and tab.is_visible("All about Water.")
    answer_with(tab, "Right")
    expect tab.is_visible("That's right") and tab.is_visible("1 of 2")
    tab.click("Next fact")
    answer_with(tab, "Right")
    tab.click("Finish")
    expect tab.is_visible("You're fully briefed")
  })
}

test "a briefed marshal sees a revision arrive, with the words that changed" with test_tabs {
  play(() => {
    SmallWalk { chief, ann, traffic, .. } = small_walk()
    pass_all(chief, ann)
    tab = ann.open_tab("/briefing")
    reword(chief, traffic, "Nothing about Traffic.")
    expect becomes_true(15s, () => tab.is_visible("1 question to go"))
    expect tab.texts(css(".facts .badge")) == ["Passed", "Changed"]
    tab.click("See what's changed")
    expect tab.has_text(css("del"), "All") and tab.has_text(css("ins"), "Nothing")
    answer_with(tab, "Right")
    expect tab.is_visible("That's right, and you're fully briefed!")
  })
}

test "each of a marshal's screens shows the current words of the fact that it's about"
    with test_tabs {
  play(() => {
    SmallWalk { chief, ann, traffic, .. } = small_walk()
    pass_all(chief, ann)
    reword(chief, traffic, "All about Tractor.")  // as long as the old text
    tab = ann.open_tab("/briefing")
    expect tab.texts(css(".fact-text")) == ["All about Water.", "All about Tractor."]
    tab.click("Traffic")
    expect tab.texts(css("h1, .statement")) == ["Traffic", "All about Tractor."]
    expect tab.has_text(css("ins"), "Tractor")
    tab.click("I've read it, ask me")
    expect tab.texts(css("legend, .choice")) == ["What about Traffic?", "Right", "Wrong"]

    // Nothing has changed on this screen, and she hasn't got anything wrong.
    tab.click("Read it again")
    expect tab.count(css("main .alert")) == 0
    answer_with(tab, "Right")
    expect tab.texts(css("h1, .statement")) == ["Traffic", "All about Tractor."]
  })
}

test "a marshal isn't called briefed, or sent away, while a changed fact is open" with test_tabs {
  play(() => {
    SmallWalk { chief, ann, water, .. } = small_walk()
    dogs = add_fact(chief, "Dogs")
    for id in [water, dogs] { expect ann.send(Server.briefing.answer(id, 1, "Right")) }
    change_fact(chief, dogs, fact => { fact.wording.question = "On a lead?" })
    tab = ann.open_tab("/briefing")
    tab.click("Continue")
    answer_with(tab, "Right")
    expect tab.texts(css(".verdict h2")) == ["That's right"]
    tab.click("Next fact")
    expect tab.texts(css("h1")) == ["Dogs"]
      and tab.has_text(css(".changes"), "The fact is the same")
    answer_with(tab, "Right")
    expect tab.texts(css(".verdict h2")) == ["That's right, and you're fully briefed!"]
  })
}

test "a new question isn't shown as no change because of a stray line break" with test_tabs {
  play(() => {
    SmallWalk { chief, ann, water, .. } = small_walk()
    pass_all(chief, ann)
    change_fact(chief, water, fact => {
      fact.wording.text = "All about Water.\n"
      fact.wording.question = "Is it free?"
    })

    expect ann.open_tab("/briefing/{water}").has_text(css(".changes"), "The fact is the same")
  })
}

test "a revision that's undone isn't said to have changed the question" with test_tabs {
  play(() => {
    SmallWalk { chief, ann, water, .. } = small_walk()
    pass_all(chief, ann)
    reword(chief, water, "At the pub.")
    reword(chief, water, "All about Water.")
    expect ann.open_tab("/briefing/{water}").texts(css(".changes p"))
      == ["The fact is the same, but its heading, question or answers may have changed."]
  })
}

test "a fact that's restored isn't said to have changed" with test_tabs {
  play(() => {
    SmallWalk { chief, ann, water, .. } = small_walk()
    withdraw(chief, water)
    tab = ann.open_tab("/briefing/{water}")
    withdraw(chief, water, is_withdrawn: false)
    expect becomes_true(15s, () => tab.is_visible("All about Water."))
    expect not tab.is_visible("The chief marshal has just changed this fact.")
  })
}

test "a revision that arrives mid-question has to be read first" with test_tabs {
  play(() => {
    SmallWalk { chief, ann, water, .. } = small_walk()
    tab = ann.open_tab("/briefing/{water}")
    choose_answer(tab, "Right")
    reword(chief, water, "At the pub.")
    expect becomes_true(15s, () => tab.is_visible("The chief marshal has just changed this fact."))
    expect tab.is_visible("At the pub.") and not tab.is_visible("Check my answer")
  })
}

test "an answer that a revision overtakes doesn't count, and the marshal is told" with test_tabs {
  play(() => {
    SmallWalk { chief, ann, water, .. } = small_walk()
    tab = ann.open_tab("/briefing/{water}")
    tab.set_network(:late_request(2s))
    answer_with(tab, "Right")
    reword(chief, water, "At the pub.")
    expect becomes_true(15s, () => tab.has_text(css("body"), "that answer doesn't count"))
    expect still_open(ann) == ["Water", "Traffic"]
  })
}

test "a wrong answer isn't called right because the question was passed elsewhere" with test_tabs {
  play(() => {
    SmallWalk { ann, water, .. } = small_walk()
    tab = ann.open_tab("/briefing/{water}")
    tab.set_network(:late_request(2s))
    answer_with(tab, "Wrong")
    expect ann.send(Server.briefing.answer(water, 1, "Right"))
    wait(10s)
    expect not tab.is_visible("That's right") and tab.has_text(css("main"), "Not quite")
    expect still_open(ann) == ["Traffic"]
  })
}

test "the verdict is on the answer given here, whatever another screen does" with test_tabs {
  set_time_limit(2m)
  (here, elsewhere) = (each("Right", "Wrong"), each("Right", "Wrong"))
  (is_second_try, is_last_question) = (each(false, true), each(false, true))
  play(() => {
    SmallWalk { ann, water, traffic, .. } = small_walk()
    if is_last_question { expect ann.send(Server.briefing.answer(traffic, 1, "Right")) }
    tab = ann.open_tab("/briefing/{water}")
    if is_second_try {
      answer_with(tab, "Wrong")
      wait(1s)
    }

    tab.set_network(each(:offline, :late_request(2s), :late_reply(2s), :lost_reply(1)))
    answer_with(tab, here)
    _ = ann.send(Server.briefing.answer(water, 1, elsewhere))
    tab.set_network(:ok)
    wait(15s)
    expect tab.has_text(css("main"), "That's right") == (here == "Right")
    expect tab.has_text(css("main"), "Not quite") == (here == "Wrong")
    expect tab.is_visible(if is_last_question { "Finish" } else { "Next fact" })
      == (here == "Right" or elsewhere == "Right")
  })
}

test "a right answer whose replies are lost isn't called wrong because the one before it was"
    with test_tabs {
  play(() => {
    CrossingWalk { chief, flo, crossing, traffic, .. } = crossing_walk()
    move_marshal(chief, flo.id, crossing)
    tab = flo.client.open_tab("/briefing/{traffic}")
    answer_with(tab, "In any gap")
    wait(1s)
    tab.set_network(:lost_reply(1_000))
    answer_with(tab, "On the green man")
    for second in 0..105 {
      if second == 45 { tab.set_network(:ok) }
      expect not tab.has_text(css("main"), "Not quite")
      wait(1s)
    }

    expect still_open(flo.client) == ["Emergency"] and tab.is_visible("Next fact")
  })
}

test "a wrong answer whose replies are lost isn't called right because it's passed elsewhere"
    with test_tabs {
  play(() => {
    SmallWalk { ann, water, .. } = small_walk()
    tab = ann.open_tab("/briefing/{water}")
    tab.set_network(:lost_reply(1_000))
    answer_with(tab, "Wrong")
    expect ann.send(Server.briefing.answer(water, 1, "Right"))
    wait(45s)
    expect tab.texts(css(".verdict h2, main .alert")) == ["You've passed this question"]
  })
}

test "a wrong answer is counted once, whatever the network does" with test_tabs {
  play(() => {
    SmallWalk { ann, water, .. } = small_walk()
    tab = ann.open_tab("/briefing/{water}")
    tab.set_network(each(:lost_request(1), :lost_reply(1), :repeat(5s)))
    answer_with(tab, "Wrong")
    wait(45s)
    expect tab.has_text(css("main"), "Not quite.")
    expect ann.send(Server.briefing.mine()).items[0].wrong_tries == 1
  })
}

test "a marshal is told when there's nothing for them to answer, and why" with test_tabs {
  play(() => {
    SmallWalk { chief, ann, ann_id, water, traffic, .. } = small_walk()
    for id in [water, traffic] { withdraw(chief, id) }
    tab = ann.open_tab("/briefing/{water}")
    expect tab.is_visible("This fact isn't part of your briefing now")
    tab.click("Your briefing")
    expect tab.is_visible("Nothing to read yet") and not tab.is_visible("You're fully briefed")
    move_marshal(chief, ann_id, none)
    expect becomes_true(15s, () => tab.is_visible("You don't have a post yet"))
  })
}

test "an address that names no fact is treated as another post's would be" with test_tabs {
  play(() => {
    tab = crossing_walk().ann.client.open_tab("/briefing/nonsense")
    expect tab.is_visible("This fact isn't part of your briefing now")
  })
}

test "answers that differ only a little, or have odd characters, are told apart" with test_tabs {
  (right, wrong) = each(
    ("1.5 km", "15 km"),
    ("Gate 1", "Gate l"),
    ("-5", "5"),
    (` "A"  & <b> 💧 `, "B"),
    ("⬅️", "➡️"),
  )
  play(() => {
    SmallWalk { chief, ann, water, .. } = small_walk()
    change_fact(chief, water, fact => {
      fact.wording.right_answer = right
      fact.wording.wrong_answers = [wrong]
    })

    place = ann.send(Server.briefing.mine()).items[0].choices.find(right) else panic("not offered")
    tab = ann.open_tab("/briefing/{water}")
    tab.click("I've read it, ask me")
    tab.click(
      css(if place == 0 { ".choice:first-of-type input" } else { ".choice:last-of-type input" })
    )
    tab.click("Check my answer")
    expect tab.is_visible("That's right")
  })
}

test "a chief who holds a post takes the check too" with test_tabs {
  play(() => {
    SmallWalk { chief, finish, .. } = small_walk()
    move_marshal(chief, id_of(chief, "chief"), finish)
    tab = chief.open_tab("/")
    tab.click("My post")
    expect tab.texts(css(".facts h3")) == ["Water", "Medals"]
  })
}

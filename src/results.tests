import test_tabs { css }
import server/scenarios { wait }
import ./helpers { change_fact, invited, move_by_menu, reword, still_open }
import ./main { play }
import ./walks { SmallWalk, crossing_walk, river_walk, small_walk }

with scenarios

test "a chief sees who has passed each fact, and how it has changed" with test_tabs {
  play(() => {
    tab = river_walk().chief.open_tab("/facts")
    expect tab.texts(css("td:nth-child(2)"))
      == ["Every post", "Mill Lane crossing, Iffley Lock", "Mill Lane crossing", "Every post"]
    expect tab.texts(css("td:nth-child(3)")) == ["4 of 5", "0 of 2", "1 of 1", "3 of 5"]
    expect tab.texts(css("td:nth-child(4)")) == ["0", "1", "0", "0"]
    expect tab.texts(css("td:nth-child(5)")) == ["1", "2", "1", "1"]

    tab.click("Nearest water")
    expect tab.is_visible("Passed by 0 of 2")
    expect tab.texts(css(".answers b")) == ["The scout hut"]
    expect tab.texts(css(".results .name")) == ["Priya", "Tom"]
    expect tab.texts(css(".results small")) == ["Mill Lane crossing", "Iffley Lock", "1 wrong try"]
    expect tab.texts(css(".results .badge")) == ["Changed", "To answer"]
    expect tab.texts(css(".version b")) == ["Version 2", "Version 1"]
    expect tab.texts(css("del"))[0].contains("village hall")
  })
}

test "a fact's screen has its current words, and compares each version with the one before"
    with test_tabs {
  play(() => {
    SmallWalk { chief, ann, water, .. } = small_walk()
    reword(chief, water, "All about tea.")
    change_fact(chief, water, fact => {
      fact.wording.right_answer = "Urn"
      fact.wording.wrong_answers.push("Worse")
    })

    for choice in ["Worse", "Urn"] { _ = ann.send(Server.briefing.answer(water, 3, choice)) }
    tab = chief.open_tab("/facts/{water}")
    expect tab.is_visible("Version 3 · Every post") and tab.is_visible("Passed by 1 of 1")
    expect tab.texts(css(".statement")) == ["All about tea."]
    expect tab.texts(css(".answers .muted")) == ["Wrong", "Worse"]
    expect tab.texts(css("ins")) == ["Urn", "/ Worse", "tea"]
    tab.click("ann")
    expect tab.texts(css(".list li > div small")).map(line => line.first_bytes(9))
      == ["Version 3", "Version 1"]
  })
}

test "a chief sees each marshal's progress, and what a move leaves open" with test_tabs {
  play(() => {
    tab = river_walk().chief.open_tab("/people")
    expect tab.texts(css("td .name"))
      == ["Chief marshal", "Dev", "Hana", "Maggie", "Owen", "Priya", "Tom"]
    expect tab.texts(css("td:nth-child(3)")) == [
      "Nothing to answer", "0 of 2", "Nothing to answer", "Briefed", "Briefed", "3 of 4", "1 of 3",
    ]

    tab.type(css("input[type=search]"), "briefed")
    wait(1s)
    expect tab.texts(css("td .name")) == ["Maggie", "Owen"]
    tab.type(css("input[type=search]"), "questions open")
    wait(1s)
    expect tab.texts(css("td .name")) == ["Dev", "Priya", "Tom"]
    tab.click("Tom")
    expect tab.attribute(css("progress"), "value") == "1"
    expect tab.attribute(css("progress"), "max") == "3"
    expect tab.is_visible("1 of 3") and tab.is_visible("1 wrong try")
    move_by_menu(tab, "Tom", "Finish")
    tab.click("Move anyway")
    expect tab.texts(css(".notice h2, .notice dd"))
      == ["Moved to Finish", "Finish · Rugby club car park"]
    expect tab.texts(css(".list a")) == ["In an emergency", "When you can leave"]
    expect tab.texts(css(".list .badge")) == ["Passed", "To answer"]
  })
}

test "a chief withdraws a fact, and restores it" with test_tabs {
  play(() => {
    SmallWalk { chief, ann, water, .. } = small_walk()
    tab = chief.open_tab("/facts/{water}")
    tab.click("Withdraw")
    expect tab.has_text(css("dialog"), "will be asked to confirm that it no longer applies")
    tab.click("Cancel")
    expect still_open(ann) == ["Water", "Traffic"]
    for label in ["Withdraw", "Withdraw fact"] { tab.click(label) }
    expect tab.is_visible("No marshal needs this now") and still_open(ann) == ["Traffic"]
    expect tab.has_text(css("main"), "This fact is withdrawn")
    tab.click("All facts")
    expect tab.texts(css("td:nth-child(2)")) == ["Bridge", "Finish", "Withdrawn"]
    tab.click("Water")
    tab.click("Restore")
    expect not tab.has_text(css("main"), "This fact is withdrawn")
    expect tab.is_visible("Passed by 0 of 1") and still_open(ann) == ["Water", "Traffic"]
  })
}

test "wrong tries add up until a revision, which is put down to the chief who made it" {
  play(() => {
    SmallWalk { chief, ann, water, .. } = small_walk()
    for choice in ["Wrong", "Wrong", "Wrong", "Right"] {
      _ = ann.send(Server.briefing.answer(water, 1, choice))
    }

    expect chief.send(Server.results.summaries()).map(it => it.wrong_tries) == [3, 0, 0]
    reword(invited("bo", :chief).0, water, "At the pub.")
    expect chief.send(Server.results.summaries()).map(it => it.wrong_tries) == [0, 0, 0]
    expect chief.send(Server.results.of_fact(water)).history.map(it => it.author)
      == ["Chief marshal", "bo"]
  })
}

test "a chief is told if an address names no fact or marshal, and is shown the way back"
    with test_tabs {
  (path, message) = each(
    ("/facts/nonsense", "There's no such fact."),
    ("/people/nonsense", "There's no such marshal."),
  )
  play(() => {
    tab = crossing_walk().chief.open_tab(path)
    expect tab.texts(css("h1")) == [message]
    tab.click("Go to the first screen")
    expect tab.address() == "/readiness"
  })
}

test "only a chief sees the results" {
  play(() => {
    SmallWalk { ann, ann_id, water, .. } = small_walk()
    expect ann.send(Server.results.of_marshal(ann_id)) fails e and e.kind is :forbidden
    expect ann.send(Server.results.summaries()) fails e and e.kind is :forbidden
    expect ann.send(Server.results.of_fact(water)) fails e and e.kind is :forbidden
  })
}

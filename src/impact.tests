import test_tabs { css }
import server/scenarios { wait }
import ./briefing { SmallWalk, pass_all, small_walk }
import ./facts { withdraw }
import ./main { play }
import ./plan { Wording, wording_on }
import ./river_walk { RiverWalk, river_walk }

with scenarios

test "the editor says whom a revision would ask again, and which posts it would cost"
    with test_tabs {
  play(() => {
    walk = river_walk()
    tab = walk.chief.open_tab("/facts/{walk.emergency}/edit")
    wait(1s)
    expect tab.texts(css(".impact p")) == ["Nobody gets an extra question."]

    // Dev isn't named, since he has this question open already.
    tab.type("Fact", "Call 112.")
    wait(1s)
    expect tab.texts(css(".impact p")) == [
      "4 marshals will have to answer it: Maggie, Owen, Priya, Tom.",
      "2 posts won't be ready until then: Start line, Finish.",
    ]
    tab.click("Save")
    tab.click("Readiness")
    expect tab.is_visible("0 of 5 posts ready")
  })
}

test "a wider fact asks those who are new to it, a new one everybody, and a withdrawn one nobody" {
  play(() => {
    RiverWalk { chief, water, .. } = river_walk()
    wider = FactDetails { ..chief.send(Server.facts.one(water)).details, scope: :every_post }
    expect chief.send(Server.impact.of_saving(water, wider)).asked == ["Dev", "Maggie", "Owen"]
    expect chief.send(Server.impact.of_saving(none, wider)).asked.size == 5
    withdraw(chief, water)
    expect chief.send(Server.impact.of_saving(water, wider)).asked.is_empty()
  })
}

test "the longest fact can be previewed, but only by a chief" {
  play(() => {
    walk = small_walk()
    wording = Wording {
      ..wording_on("Water"),
      text: "💧".repeat(1_000),
      question: "💧".repeat(200),
    }

    preview = Server.impact.of_saving(none, FactDetails { wording, scope: :every_post })
    expect walk.chief.send(preview).asked == ["ann"]
    expect walk.ann.send(preview) fails e and e.kind is :forbidden
  })
}

test "the editor warns of a ready post that would be left with no facts" with test_tabs {
  play(() => {
    SmallWalk { chief, ann, water, traffic, .. } = small_walk()
    withdraw(chief, water)
    pass_all(ann)
    tab = chief.open_tab("/readiness")
    expect tab.texts(css(".route .badge")) == ["Ready", "No marshal"]
    tab.visit("/facts/{traffic}/edit")
    tab.press_in("Choose posts", "backspace")
    tab.type("Choose posts", "Finish")
    tab.click(css("[role=option]", text: "Finish"))
    wait(1s)
    expect tab.texts(css(".impact p")) == [
      "Nobody gets an extra question.",
      "1 post will have no facts, and so won't be ready: Bridge.",
    ]
    tab.click("Save")
    tab.click("Readiness")
    expect tab.texts(css(".route .badge")) == ["No facts", "No marshal"]
  })
}

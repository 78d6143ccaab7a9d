import calls { Edit }
import test_tabs { BrowserTab, css, open_blank_tab }
import server/scenarios { TestClient, anonymous, becomes_true, wait }
import ./helpers {
  change_fact, change_post, id_of, is_briefed, move_marshal, notices_of, pass_all, reword,
  sign_in_by_form, still_open, try_move, withdraw, write_fact,
}
import ./main { play }
import ./plan { Wording }
import ./walks { CrossingWalk, crossing_walk }

with scenarios

fn answers_for(marshal: TestClient) -> List<Text?> {
  marshal.send(Server.card.mine()).entries.map(it => it.answer)
}

test "a card gives an answer only once its own marshal has given it, even if they're a chief" {
  is_chief = each(false, true)
  play(() => {
    CrossingWalk { chief, flo, crossing, traffic, .. } = crossing_walk()
    marshal = if is_chief { chief } else { flo.client }
    move_marshal(chief, if is_chief { id_of(chief, "chief") } else { flo.id }, crossing)
    expect answers_for(marshal) == [none, none]
    expect not marshal.send(Server.briefing.answer(traffic, 1, "In any gap"))
    expect answers_for(marshal) == [none, none]
    expect marshal.send(Server.briefing.answer(traffic, 1, "On the green man"))
    expect answers_for(marshal) == [none, some("On the green man")]
  })
}

test "a revision takes the answer off the card until it's passed, even if it's the same answer" {
  play(() => {
    CrossingWalk { chief, ann, traffic, .. } = crossing_walk()
    reword(chief, traffic, "The lights are slow.")
    expect ann.client.send(Server.card.mine()).entries[1].text == "The lights are slow."
    expect answers_for(ann.client) == [some("999"), none]
    pass_all(chief, ann.client)
    expect answers_for(ann.client) == [some("999"), some("On the green man")]
  })
}

test "a card's time is the minute in which it was read" {
  play(() => {
    ann = crossing_walk().ann.client
    wait(2h + 5m)
    first = ann.send(Server.card.mine())
    expect "{first.as_of}" == "2027-03-01T11:05:00.000Z"
    wait(1s)
    expect ann.send(Server.card.mine()) == first
    wait(1m)
    expect ann.send(Server.card.mine()).as_of == first.as_of + 1m
  })
}

test "someone with no post gets no facts, and a visitor gets no card" {
  play(() => {
    CrossingWalk { chief, flo, ann, .. } = crossing_walk()
    move_marshal(chief, ann.id, none)
    for client in [chief, flo.client, ann.client] {
      card = client.send(Server.card.mine())
      expect card.post is none and card.entries.is_empty() and not card.has_notice
    }

    expect anonymous().send(Server.card.mine()) fails e and e.kind is :signed_out
  })
}

// ## Through the page

const notice_line = "You have a notice to confirm on your briefing."
const as_of_line = "As of Mar 1, 2027, 9:00 AM. Check your briefing before you set off."

const emergency_lines: List<Text> = [
  "Emergency",
  "Ring for an ambulance before anyone else.",
  "Whom do you ring first?",
  "999",
]

fn lines(tab: BrowserTab) -> List<Text> { tab.texts(css("main h1, main h2, main p")) }

test "a marshal opens their card from their briefing, and it has just their own post's facts"
    with test_tabs {
  play(() => {
    CrossingWalk { ann, cy, .. } = crossing_walk()
    tab = ann.client.open_tab("/briefing")
    tab.click("Pocket card")
    expect lines(tab)
      == ["Ann", "Crossing", "Phone box", as_of_line] + emergency_lines + [
        "Traffic",
        "Hold walkers until the lights change.",
        "When do walkers cross?",
        "On the green man",
      ]

    tab.click("Your briefing")
    expect tab.is_visible("You're fully briefed")
    expect lines(cy.client.open_tab("/card")) == ["Cy", "Start", as_of_line] + emergency_lines
  })
}

test "a card has a revision's words at once, and its answer once that's passed" with test_tabs {
  play(() => {
    CrossingWalk { chief, ann, traffic, .. } = crossing_walk()
    change_fact(chief, traffic, fact => {
      fact.wording.text = "The lights are out."
      fact.wording.right_answer = "When you wave them on"
    })

    tab = ann.client.open_tab("/card")
    revised: List<Text> = ["Traffic", "The lights are out.", "When do walkers cross?"]
    expect lines(tab)[8..]
      == revised + ["Pass this question on your briefing to have its answer on your card."]
    for hidden in ["wave them on", "green man", "In any gap", "The chief\"", "Medals"] {
      expect not tab.received_text().contains(hidden)
    }

    for is_printing in [true, false] { tab.set_printing(is_printing) }
    expect still_open(ann.client) == ["Traffic"]
    pass_all(chief, ann.client)
    tab.reload()
    expect lines(tab)[8..] == revised + ["When you wave them on"]
  })
}

test "an open card follows a withdrawal, and mentions the notice until it's confirmed"
    with test_tabs {
  play(() => {
    CrossingWalk { chief, ann, traffic, .. } = crossing_walk()
    tab = ann.client.open_tab("/card")
    withdraw(chief, traffic)
    expect becomes_true(5s, () => not tab.is_visible("Traffic"))
    rest: List<Text> = ["Ann", "Crossing", "Phone box", as_of_line] + emergency_lines
    expect lines(tab) == [notice_line] + rest
    tab.reload()
    expect lines(tab) == [notice_line] + rest
    for is_printing in [true, false] { tab.set_printing(is_printing) }
    expect notices_of(ann.client).size == 1 and not is_briefed(ann.client)
    tab.click("Your briefing")
    tab.click("Confirm: No longer applies: Traffic")
    tab.click("Pocket card")
    expect lines(tab) == rest
  })
}

test "the card of someone who is moved is for their new post, and mentions the notice"
    with test_tabs {
  play(() => {
    CrossingWalk { chief, ed, start, .. } = crossing_walk()
    tab = ed.client.open_tab("/card")
    expect tab.is_visible("Medals") and try_move(chief, ed.id, start) == "Finish"
    move_marshal(chief, ed.id, start)
    expect becomes_true(5s, () => tab.is_visible("Start"))
    expect lines(tab) == [notice_line, "Ed", "Start", as_of_line] + emergency_lines
  })
}

test "a card says if there's no post, or nothing to read at it" with test_tabs {
  play(() => {
    CrossingWalk { chief, flo, cy, emergency, .. } = crossing_walk()
    tab = flo.client.open_tab("/briefing")
    expect not tab.is_visible("Pocket card")
    tab.visit("/card")
    expect tab.texts(css("h1, h2")) == ["You have no post yet"]
    withdraw(chief, emergency)
    other = cy.client.open_tab("/briefing")
    other.click("Pocket card")
    expect lines(other) == [notice_line, "Cy", "Start", as_of_line, "There's nothing to read yet."]
  })
}

test "a visitor is asked to sign in, and then has their card in their own time zone"
    with test_tabs {
  play(() => {
    _ = crossing_walk()
    tab = open_blank_tab()
    tab.set_time_zone("America/Los_Angeles")
    tab.visit("/card")
    expect tab.is_visible("Sign in") and not tab.is_visible("Emergency")
    sign_in_by_form(tab, "Cy", "a-password")
    expect tab.is_visible("Emergency") and tab.has_text(css(".as-of"), "Mar 1, 2027, 1:00 AM")
  })
}

test "a chief who holds a post has a card like anyone else's" with test_tabs {
  play(() => {
    CrossingWalk { chief, start, .. } = crossing_walk()
    move_marshal(chief, id_of(chief, "chief"), start)
    pass_all(chief, chief)
    tab = chief.open_tab("/briefing")
    tab.click("Pocket card")
    expect lines(tab) == ["Zoe", "Start", as_of_line] + emergency_lines
  })
}

test "a card's time moves on only while the server can vouch for it" with test_tabs {
  play(() => {
    CrossingWalk { chief, ann, traffic, .. } = crossing_walk()
    tab = ann.client.open_tab("/card")
    wait(2m + 10s)
    expect tab.has_text(css(".as-of"), "9:02 AM")
    tab.set_network(:offline)
    wait(1m)
    withdraw(chief, traffic)
    wait(2m)
    expect tab.has_text(css(".as-of"), "9:02 AM") and tab.is_visible("Traffic")
    tab.set_network(:ok)
    expect becomes_true(40s, () => tab.has_text(css(".as-of"), "9:05 AM"))
    expect not tab.is_visible("Traffic")
  })
}

test "a long card is whole, fits a phone, and prints with nothing to press" with test_tabs {
  set_time_limit(120s)
  play(() => {
    CrossingWalk { chief, ann, crossing, .. } = crossing_walk()
    var expected: List<Text> = []
    for i in 10..22 {
      // Every other fact has nowhere for a line to break.
      text = "{i}" + if i % 2 == 0 { "W".repeat(998) } else { " walk".repeat(199) + "..." }
      (question, right_answer) = ("Q".repeat(200), "A".repeat(120))
      wording = Wording { heading: "Fact {i}", text, question, right_answer, wrong_answers: ["No"] }
      _ = write_fact(chief, :chosen([crossing]), wording)
      expected += ["Fact {i}", text, question, right_answer]
    }

    pass_all(chief, ann.client)
    change_post(chief, crossing, post => { post.landmark = "L".repeat(160) })
    tab = ann.client.open_tab("/card")
    tab.resize(320, 640)
    on_screen = lines(tab)
    expect on_screen[0] == notice_line and on_screen[13..] == expected
    expect tab.texts(css("h2"))[..2] == ["Emergency", "Traffic"]
    expect not tab.overflows_horizontally(css("html, main, article"))

    // This brings up Stet's own message, which has a button.
    tab.set_network(:offline)
    expect becomes_true(5m, () => tab.is_visible("Dismiss"))
    tab.set_printing(true)
    expect lines(tab) == on_screen and tab.texts(css("a, button, nav")).is_empty()
    expect not tab.overflows_horizontally(css("html, main, article"))
    (page, last) = (tab.bounding_box(css("html")), tab.bounding_box(css("article:last-child")))
    expect last.y + last.height <= page.y + page.height
  })
}

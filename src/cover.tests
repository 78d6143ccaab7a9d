import test_tabs { BrowserTab, css }
import server/scenarios { TestClient, becomes_true, wait }
import ./briefing
import ./helpers {
  add_post, changes_for, confirm_all, disable, email_of, id_of, is_briefed, move_marshal, moved_to,
  notices_of, pass_all, posting_of, readiness_of, score, set_needed, signed_in, withdraw,
}
import ./main { play }
import ./people
import ./walks { CrossingWalk, busy_crossing_walk }

with scenarios

fn candidates_for(chief: TestClient, post_id: Str) -> List<Candidate> {
  chief.send(Server.cover.for_post(post_id)).candidates
}

fn spare_names(chief: TestClient, post_id: Str) -> List<Text> {
  candidates_for(chief, post_id).filter(it => it.is_spare).map(it => it.name)
}

fn move_here(tab: BrowserTab, name: Str) { tab.click("Move here: {name}, {email_of(name)}") }

test "a chief finds cover for a drop-out, and the post is ready once he has caught up"
    with test_tabs {
  play(() => {
    walk = busy_crossing_walk()
    disable(walk.chief, "Bo")
    tab = walk.chief.open_tab("/readiness")
    tab.click("Find cover for Crossing")
    expect tab.is_visible("1 briefed of 2 needed") and tab.is_visible("Needs 1 more person")
    expect tab.texts(css("td .name")) == ["Cy", "Di", "Flo", "Zoe", "Gus", "Ed"]
    expect tab.texts(css("td small"))
      == ["cy", "di", "flo", "chief", "gus", "ed"].map(it => email_of(it))
    expect tab.texts(css("td .badge"))
      == ["Spare", "Spare", "Spare", "Spare", "Spare", "Invited", "Not spare"]
    expect tab.texts(css("td:nth-child(2)"))
      == ["Start", "Start", "No post", "No post", "No post", "Finish"]
    expect tab.texts(css("td:nth-child(3)")) == ["1", "1", "2", "2", "2", "1"]
    expect tab.texts(css("td:nth-child(4)")) == ["1", "1", "0", "0", "0", "1"]

    move_here(tab, "Cy")
    expect tab.address() == "/readiness" and tab.is_visible("Cy is now at Crossing.")
    expect readiness_of(walk.chief, walk.start) == :ready
    expect spare_names(walk.chief, walk.crossing) == ["Flo", "Zoe", "Gus"]
    cy = walk.cy.client
    expect score(cy) == (1, 2) and changes_for(cy) == [moved_to("Crossing", "Phone box")]
    pass_all(walk.chief, cy)
    expect readiness_of(walk.chief, walk.crossing) == :needs_briefed(1)
    confirm_all(cy)
    expect readiness_of(walk.chief, walk.crossing) == :ready
  })
}

test "cover from someone who has never had a post needs only their answers" with test_tabs {
  play(() => {
    walk = busy_crossing_walk()
    disable(walk.chief, "Bo")
    move_here(walk.chief.open_tab("/readiness/{walk.crossing}"), "Flo")
    expect notices_of(walk.flo.client).is_empty() and score(walk.flo.client) == (0, 2)
    pass_all(walk.chief, walk.flo.client)
    expect readiness_of(walk.chief, walk.crossing) == :ready
  })
}

test "a screen that's behind on who is spare still brings the warning" with test_tabs {
  play(() => {
    CrossingWalk { chief, cy, di, start, crossing, finish, .. } = busy_crossing_walk()
    one = chief.open_tab("/readiness/{finish}")
    other = chief.open_tab("/readiness/{crossing}", browser: "phone")
    other.set_network(:late_request(2s))
    expect other.texts(css("td .badge"))[..2] == ["Spare", "Spare"]
    move_here(other, "Di")
    move_here(one, "Cy")
    other.set_network(:ok)
    expect becomes_true(15s, () => other.is_visible("That would leave Start short."))
    expect [cy, di].map(it => posting_of(chief, it.id).post_id) == [some(finish), some(start)]
    other.click("Move anyway")
    expect posting_of(chief, di.id).post_id == crossing and other.address() == "/readiness"
  })
}

test "a chief who cancels the warning stays on the list" with test_tabs {
  play(() => {
    CrossingWalk { chief, ed, start, finish, .. } = busy_crossing_walk()
    tab = chief.open_tab("/readiness/{start}")
    move_here(tab, "Ed")
    tab.click("Cancel")
    expect tab.is_visible("Cover for Start") and posting_of(chief, ed.id).post_id == finish
  })
}

test "a move goes ahead even if its row has dropped to the next page" with test_tabs {
  play(() => {
    CrossingWalk { chief, cy, di, crossing, finish, .. } = busy_crossing_walk()
    for i in 0..25 {
      chief.send(Server.people.invite("x{i}", "x{i}@example.com", :marshal))
    }

    tab = chief.open_tab("/readiness/{crossing}")
    tab.set_network(:late_request(2s))
    move_here(tab, "Di")
    move_marshal(chief, cy.id, finish)
    tab.set_network(:ok)
    wait(15s)
    expect not tab.is_visible("di@example.com")
    tab.click("Move anyway")
    expect posting_of(chief, di.id).post_id == crossing and tab.address() == "/readiness"
  })
}

test "the list counts the notices that wait at the post, and one for the move" {
  play(() => {
    CrossingWalk { chief, ann, crossing, traffic, .. } = busy_crossing_walk()
    withdraw(chief, traffic)
    move_marshal(chief, ann.id, none)
    first = copy candidates_for(chief, crossing)[0]
    expect (first.name, first.questions, first.notices) == ("Ann", 0, 2)
  })
}

test "a post that's waiting on a briefing can spare only those who aren't briefed" {
  play(() => {
    CrossingWalk { chief, flo, start, finish, .. } = busy_crossing_walk()
    gus_id = id_of(chief, "Gus")
    for id in [flo.id, gus_id] { move_marshal(chief, id, finish) }
    set_needed(chief, finish, 2)
    expect spare_names(chief, start) == ["Flo", "Zoe", "Gus"]
    move_marshal(chief, gus_id, start)
    expect spare_names(chief, start) == ["Zoe"]
  })
}

test "people who tie are listed by name ignoring case, and then by address" {
  play(() => {
    chief = signed_in("chief")
    for (name, login) in [("éva", "e2"), ("Zed", "a"), ("Éva", "e1"), ("al", "z"), ("Al", "y")] {
      chief.send(Server.people.invite(name, email_of(login), :marshal))
    }

    expect candidates_for(chief, add_post(chief, "Start")).map(it => it.email)
      == ["chief", "y", "z", "a", "e1", "e2"].map(it => email_of(it))
  })
}

test "the list says if there's nobody else, or if the post has gone" with test_tabs {
  play(() => {
    chief = signed_in("chief")
    start = add_post(chief, "Start")
    move_marshal(chief, id_of(chief, "chief"), start)
    expect chief.open_tab("/readiness/{start}").is_visible("There's nobody else to move here.")
    expect chief.open_tab("/readiness/gone").is_visible("That post has been removed.")
  })
}

test "a marshal is refused the list, and her briefing says nothing of the others at her post" {
  play(() => {
    walk = busy_crossing_walk()
    ann = walk.ann.client
    expect ann.send(Server.cover.for_post(walk.crossing)) fails e and e.kind is :forbidden
    before = ann.send(Server.briefing.mine())
    for to in [none, some(walk.crossing)] { move_marshal(walk.chief, id_of(walk.chief, "Bo"), to) }
    expect not is_briefed(signed_in("Bo")) and ann.send(Server.briefing.mine()) == before
  })
}

test "on a phone, no message covers the navigation" with test_tabs {
  set_time_limit(120s)
  width = each(320, 768)  // 768 is the widest window that has it at the bottom.
  play(() => {
    CrossingWalk { chief, crossing, finish, .. } = busy_crossing_walk()
    move_marshal(chief, id_of(chief, "chief"), finish)
    tab = chief.open_tab("/readiness/{crossing}")
    tab.resize(width, 640)
    move_here(tab, "Cy")
    for link in ["Facts", "Posts", "Marshals", "My post", "Readiness"] {
      expect tab.is_visible("Cy is now at Crossing.") and is_above_nav(tab, css(".toasts"))
      tab.click(link)
      expect tab.texts(css("header nav [aria-current]")) == [link]
    }

    tab.set_network(:offline)
    expect becomes_true(5m, () => tab.is_visible("Dismiss") and not tab.is_visible(css(".toast")))
    expect is_above_nav(tab, css("#notices"))
  })
}

fn is_above_nav(tab: BrowserTab, target: Str) -> Bool {
  message = tab.bounding_box(target)
  message.y >= 0.0 and message.y + message.height <= tab.bounding_box(css("header nav")).y
}

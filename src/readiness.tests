import calls
import test_tabs { css }
import server/scenarios { TestClient, becomes_true }
import ./briefing
import ./helpers {
  add_fact, confirm_all, disable, id_of, invited, joined, move_by_menu, move_marshal, pass_all,
  readiness_of, reword, set_needed, signed_in, withdraw,
}
import ./main { play }
import ./people
import ./walks { SmallWalk, busy_crossing_walk, river_walk, small_walk }

with scenarios

fn readiness_of_posts(chief: TestClient) -> List<Readiness> {
  chief.send(Server.readiness.board()).map(post => post.readiness)
}

test "a post stops being ready when its only briefed marshal stops being one" {
  play(() => {
    SmallWalk { chief, ann, ann_id, finish, traffic, .. } = small_walk()
    expect readiness_of_posts(chief) == [:needs_briefed(1), :no_marshal]
    pass_all(chief, ann)
    expect readiness_of_posts(chief) == [:ready, :no_marshal]
    reword(chief, traffic, "The road is open.")
    expect readiness_of_posts(chief) == [:needs_briefed(1), :no_marshal]
    pass_all(chief, ann)
    move_marshal(chief, ann_id, finish)
    expect readiness_of_posts(chief) == [:no_marshal, :needs_briefed(1)]
    pass_all(chief, ann)
    confirm_all(ann)
    expect readiness_of_posts(chief) == [:no_marshal, :ready]
    _ = add_fact(chief, "Dogs")
    expect readiness_of_posts(chief) == [:no_marshal, :needs_briefed(1)]
    pass_all(chief, ann)
    _ = chief.send(Server.people.set_disabled(ann_id, true))
    expect readiness_of_posts(chief) == [:no_marshal, :no_marshal]
  })
}

test "a post is ready just when it has as many briefed as it needs, and a new number is no notice" {
  play(() => {
    walk = busy_crossing_walk()
    expect readiness_of_posts(walk.chief) == [:ready, :ready, :ready]
    set_needed(walk.chief, walk.start, 3)
    expect readiness_of(walk.chief, walk.start) == :needs_people(1)
    set_needed(walk.chief, walk.start, 2)
    expect readiness_of(walk.chief, walk.start) == :ready
    expect walk.chief.send(Server.people.list()).all(person => person.progress.notices == 0)
  })
}

test "the board counts who is briefed, and gives the first reason that applies" with test_tabs {
  play(() => {
    walk = busy_crossing_walk()
    disable(walk.chief, "Bo")
    set_needed(walk.chief, walk.start, 4)
    for id in [walk.flo.id, id_of(walk.chief, "Gus")] { move_marshal(walk.chief, id, walk.finish) }
    set_needed(walk.chief, walk.finish, 2)
    tab = walk.chief.open_tab("/readiness")
    expect tab.texts(css(".briefed-count"))
      == ["2 briefed of 4 needed", "1 briefed of 2 needed", "1 briefed of 2 needed"]
    expect tab.texts(css(".route .badge"))
      == ["Needs 2 more people", "Needs 1 more person", "1 more must be briefed"]
    expect tab.is_visible("0 of 3 posts ready")
  })
}

test "having no marshal comes before having no facts, and that before needing more people" {
  play(() => {
    SmallWalk { chief, bridge, finish, water, traffic, medals, .. } = small_walk()
    for id in [bridge, finish] { set_needed(chief, id, 3) }
    expect readiness_of_posts(chief) == [:needs_people(2), :no_marshal]
    for id in [water, traffic, medals] { withdraw(chief, id) }
    expect readiness_of_posts(chief) == [:no_facts, :no_marshal]
  })
}

test "a post with no facts isn't ready" {
  play(() => {
    SmallWalk { chief, ann, water, traffic, .. } = small_walk()
    pass_all(chief, ann)
    for id in [water, traffic] { withdraw(chief, id) }
    expect readiness_of_posts(chief) == [:no_facts, :no_marshal]
  })
}

test "the board shows each post's readiness, and follows the marshals' answers" with test_tabs {
  play(() => {
    walk = river_walk()
    tab = walk.chief.open_tab("/")
    expect tab.texts(css("h1")) == ["2 of 5 posts ready"]
    expect tab.texts(css(".stats dd")) == ["2 of 5", "5", "1"]
    expect tab.texts(css(".route h2"))
      == ["Start line", "Mill Lane crossing", "Iffley Lock", "Cow field gate", "Finish"]
    expect tab.texts(css(".route .badge"))
      == ["Ready", "1 more must be briefed", "1 more must be briefed", "No marshal", "Ready"]
    expect tab.texts(css(".route > .is-ready h2")) == ["Start line", "Finish"]
    expect tab.texts(css(".marker")) == ["", "2", "3", "4", ""]
    expect tab.count(css(".strip .is-ready")) == 2
    expect tab.texts(css(".crew .grow")) == ["Dev", "Maggie", "Priya", "Tom", "Owen"]
    expect tab.texts(css(".crew .tally")) == ["0 of 2", "Briefed", "3 of 4", "1 of 3", "Briefed"]
    expect tab.texts(css(".waiting .name")) == ["Hana"]

    expect walk.priya.send(Server.briefing.answer(walk.water, 2, "The scout hut"))
    expect becomes_true(15s, () => tab.is_visible("3 of 5 posts ready"))
    move_by_menu(tab, "Hana", "Cow field gate")
    expect tab.texts(css(".stats dd")) == ["3 of 6", "6", "0"]
  })
}

test "the board counts a post with no facts as neither ready nor empty" with test_tabs {
  play(() => {
    SmallWalk { chief, water, traffic, .. } = small_walk()
    for id in [water, traffic] { withdraw(chief, id) }
    tab = chief.open_tab("/")
    expect tab.texts(css("h1")) == ["0 of 2 posts ready"]
    expect tab.texts(css(".stats dd")) == ["0 of 1", "0", "1"]
    tab.click("ann")
    expect tab.texts(css("h1")) == ["ann"] and tab.is_visible("Their post has no facts")
  })
}

test "someone who is disabled isn't listed as waiting for a post" with test_tabs {
  play(() => {
    (chief, (_, bo_id), _) = (small_walk().chief, invited("bo"), invited("cy"))
    _ = chief.send(Server.people.set_disabled(bo_id, true))
    expect chief.open_tab("/").texts(css(".waiting .name")) == ["cy"]
  })
}

test "a stranger who takes a volunteer's name is told apart in the waiting list" with test_tabs {
  play(() => {
    (chief, _) = (small_walk().chief, invited("hana"))
    _ = joined("eve").send(Server.account.rename(calls.Edit.of("eve", "hana")))
    expect chief.open_tab("/").texts(css(".waiting small"))
      == ["hana@example.com", "eve@example.com"]
  })
}

test "a new chief is shown where to begin" with test_tabs {
  play(() => {
    tab = signed_in("chief").open_tab("/")
    tab.click("Add the posts")
    expect tab.address() == "/posts"
  })
}

test "a marshal can't see the board" with test_tabs {
  play(() => {
    ann = small_walk().ann
    expect ann.send(Server.readiness.board()) fails e and e.kind is :forbidden
    expect ann.open_tab("/readiness").is_visible("Only a chief marshal can see this.")
  })
}

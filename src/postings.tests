import tasks
import test_tabs { BrowserTab, css }
import server/scenarios { TestClient, wait }
import ./helpers {
  add_post, changes_for, id_of, invited, move_by_menu, move_marshal, moved_to, notices_of,
  posting_of, readiness_of, set_needed, signed_in, try_move,
}
import ./main { play }
import ./people
import ./posts
import ./results
import ./walks { CrossingWalk, SmallWalk, busy_crossing_walk, small_walk }

with scenarios

test "a chief gives a marshal a post, moves them, and takes them off it" with test_tabs {
  play(() => {
    (chief, (_, ann_id)) = (signed_in("chief"), invited("ann"))
    (start, bridge) = (add_post(chief, "Start"), add_post(chief, "Bridge"))
    tab = chief.open_tab("/people")
    for (label, expected) in [("Bridge", some(bridge)), ("Start", some(start)), ("No post", none)] {
      move_by_menu(tab, "ann", label)
      if label != "Bridge" { tab.click("Move anyway") }
      expect posting_of(chief, ann_id).post_id == expected
      expect tab.texts("Post for ann") == [label]
      tab.click("Post for ann")
      expect tab.texts(css("[role=menuitemradio][aria-checked=true]")) == [label]
      tab.press("escape")
    }
  })
}

// People choose their own names, and only their address is confirmed.
test "any screen that can give someone a post shows their address" with test_tabs {
  set_time_limit(2m)
  (which_screen, has_post) = (each(0..6), each(false, true))
  play(() => {
    SmallWalk { chief, ann_id, water, .. } = small_walk()
    if not has_post { move_marshal(chief, ann_id, none) }
    screens: List<Text> = [
      "/people/{ann_id}",
      "/people",
      "/readiness",
      "/posts",
      "/facts",
      "/facts/{water}",
    ]
    tab = chief.open_tab(screens[which_screen])
    expect tab.is_visible("ann@example.com") or not tab.is_visible("Post for ann")
  })
}

test "a move from a screen that's behind doesn't undo a newer one" {
  play(() => {
    (chief, (_, ann_id)) = (signed_in("chief"), invited("ann"))
    seen = posting_of(chief, ann_id)
    move_marshal(chief, ann_id, add_post(chief, "Bridge"))
    expect chief.send(Server.postings.move(Seen.of(seen), add_post(chief, "Start"), none)) fails e
      and e.message.starts_with("Someone has just moved this marshal.")
  })
}

test "a post can't be removed while someone stands there, or be given out afterward" {
  play(() => {
    (chief, (_, ann_id)) = (signed_in("chief"), invited("ann"))
    bridge = add_post(chief, "Bridge")
    removal = Server.posts.remove(Seen.of(chief.send(Server.posts.list())[0]))
    move_marshal(chief, ann_id, bridge)
    expect chief.send(removal) fails e
      and e.message == "Move this post's marshals to another first."
    move_marshal(chief, ann_id, none)
    chief.send(removal)
    expect move_marshal(chief, ann_id, bridge) fails e
      and e.message == "That post has been removed."
  })
}

test "someone who is disabled, or whose invitation is withdrawn, leaves their post" {
  play(() => {
    (chief, (_, ann_id)) = (signed_in("chief"), invited("ann"))
    chief.send(Server.people.invite("bo", "bo@example.com", :marshal))
    (bridge, bo_id) = (add_post(chief, "Bridge"), id_of(chief, "bo"))
    for id in [ann_id, bo_id] { move_marshal(chief, id, bridge) }
    _ = chief.send(Server.people.set_disabled(ann_id, true))
    chief.send(Server.people.withdraw(bo_id))
    expect move_marshal(chief, ann_id, bridge) fails e and e.message.contains("disabled")
    chief.send(Server.posts.remove(Seen.of(chief.send(Server.posts.list())[0])))
  })
}

test "a marshal can't choose their own post" {
  play(() => {
    (chief, (ann, ann_id)) = (signed_in("chief"), invited("ann"))
    moving =
      Server.postings.move(Seen.of(posting_of(chief, ann_id)), add_post(chief, "Start"), none)
    expect ann.send(moving) fails e and e.kind is :forbidden
  })
}

// ## The warning

test "a chief is warned about the post that a move would leave short, and can cancel"
    with test_tabs {
  (is_own_screen, to) = (each(false, true), each("Start", "No post"))
  play(() => {
    CrossingWalk { chief, ed, start, finish, .. } = busy_crossing_walk()
    tab = chief.open_tab(if is_own_screen { "/people/{ed.id}" } else { "/people" })
    move_by_menu(tab, "Ed", "Finish")
    expect tab.count(css("dialog")) == 0
    move_by_menu(tab, "Ed", to)
    expect tab.has_text(css("dialog"), "That would leave Finish short.")
    expect not tab.is_visible("Dismiss")
    tab.click("Cancel")
    expect posting_of(chief, ed.id).post_id == finish and notices_of(ed.client).is_empty()

    move_by_menu(tab, "Ed", to)
    tab.click("Move anyway")
    expect posting_of(chief, ed.id).post_id == if to == "Start" { some(start) } else { none }
    move_by_menu(tab, "Ed", "Finish")
    expect tab.count(css("dialog")) == 0 and changes_for(ed.client) == [moved_to("Finish")]
  })
}

test "a post can spare those who aren't briefed, until it would have too few people" {
  play(() => {
    CrossingWalk { chief, ed, flo, start, finish, .. } = busy_crossing_walk()
    gus_id = id_of(chief, "Gus")
    for id in [flo.id, gus_id] { expect try_move(chief, id, finish) is none }
    set_needed(chief, finish, 2)
    expect chief.send(Server.people.list()).all(person => person.progress.notices == 0)
    expect try_move(chief, ed.id, start) == "Finish"
    expect try_move(chief, gus_id, start) is none
    expect chief.send(Server.results.of_marshal(gus_id)).briefing.progress.notices == 1
    expect try_move(chief, flo.id, start) == "Finish"
  })
}

test "a warning about one post doesn't do for another" {
  play(() => {
    CrossingWalk { chief, ed, start, crossing, .. } = busy_crossing_walk()
    seen = Seen.of(posting_of(chief, ed.id))
    expect chief.send(Server.postings.move(seen, start, each(start, crossing)))?.post_name
      == "Finish"
    expect posting_of(chief, ed.id) == seen.value
  })
}

test "going ahead moves nobody who has been moved while the warning was open" with test_tabs {
  play(() => {
    CrossingWalk { chief, ann, finish, .. } = busy_crossing_walk()
    tab = chief.open_tab("/people")
    move_by_menu(tab, "Ann", "Start")
    move_marshal(chief, ann.id, finish)
    wait(15s)
    tab.click("Move anyway")
    expect tab.has_text(css("body"), "That wasn't saved, because this has changed")
    expect posting_of(chief, ann.id).post_id == finish
  })
}

test "of two moves at once that would empty a post, one is made and one is warned" {
  play(() => {
    walk = busy_crossing_walk()
    moves = [walk.cy, walk.di].map(it => {
      Server.postings.move(Seen.of(posting_of(walk.chief, it.id)), walk.finish, none)
    })

    warnings = simulate(only: [], () => tasks.map_index(2, i => walk.chief.send(moves[i])))
    expect warnings.filter_map(warning => warning?.post_name) == ["Start"]
    expect readiness_of(walk.chief, walk.start) == :ready
  })
}

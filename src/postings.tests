import test_tabs { css }
import server/scenarios { TestClient }
import ./account { signed_in }
import ./briefing { SmallWalk, small_walk }
import ./main { play }
import ./people { id_of, invited }
import ./posts { add_post }

with scenarios

fn posting_of(chief: TestClient, marshal_id: Str) -> Posting {
  everyone = chief.send(Server.people.list())
  (everyone.first_where(person => person.id == marshal_id) else panic("not listed")).posting
}

pub fn move_marshal(chief: TestClient, marshal_id: Str, to: Text?) {
  chief.send(Server.postings.move(Seen.of(posting_of(chief, marshal_id)), to))
}

test "a chief gives a marshal a post, moves them, and takes them off it" with test_tabs {
  play(() => {
    (chief, (_, ann_id)) = (signed_in("chief"), invited("ann"))
    (start, bridge) = (add_post(chief, "Start"), add_post(chief, "Bridge"))
    tab = chief.open_tab("/people")
    for (label, expected) in [("Bridge", some(bridge)), ("Start", some(start)), ("No post", none)] {
      tab.click("Post for ann")
      tab.click(css("[role=menuitemradio]", text: label))
      expect posting_of(chief, ann_id).post_id == expected
      expect tab.texts("Post for ann") == [label]
      tab.click("Post for ann")
      expect tab.texts(css("[role=menuitemradio][aria-checked=true]")) == [label]
      tab.press("escape")
    }
  })
}

// People choose their own names, and only their address is confirmed.
test "any screen that can give someone a post shows their address" with test_tabs {
  set_time_limit(2m)
  (which_screen, has_post) = (each(0..6), each(false, true))
  play(() => {
    SmallWalk { chief, ann_id, water, .. } = small_walk()
    if not has_post { move_marshal(chief, ann_id, none) }
    screens: List<Text> = [
      "/people/{ann_id}",
      "/people",
      "/readiness",
      "/posts",
      "/facts",
      "/facts/{water}",
    ]
    tab = chief.open_tab(screens[which_screen])
    expect tab.is_visible("ann@example.com") or not tab.is_visible("Post for ann")
  })
}

test "a move from a screen that's behind doesn't undo a newer one" {
  play(() => {
    (chief, (_, ann_id)) = (signed_in("chief"), invited("ann"))
    seen = posting_of(chief, ann_id)
    move_marshal(chief, ann_id, add_post(chief, "Bridge"))
    expect chief.send(Server.postings.move(Seen.of(seen), add_post(chief, "Start"))) fails e
      and e.message.starts_with("Someone has just moved this marshal.")
  })
}

test "a post can't be removed while someone stands there, or be given out afterward" {
  play(() => {
    (chief, (_, ann_id)) = (signed_in("chief"), invited("ann"))
    bridge = add_post(chief, "Bridge")
    removal = Server.posts.remove(Seen.of(chief.send(Server.posts.list())[0]))
    move_marshal(chief, ann_id, bridge)
    expect chief.send(removal) fails e
      and e.message == "Move this post's marshals to another first."
    move_marshal(chief, ann_id, none)
    chief.send(removal)
    expect move_marshal(chief, ann_id, bridge) fails e
      and e.message == "That post has been removed."
  })
}

test "someone who is disabled, or whose invitation is withdrawn, leaves their post" {
  play(() => {
    (chief, (_, ann_id)) = (signed_in("chief"), invited("ann"))
    chief.send(Server.people.invite("bo", "bo@example.com", :marshal))
    (bridge, bo_id) = (add_post(chief, "Bridge"), id_of(chief, "bo"))
    for id in [ann_id, bo_id] { move_marshal(chief, id, bridge) }
    _ = chief.send(Server.people.set_disabled(ann_id, true))
    chief.send(Server.people.withdraw(bo_id))
    expect move_marshal(chief, ann_id, bridge) fails e and e.message.contains("disabled")
    chief.send(Server.posts.remove(Seen.of(chief.send(Server.posts.list())[0])))
  })
}

test "a marshal can't choose their own post" {
  play(() => {
    (chief, (ann, ann_id)) = (signed_in("chief"), invited("ann"))
    moving = Server.postings.move(Seen.of(posting_of(chief, ann_id)), add_post(chief, "Start"))
    expect ann.send(moving) fails e and e.kind is :forbidden
  })
}

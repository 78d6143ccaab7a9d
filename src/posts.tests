import test_tabs { css }
import server/scenarios { TestClient, anonymous, wait }
import ./helpers { add_post, joined, signed_in }
import ./main { play }

with scenarios

fn numbers(chief: TestClient) -> List<Int> {
  chief.send(Server.posts.list()).map(post => Int(post.details.needed))
}

test "a post needs 1 unless the chief gives it a whole number up to 20" with test_tabs {
  refused = each("0", "21", "1.5")
  play(() => {
    chief = signed_in("chief")
    tab = chief.open_tab("/posts")
    tab.type("Name", "Start")
    tab.click("Add post")
    tab.type("Name", "Crossing")
    tab.type("Marshals needed", refused)
    tab.click("Add post")
    expect tab.has_text(css("form"), "whole number") and numbers(chief) == [1]
    tab.type("Marshals needed", "2")
    tab.click("Add post")
    expect tab.value("Marshals needed") == "1"

    tab.click("Edit Start")
    tab.type("Marshals it needs", refused)
    tab.click("Save")
    expect tab.has_text(css("dialog"), "whole number") and numbers(chief) == [1, 2]
    tab.type("Marshals it needs", "20")
    tab.click("Save")
    expect tab.texts(css(".post-list .badge")) == ["Needs 20", "Needs 2"]
  })
}

test "the server refuses a number that the form wouldn't send" {
  (number, status) = each(("0", 400), ("21", 400), ("1.5", 400), ("20", 200))
  play(() => {
    chief = signed_in("chief")
    id = add_post(chief, "Start")
    was = `{"name":"Start","landmark":"","needed":1}`
    now = was.replace("1", number)
    body = "\{\"id\":\"{id}\",\"change\":\{\"was\":{was},\"now\":{now}}}"
    expect chief.post("/_calls/posts/update", body).status() == status
    expect numbers(chief) == [if status == 200 { 20 } else { 1 }]
  })
}

test "a chief adds posts to the end of the route, each with its own name" with test_tabs {
  play(() => {
    tab = signed_in("chief").open_tab("/posts")
    expect tab.is_visible("No posts yet")
    for name in ["Start", "Bridge", " bridge "] {
      tab.type("Name", name)
      tab.click("Add post")
    }

    expect tab.is_visible("There's already a post with that name.")
    expect tab.texts(css(".post-name")) == ["Start", "Bridge"]
  })
}

test "a doubled space doesn't make a new name for a post" {
  play(() => {
    chief = signed_in("chief")
    _ = add_post(chief, "Gate 1")
    expect add_post(chief, "Gate  1") fails e
      and e.message == "There's already a post with that name."
  })
}

fn names(chief: TestClient) -> List<Text> {
  chief.send(Server.posts.list()).map(post => post.details.name)
}

test "a chief renames a post, but not to another's name, and removes one" with test_tabs {
  play(() => {
    chief = signed_in("chief")
    _ = (add_post(chief, "Start"), add_post(chief, "Bridge"))
    tab = chief.open_tab("/posts")
    tab.click("Edit Bridge")
    tab.type("Post's name", "START")
    tab.click("Save")
    expect tab.is_visible("There's already a post with that name.")
    tab.type("Post's name", "Ford")
    tab.click("Save")
    tab.click("Remove Start")
    tab.click("Remove")
    expect tab.texts(css(".post-name")) == ["Ford"]
  })
}

test "a post whose removal is canceled stays on the board, with its landmark" with test_tabs {
  play(() => {
    tab = signed_in("chief").open_tab("/posts")
    tab.type("Name", "Bridge")
    tab.type("Landmark (optional)", "North end")
    for label in ["Add post", "Remove Bridge", "Cancel", "Readiness"] { tab.click(label) }
    expect tab.texts(css(".route h2, .route .note")) == ["Bridge", "North end"]
  })
}

test "a post moves along the route, unless its new neighbor has gone" {
  play(() => {
    chief = signed_in("chief")
    (a, b, c) = (add_post(chief, "A"), add_post(chief, "B"), add_post(chief, "C"))
    chief.send(Server.posts.reorder(c, b))
    expect names(chief) == ["A", "C", "B"]
    chief.send(Server.posts.reorder(a, none))
    expect chief.send(Server.posts.reorder(b, "gone")) fails e and e.message.contains("changed")
    _ = add_post(chief, "D")
    expect names(chief) == ["C", "B", "A", "D"]
  })
}

test "a post that's moved by the keys stays put while that's saved" with test_tabs {
  play(() => {
    chief = signed_in("chief")
    _ = (add_post(chief, "A"), add_post(chief, "B"), add_post(chief, "C"))
    tab = chief.open_tab("/posts")
    tab.set_network(:late_request(5s))
    tab.press_in("Move A", "space")
    for key in ["down", "space"] { tab.press(key) }
    expect tab.texts(css(".post-name")) == ["B", "A", "C"]
    wait(10s)
    expect names(chief) == ["B", "A", "C"]
  })
}

test "only a chief lists or changes the posts" {
  play(() => {
    (chief, ann) = (signed_in("chief"), joined("ann"))
    id = add_post(chief, "Start")
    post = copy chief.send(Server.posts.list())[0]
    renaming = Edit.of(post.details, PostDetails { name: "Mine" })
    expect ann.send(Server.posts.list()) fails e and e.kind is :forbidden
    expect add_post(ann, "Bridge") fails e and e.kind is :forbidden
    expect ann.send(Server.posts.update(id, renaming)) fails e and e.kind is :forbidden
    raising = Edit.of(post.details, PostDetails { ..post.details, needed: 2 })
    expect ann.send(Server.posts.update(id, raising)) fails e and e.kind is :forbidden
    expect ann.send(Server.posts.reorder(id, none)) fails e and e.kind is :forbidden
    expect ann.send(Server.posts.remove(Seen.of(post))) fails e and e.kind is :forbidden
    expect add_post(anonymous(), "Bridge") fails e and e.kind is :signed_out
  })
}

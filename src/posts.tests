import test_tabs { css }
import server/scenarios { TestClient, anonymous }
import ./account { joined, signed_in }
import ./main { play }

with scenarios

pub fn add_post(chief: TestClient, name: Str, landmark: Str = "") -> Text {
  chief.send(Server.posts.add(PostDetails { name, landmark }))
}

test "a chief adds posts to the end of the route, each with its own name" with test_tabs {
  play(() => {
    tab = signed_in("chief").open_tab("/posts")
    expect tab.is_visible("No posts yet")
    for name in ["Start", "Bridge", " bridge "] {
      tab.type("Name", name)
      tab.click("Add post")
    }

    expect tab.is_visible("There's already a post with that name.")
    expect tab.texts(css(".post-name")) == ["Start", "Bridge"]
  })
}

test "only a chief lists or adds posts" {
  play(() => {
    ann = joined("ann")
    expect ann.send(Server.posts.list()) fails e and e.kind is :forbidden
    expect add_post(ann, "Bridge") fails e and e.kind is :forbidden
    expect add_post(anonymous(), "Bridge") fails e and e.kind is :signed_out
  })
}

// The longest names that are allowed, on a phone.
import calls { Edit }
import test_tabs { BrowserTab, css }
import server/scenarios { wait }
import ./account
import ./helpers { add_post, change_fact, change_post, move_marshal }
import ./main { play }
import ./results
import ./walks { CrossingWalk, crossing_walk }

with scenarios, test_tabs

const phone_width = 390
const phone_height = 844

fn is_on_screen(tab: BrowserTab, target: Str) -> Bool {
  tab.bounding_boxes(target).all(box => {
    0.0 <= box.x
      and box.x + box.width <= F64(phone_width)
      and 0.0 <= box.y
      and box.y + box.height <= F64(phone_height)
  })
}

test "a marshal's screen fits a chief's phone, whatever their post is called" {
  set_time_limit(120s)
  name = each(Text("Post 59 by the old mill lane crossing near the long brook"), "W".repeat(60))
  play(() => {
    walk = crossing_walk()
    move_marshal(walk.chief, walk.flo.id, add_post(walk.chief, name))
    tab = walk.chief.open_tab("/people/{walk.flo.id}")
    tab.resize(phone_width, phone_height)
    expect not tab.overflows_horizontally(css("html"))
    expect is_on_screen(tab, "Post for Flo") and is_on_screen(tab, css("header nav a"))
    tab.click("Post for Flo")
    expect is_on_screen(tab, css("[role=menuitemradio]"))
    expect not tab.overflows_horizontally(css("html, [role=menu]"))
    tab.click("Start")
    expect tab.is_visible("Move anyway") and not tab.overflows_horizontally(css("html, dialog"))
    tab.click("Move anyway")
    expect walk.chief.send(Server.results.of_marshal(walk.flo.id)).posting.post_id == walk.start
  })
}

// Repeats `letters` to the most characters that a field allows.
fn filled(letters: Str, most: Int) -> Text { letters.repeat(most / letters.char_count()) }

fn expect_fits(tab: BrowserTab) {
  expect not tab.overflows_horizontally(css("html, main, dialog, [role=menu], [role=listbox]"))
  if tab.is_visible(css("header nav")) { expect is_on_screen(tab, css("header nav a")) }
}

test "every screen fits a phone, with each name as long as it may be" {
  set_time_limit(5m)
  letters = each("W", "Old mill, ", "橋")
  play(() => {
    CrossingWalk { chief, ann, crossing, traffic, .. } = crossing_walk()
    (post_name, heading, name) = (filled(letters, 60), filled(letters, 60), filled(letters, 100))
    _ = ann.client.send(Server.account.rename(Edit.of("Ann", name)))
    change_post(chief, crossing, post => {
      post.name = post_name
      post.landmark = filled(letters, 160)
    })

    change_fact(chief, traffic, fact => { fact.wording.heading = heading })
    tab = chief.open_tab("/")
    tab.resize(phone_width, phone_height)
    paths: List<Text> = [
      "/readiness", "/readiness/{crossing}", "/posts", "/people", "/people/{ann.id}", "/facts",
      "/facts/{traffic}", "/facts/{traffic}/edit",
    ]
    for path in paths {
      tab.visit(path)
      wait(1s)
      expect_fits(tab)
    }

    tab.click(css("[aria-label^='Remove: ']"))
    tab.click("Choose posts")
    expect_fits(tab)
    expect is_on_screen(tab, css("[role=option]"))

    tab.visit("/people")
    tab.click("Post for Cy")
    expect_fits(tab)
    expect is_on_screen(tab, css("[role=menuitemradio]"))

    tab.visit("/readiness/{crossing}")
    tab.click("Move here: Cy, cy@example.com")
    expect is_on_screen(tab, css(".toast")) and not tab.overflows_horizontally(css(".toast"))

    own = ann.client.open_tab("/briefing", browser: "phone")
    own.resize(phone_width, phone_height)
    own_paths: List<Text> = ["/briefing", "/briefing/{traffic}", "/card", "/account"]
    for path in own_paths {
      own.visit(path)
      expect_fits(own)
    }
  })
}

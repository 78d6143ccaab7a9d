// The longest names that are allowed, on a phone.
import test_tabs { BrowserTab, css }
import server/scenarios
import ./card { card_walk }
import ./main { play }
import ./postings { move_marshal }
import ./posts { add_post }
import ./results

with scenarios, test_tabs

const phone_width = 390
const phone_height = 844

fn is_on_screen(tab: BrowserTab, target: Str) -> Bool {
  tab.bounding_boxes(target).all(box => {
    0.0 <= box.x
      and box.x + box.width <= F64(phone_width)
      and 0.0 <= box.y
      and box.y + box.height <= F64(phone_height)
  })
}

test "a marshal's screen fits a chief's phone, whatever their post is called" {
  set_time_limit(120s)
  name = each(Text("Post 59 by the old mill lane crossing near the long brook"), "W".repeat(60))
  play(() => {
    walk = card_walk()
    move_marshal(walk.chief, walk.flo.id, add_post(walk.chief, name))
    tab = walk.chief.open_tab("/people/{walk.flo.id}")
    tab.resize(phone_width, phone_height)
    expect not tab.overflows_horizontally(css("html"))
    expect is_on_screen(tab, "Post for Flo") and is_on_screen(tab, css("header nav a"))
    tab.click("Post for Flo")
    expect is_on_screen(tab, css("[role=menuitemradio]"))
    expect not tab.overflows_horizontally(css("html, [role=menu]"))
    for label in ["Start", "Move anyway"] { tab.click(label) }
    expect walk.chief.send(Server.results.of_marshal(walk.flo.id)).posting.post_id == walk.start
  })
}

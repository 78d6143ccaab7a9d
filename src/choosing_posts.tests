// The box where a chief picks a fact's posts.
import calls { Seen }
import test_tabs { BrowserTab, css }
import unicode
import server/scenarios { becomes_true, wait }
import ./facts { FactDetails }
import ./helpers { add_post, pick_post, readiness_of, still_open }
import ./main { play }
import ./posts
import ./results
import ./walks { CrossingWalk, crossing_walk }

with scenarios, test_tabs

const pick_or_clear = "Pick a post from the list, or clear this box."
const no_post_question = "Save this fact for no post?"

const diversion: List<(Text, Text)> = [
  ("Heading", "Diversion"),
  ("Fact", "Go by the lane."),
  ("Question", "Which way?"),
  ("Right answer", "The lane"),
  ("Wrong answer 1", "The road"),
]

fn write_diversion(walk: CrossingWalk) -> BrowserTab {
  tab = walk.chief.open_tab("/facts/new")
  for (label, text) in diversion { tab.type(label, text) }
  tab.click("Only some posts")
  tab
}

fn still_has_diversion(tab: BrowserTab) -> Bool {
  diversion.all(((label, text)) => tab.value(label) == text) and tab.is_checked("Only some posts")
}

fn saved_facts(walk: CrossingWalk) -> List<FactDetails> {
  walk.chief.send(Server.results.summaries()).map(it => it.fact.details)
}

test "a fact isn't added while a post is typed but not picked" {
  play(() => {
    walk = crossing_walk()
    tab = write_diversion(walk)
    tab.type("Choose posts", "Crossing")
    tab.press("escape")
    tab.click("Add fact")
    expect saved_facts(walk).size == 3
    expect tab.texts(css("aside .card .field-error")) == [pick_or_clear]
    expect still_has_diversion(tab) and tab.value("Choose posts") == "Crossing"

    // The chief picks from what they had typed, without typing it again.
    tab.click("Choose posts")
    tab.click(css("[role=option]", text: "Crossing"))
    expect not tab.is_visible(pick_or_clear)
    tab.click("Add fact")
    expect still_open(walk.ann.client) == ["Diversion"]
    expect readiness_of(walk.chief, walk.crossing) == :needs_briefed(1)
  })
}

test "a fact isn't revised while a post is typed but not picked" {
  play(() => {
    walk = crossing_walk()
    (before, tab) = (saved_facts(walk), walk.chief.open_tab("/facts/{walk.traffic}/edit"))
    tab.type("Fact", "Cross at the island.")
    tab.type("Choose posts", "Finish")
    tab.press("escape")
    tab.click("Save")
    expect tab.is_visible(pick_or_clear) and saved_facts(walk) == before
    expect tab.value("Fact") == "Cross at the island." and tab.value("Choose posts") == "Finish"
  })
}

test "text that comes back to the box stops a save only until it's cleared" {
  play(() => {
    walk = crossing_walk()
    tab = walk.chief.open_tab("/facts/{walk.traffic}/edit")
    tab.type("Choose posts", "Finish")
    tab.click("Posts")
    tab.back()
    tab.click("Save")
    expect tab.is_visible(pick_or_clear) and tab.value("Choose posts") == "Finish"
    tab.type("Choose posts", "")
    tab.press("escape")
    tab.click("Save")
    expect tab.is_visible("Version 1 · Crossing")
  })
}

test "what was typed in the box doesn't stop a fact for every post" {
  play(() => {
    walk = crossing_walk()
    tab = write_diversion(walk)
    tab.type("Choose posts", "Crossing")
    for label in ["Every post", "Add fact"] { tab.click(label) }
    expect saved_facts(walk)[3].scope == :every_post
  })
}

test "a chief is asked before a fact is added for no post" {
  play(() => {
    walk = crossing_walk()
    tab = write_diversion(walk)
    tab.click("Add fact")
    expect saved_facts(walk).size == 3 and tab.is_visible(no_post_question)
    tab.click("Go back")
    expect saved_facts(walk).size == 3 and still_has_diversion(tab)
    for label in ["Add fact", "Save for no post"] { tab.click(label) }
    expect tab.texts(css("tbody tr:last-child td"))[..2]
      == ["Diversion Go by the lane.", "No posts yet"]
  })
}

test "a chief is asked before a fact is taken off its last post" {
  play(() => {
    walk = crossing_walk()
    (before, tab) = (saved_facts(walk), walk.chief.open_tab("/facts/{walk.traffic}/edit"))
    for label in ["Remove: Crossing", "Save"] { tab.click(label) }
    expect saved_facts(walk) == before and tab.is_visible(no_post_question)
    tab.click("Go back")
    expect saved_facts(walk) == before and not tab.is_visible("Remove: Crossing")
    for label in ["Save", "Save for no post"] { tab.click(label) }
    expect tab.is_visible("Version 1 · No posts yet")
  })
}

test "a fact isn't added for a post that has been removed since it was picked" {
  play(() => {
    walk = crossing_walk()
    _ = add_post(walk.chief, "Bridge")
    tab = write_diversion(walk)
    pick_post(tab, "Bridge")
    walk.chief.send(Server.posts.remove(Seen.of(walk.chief.send(Server.posts.list())[3])))
    expect becomes_true(15s, () => tab.is_visible("Remove: A removed post"))
    expect not tab.is_visible("Remove: Bridge")
    tab.click("Add fact")
    expect tab.is_visible("One of those posts has been removed. Choose the posts again.")
    expect saved_facts(walk).size == 3 and still_has_diversion(tab)
  })
}

// ## Whatever has been done to the box

table Typed | text: Str {
  nothing   | ""
  spaces    | " \u{a0} "
  whole     | "Finish"
  part      | " cr"
  no_match  | "Nowhere"
}

type Step =
  | type_in(Typed)
  | paste(Typed)
  | pick_first
  | backspace
  | every_post
  | some_posts
  | reload
  | leave_and_return
  | save

type Steps = List<Step> where it.size <= 8

// Presses the form's button, and holds what happens to what the form showed. Returns whether the
// fact was saved.
fn save_as_shown(walk: CrossingWalk, tab: BrowserTab, is_new: Bool) -> Bool {
  has_box = tab.is_checked("Only some posts")
  in_box = if has_box { tab.value("Choose posts") } else { "" }
  picked = walk.chief.send(Server.posts.list())
    .filter(post => tab.is_visible("Remove: {post.details.name}"))
    .map(post => post.id)
  before = saved_facts(walk)
  tab.focus("Heading")
  tab.click(if is_new { "Add fact" } else { "Save" })

  is_unpicked = not unicode.trim(in_box).is_empty()
  expect tab.is_visible(pick_or_clear) == is_unpicked
  expect tab.is_visible(no_post_question) == (has_box and picked.is_empty() and not is_unpicked)
  if is_unpicked {
    expect saved_facts(walk) == before and tab.value("Choose posts") == in_box
    return false
  }

  if tab.is_visible(no_post_question) {
    expect saved_facts(walk) == before
    tab.click("Save for no post")
  }

  saved = copy saved_facts(walk)[if is_new { 3 } else { 1 }]
  expect saved.wording.heading == "Diversion"
  expect match saved.scope {
    :every_post => not has_box
    :chosen(ids) => has_box and ids.sorted() == picked.sorted()
  }

  true
}

test "a fact is saved for just the posts that its form shows, or not at all" (
  is_new: Bool,
  steps: Steps,
) {
  set_time_limit(5m)
  play(() => {
    walk = crossing_walk()
    tab = if is_new {
      write_diversion(walk)
    } else {
      walk.chief.open_tab("/facts/{walk.traffic}/edit")
    }

    tab.type("Heading", "Diversion")
    ending: List<Step> = [:save]
    for step in steps + ending {
      has_box = tab.is_checked("Only some posts")
      match step {
        :type_in(typed) => if has_box { tab.type("Choose posts", typed.text) }
        :paste(typed) => if has_box { tab.paste("Choose posts", typed.text) }
        :pick_first => if has_box {
          tab.click("Choose posts")
          if tab.is_visible(css("[role=option]")) { tab.click(css("[role=option]:first-of-type")) }
        }
        :backspace => if has_box { tab.press_in("Choose posts", "backspace") }
        :every_post => tab.click("Every post")
        :some_posts => tab.click("Only some posts")
        :reload => tab.reload()
        :leave_and_return => {
          tab.click("Posts")
          tab.back()
        }
        :save => if save_as_shown(walk, tab, is_new) { return }
      }

      wait(1s)
    }
  })
}

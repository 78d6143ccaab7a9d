// A half-written fact, when its chief leaves the editor and comes back.
import test_tabs { BrowserTab, css }
import server/scenarios { wait }
import ./facts
import ./helpers { add_post, change_fact, pick_post, reword }
import ./main { play }
import ./results
import ./walks { small_walk }

with scenarios, test_tabs

const fields: List<Text> = [
  "Heading", "Fact", "Question", "Right answer", "Wrong answer 1", "Wrong answer 2",
]

test "a new fact comes back whole after Back, and is gone once it's added" {
  play(() => {
    walk = small_walk()
    tab = walk.chief.open_tab("/facts")
    typed: List<Text> = ["Toilets", "Behind the club.", "Where?", "Club", "Barn", "Pub"]
    for label in ["Write a fact", "Add a wrong answer", "Only some posts"] { tab.click(label) }
    for i, label in fields { tab.type(label, typed[i]) }
    pick_post(tab, "Finish")
    tab.back()
    tab.click("Write a fact")
    expect tab.value("Heading") == "Toilets"
    expect fields.map(label => tab.value(label)) == typed
    expect tab.is_checked("Only some posts") and tab.is_visible("Remove: Finish")

    tab.click("Add fact")
    added = copy walk.chief.send(Server.results.summaries())[3].fact.details
    expect added.wording.wrong_answers == ["Barn", "Pub"] and added.scope == :chosen([walk.finish])
    tab.click("Write a fact")
    expect fields[..5].all(label => tab.value(label) == "") and not tab.is_visible("Wrong answer 2")
    expect tab.is_checked("Every post") and not tab.has_text(css("body"), "Toilets")
  })
}

test "a revision comes back to its own fact's editor, and is gone once it's saved" {
  play(() => {
    walk = small_walk()
    tab = walk.chief.open_tab("/facts/{walk.traffic}")
    for label in ["Revise", "Add a wrong answer"] { tab.click(label) }
    tab.type("Wrong answer 2", "Worse")
    pick_post(tab, "Finish")
    tab.click("Remove: Bridge")
    tab.back()
    for label in ["All facts", "Water", "Revise"] { tab.click(label) }
    expect tab.is_checked("Every post") and not tab.is_visible("Wrong answer 2")
    for label in ["Facts", "Traffic", "Revise", "Save"] { tab.click(label) }
    saved = walk.chief.send(Server.facts.one(walk.traffic)).details
    expect saved.wording.wrong_answers == ["Wrong", "Worse"]
      and saved.scope == :chosen([walk.finish])

    change_fact(walk.chief, walk.traffic, fact => { fact.wording.wrong_answers = ["Barn"] })
    wait(15s)
    tab.click("Revise")
    expect shown_in(tab).texts[4..] == ["Barn"] and not tab.has_text(css("body"), "Worse")
  })
}

test "a revision that comes back doesn't silently undo another chief's" {
  play(() => {
    walk = small_walk()
    tab = walk.chief.open_tab("/facts/{walk.water}")
    tab.click("Revise")
    tab.type("Fact", "At the hall.")
    tab.back()
    reword(walk.chief, walk.water, "At the pub.")
    wait(15s)
    tab.click("Revise")
    expect tab.value("Fact") == "At the hall."
    tab.click("Save")
    expect tab.is_visible("Keep mine")
    expect walk.chief.send(Server.facts.one(walk.water)).details.wording.text == "At the pub."
  })
}

// ## Drawn edits, and ways of leaving

type Way = back | link | reload
type Field = Int where 0 <= it < 8

type Step =
  | type_in(Field)
  | add_wrong_answer
  | remove_wrong_answer
  | every_post
  | add_post(is_finish: Bool)
  | leave(Way)

type Steps = List<Step> where it.size <= 8

fn labels_in(tab: BrowserTab) -> List<Text> {
  wrong = [1, 2, 3, 4].map(n => "Wrong answer {n}").filter(label => tab.is_visible(label))
  fields[..4] + wrong
}

// All that the editor shows of the fact.
data Shown { texts: List<Text>, is_for_every_post: Bool, posts: List<Text> }

fn shown_in(tab: BrowserTab) -> Shown {
  Shown {
    texts: labels_in(tab).map(label => tab.value(label)),
    is_for_every_post: tab.is_checked("Every post"),
    posts: ["Bridge", "Finish"]
      .filter(name => tab.is_visible("Remove: {name}"))
      .map(name => Text(name)),
  }
}

// `opener` is the link to the editor, on the screen that the tab began at.
fn play_step(tab: BrowserTab, opener: Str, step: Step, number: Int) {
  labels = labels_in(tab)
  match step {
    :type_in(field) => tab.type(labels[field % labels.size], "Words {number}")
    :add_wrong_answer => if labels.size < 8 { tab.click("Add a wrong answer") }
    :remove_wrong_answer => if labels.size > 5 { tab.click("Remove wrong answer 1") }
    :every_post => tab.click("Every post")
    :add_post(is_finish) => {
      name = if is_finish { "Finish" } else { "Bridge" }
      tab.click("Only some posts")
      if not tab.is_visible("Remove: {name}") { pick_post(tab, name) }
    }
    :leave(way) => {
      before = shown_in(tab)
      match way {
        :back => {
          tab.back()
          tab.click(opener)
        }
        :link => {
          tab.click("Posts")
          tab.back()
        }
        :reload => tab.reload()
      }

      expect shown_in(tab) == before
    }
  }

  wait(1s)
}

test "the editor keeps all that's in it until Cancel, however it's left" (
  is_new: Bool,
  steps: Steps,
) {
  set_time_limit(5m)
  play(() => {
    walk = small_walk()
    (path, opener) = if is_new {
      ("/facts", "Write a fact")
    } else {
      ("/facts/{walk.traffic}", "Revise")
    }

    tab = walk.chief.open_tab(path)
    tab.click(opener)
    untouched = shown_in(tab)
    ending: List<Step> = [:leave(:back)]
    for number, step in steps + ending { play_step(tab, opener, step, number) }
    for label in ["Cancel", opener] { tab.click(label) }
    expect shown_in(tab) == untouched and not tab.has_text(css("body"), "Words")
  })
}

// A half-written fact, when its chief leaves the editor and comes back.
import test_tabs { BrowserTab, css }
import server/scenarios
import ./briefing { small_walk }
import ./facts { FactDetails }
import ./main { play }
import ./results

with scenarios, test_tabs

fn choose_post(tab: BrowserTab, name: Str) {
  tab.type("Choose posts", name)
  tab.click(css("[role=option]", text: name))
}

const fields: List<Text> = [
  "Heading", "Fact", "Question", "Right answer", "Wrong answer 1", "Wrong answer 2",
]

test "a new fact comes back whole after Back, and is gone once it's added" {
  play(() => {
    walk = small_walk()
    tab = walk.chief.open_tab("/facts")
    typed: List<Text> = ["Toilets", "Behind the club.", "Where?", "Club", "Barn", "Pub"]
    for label in ["Write a fact", "Add a wrong answer", "Only some posts"] { tab.click(label) }
    for i, label in fields { tab.type(label, typed[i]) }
    choose_post(tab, "Finish")
    tab.back()
    tab.click("Write a fact")
    expect tab.value("Heading") == "Toilets"
    expect fields.map(label => tab.value(label)) == typed
    expect tab.is_checked("Only some posts") and tab.is_visible("Remove Finish")

    tab.click("Add fact")
    added = copy walk.chief.send(Server.results.summaries())[3].fact.details
    expect added.wording.wrong_answers == ["Barn", "Pub"] and added.scope == :chosen([walk.finish])
    tab.click("Write a fact")
    expect fields[..5].all(label => tab.value(label) == "") and not tab.is_visible("Wrong answer 2")
    expect tab.is_checked("Every post") and not tab.has_text(css("body"), "Toilets")
  })
}

// The example in README.md, press by press. Change the two together.
import test_tabs { BrowserTab, css, open_tab }
import server/scenarios { wait }
import ./helpers { answer_with, join_by_form, move_by_menu, sign_in_by_form }
import ./main { play }

fn write_by_form(tab: BrowserTab, words: [Str]) {
  tab.click("Write a fact")
  for i, label in ["Heading", "Fact", "Question", "Right answer", "Wrong answer 1"] {
    tab.type(label, words[i])
  }

  tab.click("Add fact")
}

test "README.md's example makes a post ready, and a revision reopens one question"
    with scenarios, test_tabs {
  play(() => {
    chief = open_tab("/")
    sign_in_by_form(chief, "chief", "a-password")
    chief.click("Add the posts")
    chief.type("Name", "Crossing")
    for label in ["Add post", "Facts"] { chief.click(label) }
    write_by_form(chief, [
      "Water",
      "Water is at the hall.",
      "Where is the water?",
      "The hall",
      "The pub",
    ])
    write_by_form(chief, [
      "Traffic",
      "Cross at the lights.",
      "Where do walkers cross?",
      "At the lights",
      "Anywhere",
    ])

    ann = open_tab("/", browser: "private")
    join_by_form(ann, "Ann")
    chief.click("Readiness")
    move_by_menu(chief, "Ann", "Crossing")
    wait(5s)
    expect chief.is_visible("0 of 1 post ready")

    ann.click("Start the check")
    answer_with(ann, "The hall")
    ann.click("Next fact")
    answer_with(ann, "At the lights")
    ann.click("Finish")
    wait(5s)
    expect chief.is_visible("1 of 1 post ready")

    for label in ["Facts", "Water", "Revise"] { chief.click(label) }
    chief.type("Fact", "Water is at the school.")
    chief.type("Right answer", "The school")
    wait(1s)
    expect chief.has_text(css(".impact"), "1 marshal will have to answer it: Ann.")
    for label in ["Save", "Readiness"] { chief.click(label) }
    wait(5s)
    expect ann.is_visible("1 question to go") and chief.is_visible("0 of 1 post ready")
    expect ann.texts(css(".facts .badge")) == ["Changed", "Passed"]

    ann.click("See what's changed")
    answer_with(ann, "The school")
    wait(5s)
    expect chief.is_visible("1 of 1 post ready")
  })
}

// A marshal who has passed a fact keeps its screen open through drawn changes. What that says has
// changed is compared with what the chief did.
import test_tabs { BrowserTab, css }
import server/scenarios { wait }
import ./helpers { change_fact, move_marshal, pass_all, withdraw }
import ./main { play }
import ./walks { SmallWalk, small_walk }

// The first is what the marshal passed.
table FactText     | text: Str            | has_new_words: Bool {
  original         | "All about Water."   | false
  line_break_after | "All about Water.\n" | false
  doubled_space    | "All  about Water."  | false
  rewritten        | "All about tea."     | true
}

type Step = revise(text: FactText, has_new_question: Bool) | toggle_withdrawn | toggle_post
type Steps = List<Step> where it.size <= 4

data Story {
  walk: SmallWalk,
  text: FactText = :original,
  version: Int = 1,
  is_withdrawn: Bool = false,
  has_post: Bool = true,
}

fn Story.apply(edit self, step: Step) {
  match step {
    :revise(text, has_new_question) => {
      @text = text
      @version = change_fact(@walk.chief, @walk.water, fact => {
        fact.wording.text = text.text
        fact.wording.question = if has_new_question { "Is it free?" } else { "What about Water?" }
      })
    }
    :toggle_withdrawn => {
      @is_withdrawn = not @is_withdrawn
      withdraw(@walk.chief, @walk.water, @is_withdrawn)
    }
    :toggle_post => {
      @has_post = not @has_post
      move_marshal(@walk.chief, @walk.ann_id, if @has_post { @walk.bridge } else { none })
    }
  }
}

fn Story.shown_version(self) -> Int? {
  if @has_post and not @is_withdrawn { @version } else { none }
}

// `first_version` is the one that the fact had when it came onto the screen.
fn Story.compare(self, tab: BrowserTab, first_version: Int?) {
  is_reopened = @shown_version() is some(version) and version > 1
  expect (tab.count(css(".changes ins")) > 0) == (is_reopened and @text.has_new_words)
  expect tab.has_text(css("main"), "The fact is the same")
    == (is_reopened and not @text.has_new_words)
  expect tab.is_visible("The chief marshal has just changed this fact.")
    == (@shown_version() != first_version)
}

test "a marshal is told just what has changed" (earlier: Steps, later: Steps)
    with scenarios, test_tabs {
  set_time_limit(5m)
  play(() => {
    var story = Story { walk: small_walk() }
    pass_all(story.walk.chief, story.walk.ann)
    for step in earlier { story.apply(step) }
    tab = story.walk.ann.open_tab("/briefing/{story.walk.water}")
    var first_version = story.shown_version()
    story.compare(tab, first_version)
    for step in later {
      story.apply(step)
      if step is not :revise(..) { first_version = story.shown_version() }
      wait(3s)
      story.compare(tab, first_version)
    }
  })
}

// What a marshal is told of their answer, through drawn answers on a bad network.
import test_tabs { BrowserTab, css }
import server/scenarios { wait }
import ./briefing
import ./helpers { reword }
import ./main { play }
import ./walks { small_walk }

with scenarios, test_tabs

type Signal = good | replies_lost | requests_lost | reply_late

// What happens once the answer has been sent.
type Sequel = nothing | passed_elsewhere | revised

data Try { is_right: Bool, signal: Signal, sequel: Sequel, is_patient: Bool }
type Tries = List<Try> where it.size <= 4

// Returns false if the screen isn't taking answers.
fn send_answer(tab: BrowserTab, attempt: Try) -> Bool {
  if tab.is_visible("I've read it, ask me") { tab.click("I've read it, ask me") }
  if not tab.is_visible(css("main form:not([aria-busy=true])")) { return false }
  match attempt.signal {
    :good => tab.set_network(:ok)
    :replies_lost => tab.set_network(:lost_reply(1_000), optional: true)
    :requests_lost => tab.set_network(:lost_request(1_000), optional: true)
    :reply_late => tab.set_network(:late_reply(8s), optional: true)
  }

  tab.click(if attempt.is_right { "Right" } else { "Wrong" })
  tab.click("Check my answer")
  true
}

// `was_right` is about the last answer that this screen sent to the words that it shows.
fn watch(tab: BrowserTab, was_right: Bool?, seconds: Int) {
  for _ in 0..seconds by 3 {
    wait(3s)
    if tab.has_text(css("main"), "Not quite") { expect was_right == false }
    if tab.has_text(css("main"), "That's right") { expect was_right != false }
  }
}

test "any verdict is true of the last answer that was given on that screen" (tries: Tries) {
  set_time_limit(5m)
  play(() => {
    walk = small_walk()
    tab = walk.ann.open_tab("/briefing/{walk.water}")
    var version = 1, was_right: Bool? = none
    for attempt in tries {
      if send_answer(tab, attempt) { was_right = attempt.is_right }
      match attempt.sequel {
        :nothing => {}
        :passed_elsewhere => _ = walk.ann.send(Server.briefing.answer(walk.water, version, "Right"))
        :revised => {
          version += 1
          reword(walk.chief, walk.water, "Plan {version}")
          was_right = none
        }
      }

      watch(tab, was_right, seconds: if attempt.is_patient { 45 } else { 3 })
    }

    tab.set_network(:ok)
    watch(tab, was_right, seconds: 15)
  })
}

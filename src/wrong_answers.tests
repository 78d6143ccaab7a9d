// Removing wrong answers in the fact editor.
import test_tabs { BrowserTab }
import server/scenarios { wait }
import ./main { play }
import ./walks { small_walk }

with scenarios, test_tabs

const four: List<Text> = ["In any gap", "When a car flashes", "At a run", "Behind a bus"]

fn editor_with_four(is_new: Bool) -> BrowserTab {
  walk = small_walk()
  tab = walk.chief.open_tab(if is_new { "/facts/new" } else { "/facts/{walk.traffic}/edit" })
  for i, text in four {
    if i > 0 { tab.click("Add a wrong answer") }
    tab.type("Wrong answer {i + 1}", text)
  }

  wait(2s)
  tab
}

fn wrong_answers(tab: BrowserTab) -> List<Text> {
  labels = [1, 2, 3, 4].map(n => "Wrong answer {n}")
  labels.filter(label => tab.is_visible(label)).map(label => tab.value(label))
}

fn press_cross(tab: BrowserTab, number: Int, by_touch: Bool) {
  cross = "Remove wrong answer {number}"
  if by_touch { tab.tap(cross) } else { tab.click(cross) }
}

// A step can take time in a scene, so the gap is counted from the start of the first press.
fn press_twice(tab: BrowserTab, number: Int, by_touch: Bool, gap: Duration) {
  second_at = Clock.now() + gap
  press_cross(tab, number, by_touch)
  if Clock.now() < second_at { wait(second_at - Clock.now()) }
  if tab.is_visible("Remove wrong answer {number}") { press_cross(tab, number, by_touch) }
}

test "a double click or tap on a cross removes one wrong answer, and a later press another" {
  set_time_limit(120s)
  (is_new, by_touch, gap) = (each(false, true), each(false, true), each(100ms, 250ms))
  play(() => {
    tab = editor_with_four(is_new)
    press_twice(tab, 1, by_touch, gap)
    expect wrong_answers(tab) == four[1..]
    wait(2s)
    press_cross(tab, 1, by_touch)
    expect wrong_answers(tab) == four[2..]
  })
}

type Row = Int where 1 <= it <= 4
type Gap = Int where 0 <= it <= 4  // in tenths of a second

// The second press of a double one comes at the same place, after `again_after`.
data Press { row: Row, by_touch: Bool, again_after: Gap? }

type Presses = List<Press> where it.size <= 3

test "each press, single or double, removes just the answer that it was aimed at" (
  is_new: Bool,
  presses: Presses,
) {
  set_time_limit(120s)
  play(() => {
    tab = editor_with_four(is_new)
    var left = four
    for press in presses {
      row = min(press.row, left.size)
      match press.again_after {
        some(tenths) => press_twice(tab, row, press.by_touch, 100ms * tenths)
        none => press_cross(tab, row, press.by_touch)
      }

      _ = left.remove(row - 1)
      expect wrong_answers(tab) == left
      wait(1s)
    }
  })
}

// What's saved about a marshal's notices. waiting.stet works out from these what they have to
// confirm.
import server/store
import ./plan { Place }

// A fact has left a post, or has come back to it.
pub type FactChange = gone(last_passed_version: Int) | back

// The notices that are saved for one marshal at one post. waiting.stet adds those that aren't.
pub data Noticeboard {
  earlier_place: Place? = none,  // the post as they last knew it, if it has changed since
  fact_changes: Map<Text, FactChange> = Map(),  // by fact
  // The facts of which the last thing they confirmed here was their going. Unlike `Beliefs.gone`,
  // this ignores what they've confirmed at other posts.
  confirmed_gone_here: Set<Text> = Set(),
  // They have yet to confirm their move here. That takes the place of `earlier_place`. It can stay
  // when they leave, since coming back is another move.
  has_moved_here: Bool = false,
}

// Data on disk has this field under its earlier name.
pub Noticeboard is store.Row { confirmed_gone_here as "known_gone" }

// The others keep their order, so that they don't move about on the screen.
pub fn Noticeboard.remove_change(edit self, fact_id: Str) {
  claim every id: Text {
    @fact_changes.get(id) == if id == fact_id { none } else { (old @fact_changes).get(id) }
  }

  @fact_changes.retain((id, _) => id != fact_id)
}

// What one marshal has confirmed about facts, wherever they stood.
pub data Beliefs {
  // The facts that they think have gone, since that's the last thing they confirmed about each.
  gone: Set<Text> = Set(),
  // By fact, the latest version that they had passed when they last confirmed its going.
  passed_by_then: Map<Text, Int> = Map(),
}

// The other facts keep their order, as their notices then do.
pub fn Beliefs.after_confirming(self, fact_id: Str, is_gone: Bool, last_passed: Int?) -> Beliefs {
  claim every id: Text {
    result.gone.has(id) == (if id == fact_id { is_gone } else { @gone.has(id) })
      and result.passed_by_then.get(id)
        == if id == fact_id and is_gone and last_passed is not none {
          last_passed
        } else {
          @passed_by_then.get(id)
        }
  }

  var next = self
  if is_gone {
    next.gone.add(fact_id)
    if last_passed is some(version) { next.passed_by_then[fact_id] = version }
  } else {
    next.gone.retain(id => id != fact_id)
  }

  next
}

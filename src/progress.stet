// Decides who is briefed. That's never saved, but worked out from the plan as it is now, so a
// change to the plan has nothing to reset, and can't forget to.
import ./access { Marshal }
import ./plan { Fact }
import ./state { State }

// How many of the facts for a marshal's post they've passed.
pub data Progress { passed: Int, total: Int, is_briefed: Bool }

pub fn of(db: State, marshal: Marshal) -> Progress {
  facts = access.facts_for(db, marshal)
  open = facts.filter(((id, fact)) => not has_passed(db, marshal, id, fact))
  Progress {
    passed: facts.size - open.size,
    total: facts.size,
    is_briefed: open.is_empty() and not facts.is_empty(),
  }
}

pub fn has_passed(db: State, marshal: Marshal, fact_id: Str, fact: Fact) -> Bool {
  access.answer(db, marshal, fact_id, fact.current.version)?.is_right == true
}

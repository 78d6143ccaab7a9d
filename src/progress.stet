// Decides who is briefed. That's never saved, but worked out from the plan as it is now, so a
// change to the plan has nothing to reset, and can't forget to.
import ./access { Marshal }
import ./plan { Fact }
import ./requirements
import ./state { State }
import ./waiting

// How many of the facts for a marshal's post they've passed, and how many notices they have to
// confirm there.
pub data Progress { passed: Int, total: Int, notices: Int, is_briefed: Bool }

pub fn of(db: State, marshal: Marshal) -> Progress {
  claim is_tally_for(db, marshal.id(), result)

  // That says this too, but it's opaque, so a caller's proof would have to search for it.
  claim result.is_briefed == requirements.is_briefed(db, marshal.id())

  facts = access.facts_for(db, marshal)
  notices = match db.postings.get(marshal.id()) {
    some(id) => waiting.at(db, marshal, id).count()
    none => 0
  }

  // The first of these shows the prover that the post has a fact.
  prove if facts.first() is some((id, _)) and db.postings.row(marshal.id()) is some(post_id) {
    db.facts.row(id) is some(fact) and requirements.applies(fact, post_id)
  }

  Progress {
    passed: facts.count(((id, fact)) => has_passed(db, marshal, id, fact)),
    total: facts.size,
    notices,
    is_briefed: not facts.is_empty()
      and notices == 0
      and facts.all(((id, fact)) => has_passed(db, marshal, id, fact)),
  }
}

pub fn has_passed(db: State, marshal: Marshal, fact_id: Str, fact: Fact) -> Bool {
  claim result == requirements.answered_right(db, marshal.id(), fact_id, fact.current.version)

  access.answer(db, marshal, fact_id, fact.current.version)?.is_right == true
}

// The latest version of a fact that the marshal has passed, or none if they never have.
pub fn last_passed(db: State, marshal: Marshal, fact_id: Str, current_version: Int) -> Int? {
  claim if result is some(last) {
    1 <= last <= current_version and requirements.answered_right(db, marshal.id(), fact_id, last)
  }

  claim every later in 1..=current_version {
    if later > (result else 0) {
      not requirements.answered_right(db, marshal.id(), fact_id, later)
    }
  }

  claim if db.facts.row(fact_id)?.current.version == current_version {
    requirements.is_last_passed(db, marshal.id(), fact_id, result)
  }

  for version in reverse 1..=current_version {
    if access.answer(db, marshal, fact_id, version)?.is_right == true { return version }
  }

  none
}

pub spec fn is_tally_for(db: State, marshal_id: Text, tally: Progress) -> Bool {
  opaque

  needed = requirements.needed_facts(db, marshal_id)
  tally.is_briefed == requirements.is_briefed(db, marshal_id)
    and tally.notices == requirements.notice_count(db, marshal_id)
    and tally.total == needed.size
    and tally.passed == needed.count(
      ((id, fact)) => requirements.answered_right(db, marshal_id, id, fact.current.version)
    )
}

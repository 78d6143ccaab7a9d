// Decides who is briefed. That's never saved, but worked out from the plan as it is now, so a
// change to the plan has nothing to reset, and can't forget to.
import ./access { Marshal }
import ./plan { Fact }
import ./requirements
import ./state { Noticeboard, State }

// How many of the facts for a marshal's post they've passed, and how many notices they have to
// confirm there.
pub data Progress { passed: Int, total: Int, notices: Int, is_briefed: Bool }

pub fn of(db: State, marshal: Marshal) -> Progress {
  claim result.is_briefed == requirements.is_briefed(db, marshal.id())
  claim is_tally_for(db, marshal.id(), result)

  facts = access.facts_for(db, marshal)
  notices = match db.postings.get(marshal.id()) {
    some(id) => notice_count(db, marshal, id, access.noticeboard(db, marshal, id))
    none => 0
  }

  // The first of these shows the prover that the post has a fact.
  prove if facts.first() is some((id, _)) and db.postings.row(marshal.id()) is some(post_id) {
    db.facts.row(id) is some(fact) and requirements.applies(fact, post_id)
  }

  Progress {
    passed: facts.count(((id, fact)) => has_passed(db, marshal, id, fact)),
    total: facts.size,
    notices,
    is_briefed: not facts.is_empty()
      and notices == 0
      and facts.all(((id, fact)) => has_passed(db, marshal, id, fact)),
  }
}

// How many notices a marshal has at a post, if `board` is their noticeboard there.
pub fn notice_count(db: State, marshal: Marshal, post_id: Str, board: Noticeboard) -> Int {
  board.count() + unexpected_facts(db, marshal, post_id, board).size
}

// The facts for a post that the marshal thinks have gone, apart from those on `board`. Each has a
// notice that it applies again, which isn't saved, so it doesn't matter how they came to meet it.
pub fn unexpected_facts(
  db: State,
  marshal: Marshal,
  post_id: Str,
  board: Noticeboard,
) -> List<Text> {
  claim if identical(board, requirements.noticeboard(db, marshal.id(), post_id)) {
    result == requirements.unexpected_facts(db, marshal.id(), post_id)
  }

  access.beliefs(db, marshal).gone.keys().filter(id => {
    db.facts.get(id)?.applies_to(post_id) == true and not board.fact_changes.has(id)
  })
}

pub fn has_passed(db: State, marshal: Marshal, fact_id: Str, fact: Fact) -> Bool {
  claim result == requirements.answered_right(db, marshal.id(), fact_id, fact.current.version)

  access.answer(db, marshal, fact_id, fact.current.version)?.is_right == true
}

// The latest version of a fact that the marshal has passed.
pub fn last_passed(db: State, marshal: Marshal, fact_id: Str, current_version: Int) -> Int? {
  claim if result is some(last) {
    1 <= last <= current_version and requirements.answered_right(db, marshal.id(), fact_id, last)
  }

  claim every later in 1..=current_version {
    if later > (result else 0) {
      not requirements.answered_right(db, marshal.id(), fact_id, later)
    }
  }

  for version in reverse 1..=current_version {
    if access.answer(db, marshal, fact_id, version)?.is_right == true { return version }
  }

  none
}

pub spec fn is_tally_for(db: State, marshal_id: Text, tally: Progress) -> Bool {
  opaque

  needed = requirements.needed_facts(db, marshal_id)
  tally.is_briefed == requirements.is_briefed(db, marshal_id)
    and tally.notices == requirements.notice_count(db, marshal_id)
    and tally.total == needed.size
    and tally.passed == needed.count(
      ((id, fact)) => requirements.answered_right(db, marshal_id, id, fact.current.version)
    )
}

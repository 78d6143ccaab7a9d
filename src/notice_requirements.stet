// What the claims hold a marshal's notices to, as they're made, shown and confirmed. None of this
// runs.
import server/private_rows { Private }
import ./notices { Notice, Quote }
import ./plan { Edition, Fact, Place }
import ./requirements { applies, noticeboard }
import ./saved_notices { FactChange, Noticeboard }
import ./state { State }

// ## Showing

// It has each of their notices once, beginning with any about the post.
pub spec fn are_notices_for(db: State, marshal_id: Text, shown: [Notice]) -> Bool {
  post_id = db.postings.row(marshal_id) else return shown.is_empty()
  board = noticeboard(db, marshal_id, post_id)
  first = if requirements.has_post_notice(board) { 1 } else { 0 }
  fact_ids = board.fact_changes.keys() + requirements.unsaved_notices(db, marshal_id, post_id)
  shown.size == first + fact_ids.size
    and (if first == 1 { shown[0].fact_id is none })
    and (every i, id in fact_ids { shown[first + i].fact_id == id })
    and every notice in shown { is_notice_for(db, marshal_id, notice) }
}

// Each fact that they have a notice about is among those that are shown.
pub proof fn none_is_left_out(db: State, marshal_id: Text, shown: [Notice], fact_id: Text) {
  require are_notices_for(db, marshal_id, shown)
  require db.postings.row(marshal_id) is some(post_id)
    and requirements.has_fact_notice(db, marshal_id, post_id, fact_id)
  claim any notice in shown { notice.fact_id == fact_id }

  post_id = db.postings.row(marshal_id) else return
  board = noticeboard(db, marshal_id, post_id)
  fact_ids = board.fact_changes.keys() + requirements.unsaved_notices(db, marshal_id, post_id)
  prove fact_ids.has(fact_id)
}

// It's waiting at the marshal's own post, and has the place or the words that it should.
pub spec fn is_notice_for(db: State, marshal_id: Text, shown: Notice) -> Bool {
  Notice { fact_id, post_id, change } = shown
  board = noticeboard(db, marshal_id, post_id)
  db.postings.row(marshal_id) == post_id and match (fact_id, change) {
    (none, :moved(to)) => board.has_moved_here and db.posts.row(post_id)?.place() == to
    (none, :place(from, to)) => not board.has_moved_here
      and board.earlier_place == from
      and db.posts.row(post_id)?.place() == to
    (some(id), :gone(words)) => board.fact_changes.get(id) is some(:gone(version))
      and requirements.edition(db, id, version) is some(passed)
      and is_quote_of(passed, words)
    (some(id), :back(words)) => requirements.has_fact_notice(db, marshal_id, post_id, id)
      and board.fact_changes.get(id) is not some(:gone(_))
      and db.facts.row(id) is some(fact)
      and is_quote_of(fact.current, words)
    else => false
  }
}

spec fn is_quote_of(edition: Edition, shown: Quote) -> Bool {
  shown.version == edition.version
    and shown.heading == edition.wording.heading
    and shown.text == edition.wording.text
}

// ## Confirming

pub spec fn is_confirmed(was: Noticeboard, notice: Notice, now: Noticeboard) -> Bool {
  now.earlier_place == (if notice.fact_id is none { none } else { was.earlier_place })
    and now.has_moved_here == (was.has_moved_here and notice.fact_id is not none)
    and every id: Text {
      if id == notice.fact_id {
        not now.fact_changes.has(id)
          and now.confirmed_gone_here.has(id) == (notice.change is :gone(_))
      } else {
        now.fact_changes.get(id) == was.fact_changes.get(id)
          and now.confirmed_gone_here.has(id) == was.confirmed_gone_here.has(id)
      }
    }
}

// Their beliefs take in this confirmation, and what they had passed by then.
pub spec fn is_remembered(
  before: State,
  after: State,
  marshal_id: Text,
  id: Text,
  is_gone: Bool,
) -> Bool {
  was = requirements.beliefs(before, marshal_id)
  any version: Int? {
    requirements.is_last_passed(before, marshal_id, id, version)
      and identical(
        after.all_beliefs().row(marshal_id),
        some(Private(marshal_id, was.after_confirming(id, is_gone, version))),
      )
  }
}

// ## Making

// Each post that the fact has left or come to has been told, and no other noticeboard has changed.
pub spec fn is_announced(before: State, after: State, fact_id: Text, was: Fact, now: Fact) -> Bool {
  every post_id: Text {
    every marshal_id: Text {
      if applies(was, post_id) != applies(now, post_id) {
        is_told_of_fact(before, after, marshal_id, post_id, fact_id)
      } else {
        is_left_alone(before, after, marshal_id, post_id)
      }
    }
  }
}

pub spec fn is_told_of_fact(
  before: State,
  after: State,
  marshal_id: Text,
  post_id: Text,
  fact_id: Text,
) -> Bool {
  (was, now) = (noticeboard(before, marshal_id, post_id), noticeboard(after, marshal_id, post_id))
  now.fact_changes.has(fact_id) == requirements.is_owed_notice(before, marshal_id, post_id, fact_id)
    and (if now.fact_changes.get(fact_id) is some(change) {
      is_next_change(before, marshal_id, post_id, fact_id, change)
    })
    and (every id: Text {
      id == fact_id or now.fact_changes.get(id) == was.fact_changes.get(id)
    })
    and now.earlier_place == was.earlier_place
    and now.has_moved_here == was.has_moved_here
    and identical(now.confirmed_gone_here, was.confirmed_gone_here)
    and is_own(after, marshal_id, post_id)
}

// A fact that's for the post now will have gone, as the marshal last passed it. Any other is back.
pub spec fn is_next_change(
  db: State,
  marshal_id: Text,
  post_id: Text,
  id: Text,
  change: FactChange,
) -> Bool {
  fact = db.facts.row(id) else return false
  :gone(version) = change else return not applies(fact, post_id)
  applies(fact, post_id)
    and requirements.answered_right(db, marshal_id, id, version)
    and every later in version + 1..=fact.current.version {
      not requirements.answered_right(db, marshal_id, id, later)
    }
}

// The marshal has a notice just if the post isn't as they last knew it. Someone who is away, and
// has no notice waiting, will take it as they find it. A move's notice takes in the change.
pub spec fn is_told_of_place(
  before: State,
  after: State,
  marshal_id: Text,
  post_id: Text,
  from: Place,
  to: Place,
) -> Bool {
  (was, now) = (noticeboard(before, marshal_id, post_id), noticeboard(after, marshal_id, post_id))
  is_settled = before.postings.row(marshal_id) == post_id and not was.has_moved_here
  known = was.earlier_place else if is_settled { from } else { to }
  now.earlier_place == (if known == to { none } else { some(known) })
    and now.has_moved_here == was.has_moved_here
    and (every id: Text { now.fact_changes.get(id) == was.fact_changes.get(id) })
    and identical(now.confirmed_gone_here, was.confirmed_gone_here)
    and is_own(after, marshal_id, post_id)
}

// Unless it's their first post, the marshal has a notice of the move, in place of any about the
// post's name or landmark. Their notices about facts are as they left them.
pub spec fn is_told_of_move(before: State, after: State, marshal_id: Text, post_id: Text) -> Bool {
  (was, now) = (noticeboard(before, marshal_id, post_id), noticeboard(after, marshal_id, post_id))
  identical(now.fact_changes, was.fact_changes)
    and identical(now.confirmed_gone_here, was.confirmed_gone_here)
    and if requirements.has_had_post(before, marshal_id) {
      now.has_moved_here and now.earlier_place is none
    } else {
      now.has_moved_here == was.has_moved_here and now.earlier_place == was.earlier_place
    }
}

pub spec fn is_left_alone(before: State, after: State, marshal_id: Text, post_id: Text) -> Bool {
  key = (post_id, marshal_id)
  identical(after.all_noticeboards().row(key), before.all_noticeboards().row(key))
}

spec fn is_own(after: State, marshal_id: Text, post_id: Text) -> Bool {
  if after.all_noticeboards().row((post_id, marshal_id)) is some(stored) {
    stored.owner == marshal_id
  }
}

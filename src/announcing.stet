// Makes the notices that are saved: of a move, and of the changes at a post that no question would
// bring up.
import server/backend { Staff }
import ./access { Marshal }
import ./notice_requirements {
  is_announced, is_left_alone, is_next_change, is_told_of_fact, is_told_of_place,
}
import ./plan { Fact, Place }
import ./progress
import ./requirements { applies }
import ./saved_notices { FactChange, Noticeboard }
import ./state { State }
import ./waiting

// A marshal's noticeboard at a post, if they were moved there from elsewhere.
pub fn on_arrival(db: State, marshal: Marshal, post_id: Str) -> Noticeboard {
  var board = access.noticeboard(db, marshal, post_id)
  if access.has_had_post(db, marshal) {
    board.has_moved_here = true
    board.earlier_place = none
  }

  board
}

// Call this when a post's name or landmark is saved.
pub fn announce_place(edit db: State, chief: Staff, id: Str, from: Place, to: Place) {
  claim every post_id: Text {
    every marshal_id: Text {
      if post_id == id {
        is_told_of_place(old db, db, marshal_id, post_id, from, to)
      } else {
        is_left_alone(old db, db, marshal_id, post_id)
      }
    }
  }

  before = copy db
  stations = access.stations(db, chief)
  for done, (post_id, marshal_id) in stations {
    invariant every at: Text {
      every who: Text {
        if at == id and stations[..done].has((at, who)) {
          is_told_of_place(before, db, who, at, from, to)
        } else {
          is_left_alone(before, db, who, at)
        }
      }
    }

    if post_id != id { continue }
    var board = access.noticeboard(before, access.overseen_by(chief, marshal_id), post_id)
    if not board.has_moved_here
        and board.earlier_place is none
        and before.postings.get(marshal_id) == post_id {
      board.earlier_place = from
    }

    if board.earlier_place == to { board.earlier_place = none }
    db.save_noticeboard(marshal_id, post_id, board)
  }
}

// Call this just before a fact that `was` saved is replaced with `now`.
pub fn announce_fact(edit db: State, chief: Staff, id: Str, was: Fact, now: Fact) {
  proved require db.facts.row(id) == was
  claim is_announced(old db, db, id, was, now)

  if was.is_withdrawn == now.is_withdrawn and was.scope == now.scope { return }
  before = copy db
  stations = access.stations(db, chief)
  for done, (post_id, marshal_id) in stations {
    invariant every at: Text {
      every who: Text {
        if applies(was, at) != applies(now, at) and stations[..done].has((at, who)) {
          is_told_of_fact(before, db, who, at, id)
        } else {
          is_left_alone(before, db, who, at)
        }
      }
    }

    if was.applies_to(post_id) == now.applies_to(post_id) { continue }
    marshal = access.overseen_by(chief, marshal_id)
    var board = access.noticeboard(before, marshal, post_id)
    match change_to_confirm(before, marshal, post_id, id, was) {
      some(change) => board.fact_changes[id] = change
      none => board.remove_change(id)
    }

    db.save_noticeboard(marshal_id, post_id, board)
    prove is_told_of_fact(before, db, marshal_id, post_id, id)
  }
}

// What a marshal's noticeboard will say of a fact, once it has left this post or come to it.
pub fn change_to_confirm(
  db: State,
  marshal: Marshal,
  post_id: Str,
  fact_id: Str,
  was: Fact,
) -> FactChange? {
  claim if db.facts.row(fact_id) == was {
    (result is not none) == requirements.is_owed_notice(db, marshal.id(), post_id, fact_id)
      and if result is some(change) { is_next_change(db, marshal.id(), post_id, fact_id, change) }
  }

  if db.postings.get(marshal.id()) != post_id { return none }
  board = access.noticeboard(db, marshal, post_id)
  is_leaving = was.applies_to(post_id)
  is_undoing =
    waiting.has_fact_notice(db, marshal, fact_id, board.fact_changes.get(fact_id), is_leaving)
  if not is_leaving {
    return if board.confirmed_gone_here.has(fact_id) and not is_undoing { :back } else { none }
  }

  // A fact that goes again before they've confirmed its return is only news if they've passed it
  // since they confirmed its going.
  version = try progress.last_passed(db, marshal, fact_id, was.current.version)
  if is_undoing
      and access.beliefs(db, marshal).passed_by_then.get(fact_id) is some(by_then)
      and version <= by_then {
    return none
  }

  :gone(version)
}

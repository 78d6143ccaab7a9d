// Tells marshals of a move, and of the changes at their post that no question would bring up, and
// has them confirm each one.
import calls { Seen }
import server/backend { Staff, User }
import server/private_rows { Private }
import ./access { Marshal }
import ./plan { Edition, Fact, Place }
import ./progress
import ./requirements { applies, noticeboard }
import ./saved_notices { FactChange, Noticeboard }
import ./state { State }
import ./waiting { Waiting }

// One version of a fact, without its question.
pub data Quote { version: Int, heading: Text, text: Text }

// A fact that has gone is quoted as the marshal last passed it, and one that's back as it is now.
pub type Change = moved(to: Place) | place(from: Place, to: Place) | gone(Quote) | back(Quote)

// `fact_id` is none if it's about the post itself.
pub data Notice { key fact_id: Text?, post_id: Text, change: Change }

// What a marshal has to confirm at the post where they stand.
pub fn of(db: State, marshal: Marshal) -> List<Notice> {
  claim are_notices_for(db, marshal.id(), result)

  post_id = db.postings.get(marshal.id()) else return []
  Waiting { about_post, about_facts } = waiting.at(db, marshal, post_id)
  of_facts = about_facts.map(((id, change)) => {
    Notice { fact_id: id, post_id, change: quoted(db, id, change) }
  })

  post = db.posts.get(post_id) else panic("nobody stands at a post that doesn't exist")
  change: Change = match about_post {
    none => return of_facts
    some(:moved) => :moved(post.place())
    some(:place(from)) => :place(from, post.place())
  }

  [Notice { fact_id: none, post_id, change }] + of_facts
}

fn quoted(db: State, fact_id: Str, change: FactChange) -> Change {
  match change {
    :gone(version) => :gone(quote(db.edition(fact_id, version)))
    :back => :back(quote(db.facts.get(fact_id)?.current else panic("a fact is never removed")))
  }
}

fn quote(edition: Edition) -> Quote {
  Quote { version: edition.version, heading: edition.wording.heading, text: edition.wording.text }
}

export mutation confirm(user: User, edit db: State, seen: Seen<Notice>) {
  // It counts just when the screen shows a notice as it is now, and clears that one and no other.
  claim succeeds == is_notice_for(old db, user.id, seen.value)
  claim db.all_noticeboards()
    .differs_only_at(old db.all_noticeboards(), (seen.value.post_id, user.id))
  claim if succeeds {
    is_confirmed(
      noticeboard(old db, user.id, seen.value.post_id),
      seen.value,
      noticeboard(db, user.id, seen.value.post_id),
    )
  }

  // privacy.stet needs to know that nothing else went into the row.
  claim if succeeds {
    identical(
      db.all_noticeboards().row((seen.value.post_id, user.id)),
      some(Private(user.id, without(noticeboard(old db, user.id, seen.value.post_id), seen.value))),
    )
  }

  // What they're taken to think of a fact follows what they confirm about it, and nothing else.
  claim db.all_beliefs().differs_only_at(old db.all_beliefs(), user.id)
  claim if succeeds and seen.value.fact_id is some(id) {
    is_remembered(old db, db, user.id, id, is_gone: seen.value.change is :gone(_))
  } else {
    identical(db.all_beliefs(), old db.all_beliefs())
  }

  // Confirming passes no question, and takes no pass away.
  claim identical(db.all_answers(), old db.all_answers())

  marshal = access.oneself(user)
  notice = of(db, marshal).first_where(it => it.fact_id == seen.value.fact_id)
    else fail calls.not_found("That notice isn't part of your briefing now.")
  seen.check_unchanged(notice, "This has just changed, so that doesn't count. Read it again.")

  if notice.fact_id is some(id) {
    (is_gone, version) = (notice.change is :gone(_), latest_pass(db, marshal, id))
    db.save_beliefs(user.id, access.beliefs(db, marshal).after_confirming(id, is_gone, version))
  }

  board = access.noticeboard(db, marshal, notice.post_id)
  db.save_noticeboard(user.id, notice.post_id, without(board, notice))
}

fn without(take board: Noticeboard, notice: Notice) -> Noticeboard {
  if notice.fact_id is some(fact_id) {
    board.remove_change(fact_id)
    if notice.change is :gone(_) {
      board.confirmed_gone_here.add(fact_id)
    } else {
      _ = board.confirmed_gone_here.swap_remove(fact_id)
    }
  } else {
    board.has_moved_here = false
    board.earlier_place = none
  }

  board
}

// That may be later than the one that a notice quotes, if they've passed it at another post.
fn latest_pass(db: State, marshal: Marshal, fact_id: Str) -> Int {
  claim requirements.is_latest_pass(db, marshal.id(), fact_id, result)

  fact = db.facts.get(fact_id) else panic("a fact is never removed")
  progress.last_passed(db, marshal, fact_id, fact.current.version) else 0
}

// ## Making notices

// A marshal's noticeboard at a post, if they were moved there from elsewhere.
pub fn on_arrival(db: State, marshal: Marshal, post_id: Str) -> Noticeboard {
  var board = access.noticeboard(db, marshal, post_id)
  if access.has_had_post(db, marshal) {
    board.has_moved_here = true
    board.earlier_place = none
  }

  board
}

// Call this when a post's name or landmark is saved.
pub fn announce_place(edit db: State, chief: Staff, id: Str, from: Place, to: Place) {
  claim every post_id: Text {
    every marshal_id: Text {
      if post_id == id {
        is_told_of_place(old db, db, marshal_id, post_id, from, to)
      } else {
        is_left_alone(old db, db, marshal_id, post_id)
      }
    }
  }

  before = copy db
  stations = access.stations(db, chief)
  for done, (post_id, marshal_id) in stations {
    invariant every at: Text {
      every who: Text {
        if at == id and stations[..done].has((at, who)) {
          is_told_of_place(before, db, who, at, from, to)
        } else {
          is_left_alone(before, db, who, at)
        }
      }
    }

    if post_id != id { continue }
    var board = access.noticeboard(before, access.overseen_by(chief, marshal_id), post_id)
    if not board.has_moved_here
        and board.earlier_place is none
        and before.postings.get(marshal_id) == post_id {
      board.earlier_place = from
    }

    if board.earlier_place == to { board.earlier_place = none }
    db.save_noticeboard(marshal_id, post_id, board)
  }
}

// Call this just before a fact that `was` saved is replaced with `now`.
pub fn announce_fact(edit db: State, chief: Staff, id: Str, was: Fact, now: Fact) {
  proved require db.facts.row(id) == was
  claim is_announced(old db, db, id, was, now)

  if was.is_withdrawn == now.is_withdrawn and was.scope == now.scope { return }
  before = copy db
  stations = access.stations(db, chief)
  for done, (post_id, marshal_id) in stations {
    invariant every at: Text {
      every who: Text {
        if applies(was, at) != applies(now, at) and stations[..done].has((at, who)) {
          is_told_of_fact(before, db, who, at, id)
        } else {
          is_left_alone(before, db, who, at)
        }
      }
    }

    if was.applies_to(post_id) == now.applies_to(post_id) { continue }
    marshal = access.overseen_by(chief, marshal_id)
    var board = access.noticeboard(before, marshal, post_id)
    match change_to_confirm(before, marshal, post_id, id, was) {
      some(change) => board.fact_changes[id] = change
      none => board.remove_change(id)
    }

    db.save_noticeboard(marshal_id, post_id, board)
    prove is_told_of_fact(before, db, marshal_id, post_id, id)
  }
}

// What a marshal's noticeboard will say of a fact, once it has left this post or come to it.
pub fn change_to_confirm(
  db: State,
  marshal: Marshal,
  post_id: Str,
  fact_id: Str,
  was: Fact,
) -> FactChange? {
  claim if db.facts.row(fact_id) == was {
    (result is not none) == requirements.is_owed_notice(db, marshal.id(), post_id, fact_id)
      and if result is some(change) { is_next_change(db, marshal.id(), post_id, fact_id, change) }
  }

  if db.postings.get(marshal.id()) != post_id { return none }
  board = access.noticeboard(db, marshal, post_id)
  is_leaving = was.applies_to(post_id)
  is_undoing =
    waiting.has_fact_notice(db, marshal, fact_id, board.fact_changes.get(fact_id), is_leaving)
  if not is_leaving {
    return if board.confirmed_gone_here.has(fact_id) and not is_undoing { :back } else { none }
  }

  // A fact that goes again before they've confirmed its return is only news if they've passed it
  // since they confirmed its going.
  version = try progress.last_passed(db, marshal, fact_id, was.current.version)
  if is_undoing and version <= (access.beliefs(db, marshal).passed_by_then.get(fact_id) else 0) {
    return none
  }

  :gone(version)
}

// ## What the claims above hold a marshal's notices to

// It has each of their notices once, beginning with any about the post.
pub spec fn are_notices_for(db: State, marshal_id: Text, shown: [Notice]) -> Bool {
  post_id = db.postings.row(marshal_id) else return shown.is_empty()
  board = noticeboard(db, marshal_id, post_id)
  first = if requirements.has_post_notice(board) { 1 } else { 0 }
  fact_ids = board.fact_changes.keys() + requirements.unsaved_notices(db, marshal_id, post_id)
  shown.size == first + fact_ids.size
    and (if first == 1 { shown[0].fact_id is none })
    and (every i, id in fact_ids { shown[first + i].fact_id == id })
    and every notice in shown { is_notice_for(db, marshal_id, notice) }
}

// Each fact that they have a notice about is among those that are shown.
pub proof fn none_is_left_out(db: State, marshal_id: Text, shown: [Notice], fact_id: Text) {
  require are_notices_for(db, marshal_id, shown)
  require db.postings.row(marshal_id) is some(post_id)
    and requirements.has_fact_notice(db, marshal_id, post_id, fact_id)
  claim any notice in shown { notice.fact_id == fact_id }

  post_id = db.postings.row(marshal_id) else return
  board = noticeboard(db, marshal_id, post_id)
  fact_ids = board.fact_changes.keys() + requirements.unsaved_notices(db, marshal_id, post_id)
  prove fact_ids.has(fact_id)
}

// It's waiting at the marshal's own post, and has the place or the words that it should.
pub spec fn is_notice_for(db: State, marshal_id: Text, shown: Notice) -> Bool {
  Notice { fact_id, post_id, change } = shown
  board = noticeboard(db, marshal_id, post_id)
  db.postings.row(marshal_id) == post_id and match (fact_id, change) {
    (none, :moved(to)) => board.has_moved_here and db.posts.row(post_id)?.place() == to
    (none, :place(from, to)) => not board.has_moved_here
      and board.earlier_place == from
      and db.posts.row(post_id)?.place() == to
    (some(id), :gone(words)) => board.fact_changes.get(id) is some(:gone(version))
      and requirements.edition(db, id, version) is some(passed)
      and is_quote_of(passed, words)
    (some(id), :back(words)) => requirements.has_fact_notice(db, marshal_id, post_id, id)
      and board.fact_changes.get(id) is not some(:gone(_))
      and db.facts.row(id) is some(fact)
      and is_quote_of(fact.current, words)
    else => false
  }
}

spec fn is_quote_of(edition: Edition, shown: Quote) -> Bool {
  shown.version == edition.version
    and shown.heading == edition.wording.heading
    and shown.text == edition.wording.text
}

spec fn is_confirmed(was: Noticeboard, notice: Notice, now: Noticeboard) -> Bool {
  now.earlier_place == (if notice.fact_id is none { none } else { was.earlier_place })
    and now.has_moved_here == (was.has_moved_here and notice.fact_id is not none)
    and every id: Text {
      if id == notice.fact_id {
        not now.fact_changes.has(id)
          and now.confirmed_gone_here.has(id) == (notice.change is :gone(_))
      } else {
        now.fact_changes.get(id) == was.fact_changes.get(id)
          and now.confirmed_gone_here.has(id) == was.confirmed_gone_here.has(id)
      }
    }
}

// Their beliefs take in this confirmation, and what they had passed by then.
pub spec fn is_remembered(
  before: State,
  after: State,
  marshal_id: Text,
  id: Text,
  is_gone: Bool,
) -> Bool {
  was = requirements.beliefs(before, marshal_id)
  any version: Int {
    requirements.is_latest_pass(before, marshal_id, id, version)
      and identical(
        after.all_beliefs().row(marshal_id),
        some(Private(marshal_id, was.after_confirming(id, is_gone, version))),
      )
  }
}

// Each post that the fact has left or come to has been told, and no other noticeboard has changed.
pub spec fn is_announced(before: State, after: State, fact_id: Text, was: Fact, now: Fact) -> Bool {
  every post_id: Text {
    every marshal_id: Text {
      if applies(was, post_id) != applies(now, post_id) {
        is_told_of_fact(before, after, marshal_id, post_id, fact_id)
      } else {
        is_left_alone(before, after, marshal_id, post_id)
      }
    }
  }
}

spec fn is_told_of_fact(
  before: State,
  after: State,
  marshal_id: Text,
  post_id: Text,
  fact_id: Text,
) -> Bool {
  (was, now) = (noticeboard(before, marshal_id, post_id), noticeboard(after, marshal_id, post_id))
  now.fact_changes.has(fact_id) == requirements.is_owed_notice(before, marshal_id, post_id, fact_id)
    and (if now.fact_changes.get(fact_id) is some(change) {
      is_next_change(before, marshal_id, post_id, fact_id, change)
    })
    and (every id: Text {
      id == fact_id or now.fact_changes.get(id) == was.fact_changes.get(id)
    })
    and now.earlier_place == was.earlier_place
    and now.has_moved_here == was.has_moved_here
    and identical(now.confirmed_gone_here, was.confirmed_gone_here)
    and is_own(after, marshal_id, post_id)
}

// A fact that's for the post now will have gone, as the marshal last passed it. Any other is back.
spec fn is_next_change(
  db: State,
  marshal_id: Text,
  post_id: Text,
  id: Text,
  change: FactChange,
) -> Bool {
  fact = db.facts.row(id) else return false
  :gone(version) = change else return not applies(fact, post_id)
  applies(fact, post_id)
    and requirements.answered_right(db, marshal_id, id, version)
    and every later in version + 1..=fact.current.version {
      not requirements.answered_right(db, marshal_id, id, later)
    }
}

// The marshal has a notice just if the post isn't as they last knew it. Someone who is away, and
// has no notice waiting, will take it as they find it. A move's notice takes in the change.
pub spec fn is_told_of_place(
  before: State,
  after: State,
  marshal_id: Text,
  post_id: Text,
  from: Place,
  to: Place,
) -> Bool {
  (was, now) = (noticeboard(before, marshal_id, post_id), noticeboard(after, marshal_id, post_id))
  is_settled = before.postings.row(marshal_id) == post_id and not was.has_moved_here
  known = was.earlier_place else if is_settled { from } else { to }
  now.earlier_place == (if known == to { none } else { some(known) })
    and now.has_moved_here == was.has_moved_here
    and (every id: Text { now.fact_changes.get(id) == was.fact_changes.get(id) })
    and identical(now.confirmed_gone_here, was.confirmed_gone_here)
    and is_own(after, marshal_id, post_id)
}

// Unless it's their first post, the marshal has a notice of the move, in place of any about the
// post's name or landmark. Their notices about facts are as they left them.
pub spec fn is_told_of_move(before: State, after: State, marshal_id: Text, post_id: Text) -> Bool {
  (was, now) = (noticeboard(before, marshal_id, post_id), noticeboard(after, marshal_id, post_id))
  identical(now.fact_changes, was.fact_changes)
    and identical(now.confirmed_gone_here, was.confirmed_gone_here)
    and if requirements.has_had_post(before, marshal_id) {
      now.has_moved_here and now.earlier_place is none
    } else {
      now.has_moved_here == was.has_moved_here and now.earlier_place == was.earlier_place
    }
}

pub spec fn is_left_alone(before: State, after: State, marshal_id: Text, post_id: Text) -> Bool {
  key = (post_id, marshal_id)
  identical(after.all_noticeboards().row(key), before.all_noticeboards().row(key))
}

spec fn is_own(after: State, marshal_id: Text, post_id: Text) -> Bool {
  if after.all_noticeboards().row((post_id, marshal_id)) is some(stored) {
    stored.owner == marshal_id
  }
}

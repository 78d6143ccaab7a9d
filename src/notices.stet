// Tells marshals of the changes at their post that no question would bring up, and has them confirm
// each one.
import calls { Seen }
import server/backend { Staff, User }
import ./access { Marshal }
import ./plan { Edition, Fact, Place }
import ./progress
import ./state { FactChange, State }

// One version of a fact, without its question.
pub data Quote { version: Int, heading: Text, text: Text }

// A fact that has gone is quoted as the marshal last passed it, and one that's back as it is now.
pub type Change = place(from: Place, to: Place) | gone(Quote) | back(Quote)

// `id` is that of the post or the fact that it's about.
pub data Notice { key id: Text, post_id: Text, change: Change }

// What a marshal has to confirm at the post where they stand.
pub fn of(db: State, marshal: Marshal) -> List<Notice> {
  post_id = db.postings.get(marshal.id()) else return []
  board = access.noticeboard(db, marshal, post_id)
  of_facts = board.fact_changes.map((id, change) => {
    Notice { id, post_id, change: quoted(db, id, change) }
  })

  from = board.earlier_place else return of_facts
  post = db.posts.get(post_id) else panic("nobody stands at a post that doesn't exist")
  [Notice { id: post_id, post_id, change: :place(from, post.place()) }] + of_facts
}

fn quoted(db: State, fact_id: Str, change: FactChange) -> Change {
  match change {
    :gone(version) => :gone(quote(db.edition(fact_id, version)))
    :back => :back(quote(db.facts.get(fact_id)?.current else panic("a fact is never removed")))
  }
}

fn quote(edition: Edition) -> Quote {
  Quote { version: edition.version, heading: edition.wording.heading, text: edition.wording.text }
}

export mutation confirm(user: User, edit db: State, seen: Seen<Notice>) {
  marshal = access.oneself(user)
  notice = of(db, marshal).first_where(it => it.id == seen.value.id)
    else fail calls.not_found("That notice isn't part of your briefing now.")
  seen.check_unchanged(notice, "This has just changed, so that doesn't count. Read it again.")

  var board = access.noticeboard(db, marshal, notice.post_id)
  if notice.change is :place(..) {
    board.earlier_place = none
  } else {
    board.fact_changes.retain((id, _) => id != notice.id)
    if notice.change is :gone(_) {
      board.known_gone.add(notice.id)
    } else {
      _ = board.known_gone.swap_remove(notice.id)
    }
  }

  db.save_noticeboard(user.id, notice.post_id, board)
}

// ## Making notices

// Call this when a post's name or landmark is saved.
pub fn announce_place(edit db: State, chief: Staff, post_id: Str, from: Place, to: Place) {
  if from == to { return }
  for marshal_id in access.concerned_with(db, chief, post_id) {
    var board = access.noticeboard(db, access.overseen_by(chief, marshal_id), post_id)
    if board.earlier_place == to {
      board.earlier_place = none
    } else if board.earlier_place is none and db.postings.get(marshal_id) == post_id {
      board.earlier_place = from
    }

    db.save_noticeboard(marshal_id, post_id, board)
  }
}

// Call this when a fact is saved, with the fact as it was and as it will be.
pub fn announce_fact(edit db: State, chief: Staff, fact_id: Str, was: Fact, now: Fact) {
  for post_id in db.posts.all().keys() {
    if was.applies_to(post_id) == now.applies_to(post_id) { continue }
    for marshal_id in access.concerned_with(db, chief, post_id) {
      marshal = access.overseen_by(chief, marshal_id)
      var board = access.noticeboard(db, marshal, post_id)
      match change_to_confirm(db, marshal, post_id, fact_id, was) {
        some(change) => board.fact_changes[fact_id] = change
        none => board.fact_changes.retain((id, _) => id != fact_id)
      }

      db.save_noticeboard(marshal_id, post_id, board)
    }
  }
}

// What a marshal will have to confirm about a fact, once it has left this post or come to it.
pub fn change_to_confirm(
  db: State,
  marshal: Marshal,
  post_id: Str,
  fact_id: Str,
  was: Fact,
) -> FactChange? {
  board = access.noticeboard(db, marshal, post_id)
  is_undone = board.fact_changes.has(fact_id)
  if is_undone or db.postings.get(marshal.id()) != post_id { return none }
  if was.applies_to(post_id) {
    return :gone(try progress.last_passed(db, marshal, fact_id, was.current.version))
  }

  if board.known_gone.has(fact_id) { :back } else { none }
}

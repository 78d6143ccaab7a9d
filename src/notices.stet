// Tells marshals of the changes at their post that no question would bring up, and has them confirm
// each one.
import calls { Seen }
import server/backend { Staff, User }
import ./access { Marshal }
import ./plan { Place }
import ./state { State }

pub type Change = place(from: Place, to: Place)

// `id` is that of the post or the fact that it's about.
pub data Notice { key id: Text, post_id: Text, change: Change }

// What a marshal has to confirm at the post where they stand.
pub fn of(db: State, marshal: Marshal) -> List<Notice> {
  post_id = db.postings.get(marshal.id()) else return []
  from = access.noticeboard(db, marshal, post_id).earlier_place else return []
  post = db.posts.get(post_id) else panic("nobody stands at a post that doesn't exist")
  [Notice { id: post_id, post_id, change: :place(from, post.place()) }]
}

export mutation confirm(user: User, edit db: State, seen: Seen<Notice>) {
  marshal = access.oneself(user)
  notice = of(db, marshal).first_where(it => it.id == seen.value.id)
    else fail calls.not_found("That notice isn't part of your briefing now.")
  seen.check_unchanged(notice, "This has just changed, so that doesn't count. Read it again.")

  var board = access.noticeboard(db, marshal, notice.post_id)
  board.earlier_place = none
  db.save_noticeboard(user.id, notice.post_id, board)
}

// ## Making notices

// Call this when a post's name or landmark is saved.
pub fn announce_place(edit db: State, chief: Staff, post_id: Str, from: Place, to: Place) {
  if from == to { return }
  for marshal_id in access.concerned_with(db, chief, post_id) {
    var board = access.noticeboard(db, access.overseen_by(chief, marshal_id), post_id)
    if board.earlier_place == to {
      board.earlier_place = none
    } else if board.earlier_place is none and db.postings.get(marshal_id) == post_id {
      board.earlier_place = from
    }

    db.save_noticeboard(marshal_id, post_id, board)
  }
}

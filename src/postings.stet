// Who stands where.
import calls { Seen }
import server/backend { Staff, Tx }
import ./access
import ./notices
import ./requirements
import ./state { State }

// `post_id` is none for someone who has no post.
pub data Posting { marshal_id: Text, post_id: Text? }

pub fn of(db: State, marshal_id: Str) -> Posting {
  Posting { marshal_id, post_id: db.postings.get(marshal_id) }
}

// Gives a marshal a post, or takes theirs away. Their answers go with them.
export mutation move(chief: Staff, edit db: State, edit tx: Tx, seen: Seen<Posting>, to: Text?) {
  // A move costs nobody an answer, and disturbs nobody else.
  claim db.postings.differs_only_at(old db.postings, seen.value.marshal_id)
  claim identical(db.all_answers(), old db.all_answers()) and identical(db.facts, old db.facts)

  // Arriving at a post makes a notice there, unless it's their first. No other notice changes.
  claim every post_id: Text {
    every marshal_id: Text {
      if succeeds
          and marshal_id == seen.value.marshal_id
          and to == post_id
          and to != seen.value.post_id {
        notices.is_told_of_move(old db, db, marshal_id, post_id)
      } else {
        notices.is_left_alone(old db, db, marshal_id, post_id)
      }
    }
  }

  // Nobody is briefed at a new post that they haven't heard of.
  claim if succeeds
      and to != seen.value.post_id
      and requirements.has_had_post(old db, seen.value.marshal_id) {
    not requirements.is_briefed(db, seen.value.marshal_id)
  }

  claim if to == seen.value.post_id { identical(db, old db) }

  // The marshal ends up where the chief put them.
  claim if succeeds { db.postings.row(seen.value.marshal_id) == to }

  // A move is refused just when the chief's screen is behind, or the person or the post won't do.
  claim succeeds
    == ((old tx).members.get(seen.value.marshal_id) is some(person)
      and seen.value.post_id == (old db).postings.row(seen.value.marshal_id)
      and if to is some(chosen) {
        (old db).posts.row(chosen) is not none and not person.disabled
      })

  marshal_id = seen.value.marshal_id
  member = tx.members.get(marshal_id) else fail calls.not_found("That person has been removed.")
  seen.check_unchanged(
    of(db, marshal_id),
    "Someone has just moved this marshal. Check their post, and try again.",
  )

  if to is some(post_id) {
    _ = access.post(db, chief, post_id)
    if member.disabled {
      fail calls.invalid("That account is disabled, so it can't be given a post.")
    }
  }

  if to == seen.value.post_id { return }
  post_id = to else return db.stand_down(marshal_id)
  board = notices.on_arrival(db, access.overseen_by(chief, marshal_id), post_id)
  db.save_noticeboard(marshal_id, post_id, board)
  db.postings.put(marshal_id, post_id)
}

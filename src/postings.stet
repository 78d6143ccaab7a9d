// Who stands where.
import calls { Seen }
import server/backend { Staff, Tx }
import ./access
import ./announcing
import ./notice_requirements { is_left_alone, is_told_of_move }
import ./readiness
import ./requirements { briefed_count, is_briefed, is_ready }
import ./state { State }

// `post_id` is none for someone who has no post.
pub data Posting { marshal_id: Text, post_id: Text? }

pub fn of(db: State, marshal_id: Str) -> Posting {
  Posting { marshal_id, post_id: db.postings.get(marshal_id) }
}

// The post that a move would leave short.
pub data Warning { post_id: Text, post_name: Text }

// Gives a marshal a post, or takes theirs away. Their answers go with them. If they aren't spare,
// this only returns a warning, unless `warned_about` is the post that they'd leave.
export mutation move(
  chief: Staff,
  edit db: State,
  edit tx: Tx,
  seen: Seen<Posting>,
  to: Text?,
  warned_about: Text?,
) -> Warning? {
  spec who = seen.value.marshal_id
  spec from = (old db).postings.row(who)

  // A move costs nobody an answer, and disturbs nobody else.
  claim db.postings.differs_only_at(old db.postings, who)
  claim db.all_stood_down().differs_only_at(old db.all_stood_down(), who)
  claim identical(db.all_answers(), old db.all_answers()) and identical(db.facts, old db.facts)

  // The marshal ends up where the chief put them, or else nothing changes.
  claim if succeeds and result is none { db.postings.row(who) == to }
  claim if fails or result is not none or to == from { identical(db, old db) }

  // Arriving at a post makes a notice there, unless it's their first. No other notice changes.
  claim every post_id: Text {
    every marshal_id: Text {
      if marshal_id == who and db.postings.row(who) == post_id and from != post_id {
        is_told_of_move(old db, db, marshal_id, post_id)
      } else {
        is_left_alone(old db, db, marshal_id, post_id)
      }
    }
  }

  // Nobody is briefed at a new post that they haven't heard of.
  claim if db.postings.row(who) != from and requirements.has_had_post(old db, who) {
    not is_briefed(db, who)
  }

  // The chief is warned just when it's owed, and about the right post.
  claim if succeeds {
    (result is not none)
        == (to != from and warned_about != from and not requirements.is_spare(old db, who))
      and if result is some(warning) {
        warning.post_id == from and warning.post_name == db.posts.row(warning.post_id)?.name
      }
  }

  // No post stops being ready unless the chief was warned about it.
  claim every post_id: Text {
    if is_ready(old db, post_id) and warned_about != post_id { is_ready(db, post_id) }
  }

  // A move is refused just when the chief's screen is behind, or the person or the post won't do.
  claim succeeds
    == ((old tx).members.get(who) is some(person)
      and seen.value.post_id == from
      and if to is some(chosen) {
        (old db).posts.row(chosen) is not none and not person.disabled
      })

  marshal_id = seen.value.marshal_id
  member = tx.members.get(marshal_id) else fail calls.not_found("That person has been removed.")
  seen.check_unchanged(
    of(db, marshal_id),
    "Someone has just moved this marshal. Check their post, and try again.",
  )

  if to is some(post_id) {
    _ = access.post(db, chief, post_id)
    if member.disabled {
      fail calls.invalid("That account is disabled, so it can't be given a post.")
    }
  }

  if to == seen.value.post_id { return none }
  if warned_about != seen.value.post_id and warning_for(db, chief, marshal_id) is some(warning) {
    return warning
  }

  if to is some(post_id) {
    board = announcing.on_arrival(db, access.overseen_by(chief, marshal_id), post_id)
    db.save_noticeboard(marshal_id, post_id, board)
    db.postings.put(marshal_id, post_id)
  } else {
    db.stand_down(marshal_id)
  }

  prove every other: Text {
    other == who or is_briefed(db, other) == is_briefed(old db, other)
  }

  prove every post_id: Text {
    if is_ready(old db, post_id) and warned_about != post_id { is_ready(db, post_id) }
  } by {
    loses_just_the_mover(old db, db, who, post_id)
  }

  none
}

fn warning_for(db: State, chief: Staff, marshal_id: Str) -> Warning? {
  claim (result is none) == requirements.is_spare(db, marshal_id)
  claim if result is some(warning) {
    warning.post_id == db.postings.row(marshal_id)
      and warning.post_name == db.posts.row(warning.post_id)?.name
  }

  post_id = try db.postings.get(marshal_id)
  post = db.posts.get(post_id) else panic("nobody stands at a post that doesn't exist")
  if readiness.of_post(db, chief, post_id, post).can_spare(marshal_id) { return none }
  Warning { post_id, post_name: post.name }
}

// If only one marshal's post and briefing change, no post loses any briefed person but them.
proof fn loses_just_the_mover(before: State, after: State, who: Text, post_id: Text) {
  require every id: Text {
    id == who
      or (after.postings.row(id) == before.postings.row(id)
        and is_briefed(after, id) == is_briefed(before, id))
  }

  spec was_counted = before.postings.row(who) == post_id and is_briefed(before, who)
  claim briefed_count(after, post_id) >= briefed_count(before, post_id) - Int(was_counted)

  was = requirements.crew(before, post_id).filter(id => is_briefed(before, id))
  now = requirements.crew(after, post_id).filter(id => is_briefed(after, id))
  prove was.all_distinct(id => id)
  prove every id in was {
    before.postings.row(id) == post_id and is_briefed(before, id)
  }

  prove every id in was { id == who or requirements.crew(after, post_id).has(id) }
  prove every id in was { id == who or now.has(id) }
  if was_counted { pigeonhole(was, id => id, now + [who]) } else { pigeonhole(was, id => id, now) }
}

// Shows a marshal their notices, and has them confirm each one. announcing.stet makes them.
import calls { Seen }
import server/backend { User }
import server/private_rows { Private }
import ./access { Marshal }
import ./notice_requirements { are_notices_for, is_confirmed, is_notice_for, is_remembered }
import ./plan { Edition, Place }
import ./progress
import ./requirements { noticeboard }
import ./saved_notices { FactChange, Noticeboard }
import ./state { State }
import ./waiting { Waiting }

// One version of a fact, without its question.
pub data Quote { version: Int, heading: Text, text: Text }

// A fact that has gone is quoted as the marshal last passed it, and one that's back as it is now.
pub type Change = moved(to: Place) | place(from: Place, to: Place) | gone(Quote) | back(Quote)

// `fact_id` is none if it's about the post itself.
pub data Notice { key fact_id: Text?, post_id: Text, change: Change }

// What a marshal has to confirm at the post where they stand.
pub fn of(db: State, marshal: Marshal) -> List<Notice> {
  claim are_notices_for(db, marshal.id(), result)

  post_id = db.postings.get(marshal.id()) else return []
  Waiting { about_post, about_facts } = waiting.at(db, marshal, post_id)
  of_facts = about_facts.map(((id, change)) => {
    Notice { fact_id: id, post_id, change: quoted(db, id, change) }
  })

  post = db.posts.get(post_id) else panic("nobody stands at a post that doesn't exist")
  change: Change = match about_post {
    none => return of_facts
    some(:moved) => :moved(post.place())
    some(:place(from)) => :place(from, post.place())
  }

  [Notice { fact_id: none, post_id, change }] + of_facts
}

fn quoted(db: State, fact_id: Str, change: FactChange) -> Change {
  match change {
    :gone(version) => :gone(quote(db.edition(fact_id, version)))
    :back => :back(quote(current_edition(db, fact_id)))
  }
}

fn current_edition(db: State, fact_id: Str) -> Edition {
  db.facts.get(fact_id)?.current else panic("a fact is never removed")
}

fn quote(edition: Edition) -> Quote {
  Quote { version: edition.version, heading: edition.wording.heading, text: edition.wording.text }
}

export mutation confirm(user: User, edit db: State, seen: Seen<Notice>) {
  // It counts just when the screen shows a notice as it is now, and clears that one and no other.
  claim succeeds == is_notice_for(old db, user.id, seen.value)
  claim db.all_noticeboards()
    .differs_only_at(old db.all_noticeboards(), (seen.value.post_id, user.id))
  claim if succeeds {
    is_confirmed(
      noticeboard(old db, user.id, seen.value.post_id),
      seen.value,
      noticeboard(db, user.id, seen.value.post_id),
    )
  }

  // privacy.stet needs to know that nothing else went into the row.
  claim if succeeds {
    identical(
      db.all_noticeboards().row((seen.value.post_id, user.id)),
      some(
        Private(
          user.id,
          after_confirming(noticeboard(old db, user.id, seen.value.post_id), seen.value),
        )
      ),
    )
  }

  // What they're taken to think of a fact follows what they confirm about it, and nothing else.
  claim db.all_beliefs().differs_only_at(old db.all_beliefs(), user.id)
  claim if succeeds and seen.value.fact_id is some(id) {
    is_remembered(old db, db, user.id, id, is_gone: seen.value.change is :gone(_))
  } else {
    identical(db.all_beliefs(), old db.all_beliefs())
  }

  // Confirming passes no question, and takes no pass away.
  claim identical(db.all_answers(), old db.all_answers())

  marshal = access.oneself(user)
  notice = of(db, marshal).first_where(it => it.fact_id == seen.value.fact_id)
    else fail calls.not_found("That notice isn't part of your briefing now.")
  seen.check_unchanged(notice, "This has just changed, so that doesn't count. Read it again.")

  if notice.fact_id is some(id) {
    // This may be later than the version that the notice quotes, if they've passed it elsewhere.
    version = progress.last_passed(db, marshal, id, current_edition(db, id).version)
    is_gone = notice.change is :gone(_)
    db.save_beliefs(user.id, access.beliefs(db, marshal).after_confirming(id, is_gone, version))
  }

  board = access.noticeboard(db, marshal, notice.post_id)
  db.save_noticeboard(user.id, notice.post_id, after_confirming(board, notice))
}

// The notice goes, and if it's about a fact, the board records whether that had gone.
fn after_confirming(take board: Noticeboard, notice: Notice) -> Noticeboard {
  if notice.fact_id is some(fact_id) {
    board.remove_change(fact_id)
    if notice.change is :gone(_) {
      board.confirmed_gone_here.add(fact_id)
    } else {
      _ = board.confirmed_gone_here.swap_remove(fact_id)
    }
  } else {
    board.has_moved_here = false
    board.earlier_place = none
  }

  board
}

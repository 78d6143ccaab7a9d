// What "briefed" means, in the brief's own terms, for claims to hold the code to. None of this
// runs, and it calls none of the code that it judges.
import unicode
import server/private_rows
import ./plan { Edition, Fact, Scope, Wording }
import ./saved_notices { Beliefs, Noticeboard }
import ./state { Answer, State }

pub spec fn applies(fact: Fact, post_id: Text) -> Bool {
  not fact.is_withdrawn and covers(fact.scope, post_id)
}

pub spec fn covers(scope: Scope, post_id: Text) -> Bool {
  scope is :every_post or (scope is :chosen(post_ids) and post_ids.has(post_id))
}

// The facts for a marshal's post with their ids, oldest first.
pub spec fn needed_facts(db: State, marshal_id: Text) -> [(Text, Fact)] {
  post_id = db.postings.row(marshal_id) else return []
  db.facts.entries().filter(((_, fact)) => applies(fact, post_id))
}

pub spec fn edition(db: State, fact_id: Text, version: Int) -> Edition? {
  current = db.facts.row(fact_id)?.current
  if current?.version == version { current } else { db.past_editions.row((fact_id, version)) }
}

pub spec fn saved_answer(db: State, marshal_id: Text, fact_id: Text, version: Int) -> Answer? {
  stored = try db.all_answers().row((marshal_id, fact_id, version))
  stored.read(private_rows.read_as(marshal_id))
}

pub spec fn answered_right(db: State, marshal_id: Text, fact_id: Text, version: Int) -> Bool {
  saved_answer(db, marshal_id, fact_id, version) is some(answer) and answer.is_right
}

// It's the latest version of the fact that they've passed, or none if they've passed none.
pub spec fn is_last_passed(db: State, marshal_id: Text, fact_id: Text, version: Int?) -> Bool {
  current = db.facts.row(fact_id)?.current.version else return false
  last = version else return every any_version in 1..=current {
    not answered_right(db, marshal_id, fact_id, any_version)
  }

  1 <= last <= current
    and answered_right(db, marshal_id, fact_id, last)
    and every later in last + 1..=current { not answered_right(db, marshal_id, fact_id, later) }
}

pub spec fn noticeboard(db: State, marshal_id: Text, post_id: Text) -> Noticeboard {
  stored = db.all_noticeboards().row((post_id, marshal_id)) else return Noticeboard {}
  stored.read(private_rows.read_as(marshal_id)) else Noticeboard {}
}

pub spec fn beliefs(db: State, marshal_id: Text) -> Beliefs {
  stored = db.all_beliefs().row(marshal_id) else return Beliefs {}
  stored.read(private_rows.read_as(marshal_id)) else Beliefs {}
}

// The last notice that they confirmed about this fact, at any post, said that it had gone. They may
// well be right.
pub spec fn thinks_gone(db: State, marshal_id: Text, fact_id: Text) -> Bool {
  beliefs(db, marshal_id).gone.has(fact_id)
}

// They think that the fact has gone, but it applies to this post, so they have a notice about it.
pub spec fn wrongly_thinks_gone(db: State, marshal_id: Text, post_id: Text, fact_id: Text) -> Bool {
  thinks_gone(db, marshal_id, fact_id)
    and db.facts.row(fact_id) is some(fact)
    and applies(fact, post_id)
}

// The facts that they wrongly think have gone from a post, apart from those that have a saved
// notice there.
pub spec fn unsaved_notices(db: State, marshal_id: Text, post_id: Text) -> [Text] {
  beliefs(db, marshal_id).gone.keys().filter(id => {
    wrongly_thinks_gone(db, marshal_id, post_id, id)
      and not noticeboard(db, marshal_id, post_id).fact_changes.has(id)
  })
}

// They have a post, have lost one, or have answered a question.
pub spec fn has_had_post(db: State, marshal_id: Text) -> Bool {
  db.postings.row(marshal_id) is not none
    or db.all_stood_down().row(marshal_id) is not none
    or db.all_answers().count_in(:under(marshal_id)) > 0
}

// A notice of a move, or else of a new name or landmark.
pub spec fn has_post_notice(board: Noticeboard) -> Bool {
  board.has_moved_here or board.earlier_place is not none
}

pub spec fn has_fact_notice(db: State, marshal_id: Text, post_id: Text, fact_id: Text) -> Bool {
  noticeboard(db, marshal_id, post_id).fact_changes.has(fact_id)
    or wrongly_thinks_gone(db, marshal_id, post_id, fact_id)
}

pub spec fn has_notice(db: State, marshal_id: Text, post_id: Text) -> Bool {
  has_post_notice(noticeboard(db, marshal_id, post_id))
    or any id: Text { has_fact_notice(db, marshal_id, post_id, id) }
}

// They've passed a version of the fact since they last confirmed that it had gone.
pub spec fn has_passed_since(db: State, marshal_id: Text, fact_id: Text) -> Bool {
  fact = db.facts.row(fact_id) else return false
  any version in 1..=fact.current.version {
    answered_right(db, marshal_id, fact_id, version)
      and version > (beliefs(db, marshal_id).passed_by_then.get(fact_id) else 0)
  }
}

// Whether a marshal's noticeboard has a fact after it next leaves this post, or comes to it. They
// have to stand there. A change that undoes one that they haven't confirmed leaves none, unless the
// fact is leaving and they've passed it in between.
pub spec fn is_owed_notice(db: State, marshal_id: Text, post_id: Text, fact_id: Text) -> Bool {
  fact = db.facts.row(fact_id) else return false
  is_undoing = has_fact_notice(db, marshal_id, post_id, fact_id)
  db.postings.row(marshal_id) == post_id
    and if not applies(fact, post_id) {
      not is_undoing and noticeboard(db, marshal_id, post_id).confirmed_gone_here.has(fact_id)
    } else if is_undoing {
      has_passed_since(db, marshal_id, fact_id)
    } else {
      any version in 1..=fact.current.version { answered_right(db, marshal_id, fact_id, version) }
    }
}

// How many notices a marshal has to confirm at the post where they stand.
pub spec fn notice_count(db: State, marshal_id: Text) -> Int {
  post_id = db.postings.row(marshal_id) else return 0
  board = noticeboard(db, marshal_id, post_id)
  board.fact_changes.size
    + unsaved_notices(db, marshal_id, post_id).size
    + if has_post_notice(board) { 1 } else { 0 }
}

// The marshal's post has facts, they've correctly answered the current version of each, and they
// have no notice to confirm there.
pub spec fn is_briefed(db: State, marshal_id: Text) -> Bool {
  post_id = db.postings.row(marshal_id) else return false
  has_facts = any id: Text { db.facts.row(id) is some(fact) and applies(fact, post_id) }
  has_facts and not has_notice(db, marshal_id, post_id) and every id: Text {
    if db.facts.row(id) is some(fact) and applies(fact, post_id) {
      answered_right(db, marshal_id, id, fact.current.version)
    }
  }
}

// The ids of those who stand at a post, each once.
pub spec fn crew(db: State, post_id: Text) -> [Text] {
  claim result.all_distinct(id => id)
  claim every id: Text { result.has(id) == (db.postings.row(id) == post_id) }

  db.postings.entries().filter(((_, at)) => at == post_id).map(((marshal_id, _)) => marshal_id)
}

pub spec fn briefed_count(db: State, post_id: Text) -> Int {
  crew(db, post_id).count(marshal_id => is_briefed(db, marshal_id))
}

pub spec fn is_ready(db: State, post_id: Text) -> Bool {
  db.posts.row(post_id) is some(post) and briefed_count(db, post_id) >= post.needed
}

// They have no post, or their leaving would keep enough people there and, when they're briefed,
// enough briefed people too.
pub spec fn is_spare(db: State, marshal_id: Text) -> Bool {
  post_id = db.postings.row(marshal_id) else return true
  post = db.posts.row(post_id) else return false
  crew(db, post_id).size - 1 >= post.needed
    and if is_briefed(db, marshal_id) { briefed_count(db, post_id) - 1 >= post.needed }
}

// Nobody has passed the fact's current version, and nobody at a post that it applies to is briefed.
pub spec fn is_open_for_everyone(db: State, fact_id: Text) -> Bool {
  fact = db.facts.row(fact_id) else return false
  every marshal_id: Text {
    not answered_right(db, marshal_id, fact_id, fact.current.version)
      and if db.postings.row(marshal_id) is some(post_id) and applies(fact, post_id) {
        not is_briefed(db, marshal_id)
      }
  }
}

// A marshal could tell the two apart. Spaces around a part, and the order of the answers, don't
// count.
pub spec fn words_differ(a: Wording, b: Wording) -> Bool {
  unicode.trim(a.heading) != unicode.trim(b.heading)
    or unicode.trim(a.text) != unicode.trim(b.text)
    or unicode.trim(a.question) != unicode.trim(b.question)
    or unicode.trim(a.right_answer) != unicode.trim(b.right_answer)
    or any wrong in a.wrong_answers { not offers(b, unicode.trim(wrong)) }
    or any wrong in b.wrong_answers { not offers(a, unicode.trim(wrong)) }
}

pub spec fn offers(wording: Wording, trimmed_choice: Str) -> Bool {
  unicode.trim(wording.right_answer) == trimmed_choice
    or any wrong in wording.wrong_answers { unicode.trim(wrong) == trimmed_choice }
}

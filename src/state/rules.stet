// The rules that every change has to follow. They're tested after each change, and proved for
// every mutation too. A rule's function is `inline` where a proof can't follow it otherwise.
part of state

pub State is saved_state.Stored {
  keeps_members = true
  keeps_jobs = true
  staff_role = Role.chief.rank()

  fn rules(before: State, after: State, edit tx: saved_state.Tx) {
    // A new table won't compile until it's listed here, so decide then which rules it needs.
    State {
      names: _,
      posts: _,
      facts: _,
      past_editions: _,
      postings: _,
      stood_down: _,
      answers: _,
      reminded_at: _,
      noticeboards: _,
      beliefs: _,
    } = after

    is_chief = tx.role >= Role.chief.rank()

    kept_names = tx.keeps_rule(
      "only a chief sets someone else's name",
      is_chief or only_own_name(before, after, tx.user_id),
    )
    proved require kept_names

    kept_plan =
      tx.keeps_rule("only a chief changes the plan", is_chief or is_same_plan(before, after))
    proved require kept_plan

    kept_versions = tx.keeps_rule(
      "a fact gets a new version just when its words change",
      versions_follow_words(before, after),
    )
    proved require kept_versions

    kept_history =
      tx.keeps_rule("words that are replaced are kept for good", keeps_history(before, after))
    proved require kept_history

    kept_own =
      tx.keeps_rule("nobody answers for someone else", only_own_answers(before, after, tx.user_id))
    proved require kept_own

    kept_current = tx.keeps_rule(
      "an answer is to the current version of a fact for one's post",
      answers_are_current(before, after),
    )
    proved require kept_current

    kept_marking =
      tx.keeps_rule("the right answer passes, and no other", marks_fairly(before, after))
    proved require kept_marking

    kept_passes = tx.keeps_rule("a right answer is never taken away", passes_stay(before, after))
    proved require kept_passes

    kept_notices = tx.keeps_rule(
      "nobody confirms a notice for someone else",
      notices_stay(before, after, tx.user_id, is_chief),
    )
    proved require kept_notices

    kept_beliefs = tx.keeps_rule(
      "nobody else changes what a marshal thinks has gone",
      only_own_beliefs(before, after, tx.user_id),
    )
    proved require kept_beliefs

    kept_moves = tx.keeps_rule(
      "each move after the first post has to be confirmed",
      moves_are_told(before, after),
    )
    proved require kept_moves

    kept_firsts = tx.keeps_rule("nobody has a first post twice", remembers_posts(before, after))
    proved require kept_firsts
  }

  fn invariants(before: State, after: State, edit checks: saved_state.Checks) {
    kept_posts =
      checks.keeps_rule("nobody stands at a post that doesn't exist", posts_exist(before, after))
    proved require kept_posts

    versions_exist = answered_versions_exist(before, after)
    kept_versions = checks.keeps_rule("no version is answered before it's written", versions_exist)
    proved require kept_versions
    proved require if before.is_valid() and checks.have_passed() { after.is_valid() }
  }
}

// ## The plan

fn only_own_name(before: State, after: State, user_id: Str) -> Bool {
  after.names.all_changes(before.names, (id, _, _) => id == user_id)
}

fn is_same_plan(before: State, after: State) -> Bool {
  after.posts.all_changes(before.posts, (_, _, _) => false)
    and after.facts.all_changes(before.facts, (_, _, _) => false)
    and after.past_editions.all_changes(before.past_editions, (_, _, _) => false)
    and after.postings.all_changes(before.postings, (_, _, _) => false)
    and after.stood_down.all_changes(before.stood_down, (_, _, _) => false)
}

// A fact is never removed, or its id and versions could come back with other words.
fn versions_follow_words(before: State, after: State) -> Bool {
  after.facts.all_changes(before.facts, (_, old_fact, new_fact) => {
    earlier = old_fact else return true
    new_fact is some(later) and may_follow(earlier.current, later.current)
  })
}

fn may_follow(earlier: Edition, later: Edition) -> Bool {
  if later.wording == earlier.wording {
    later.version == earlier.version
  } else {
    later.version > earlier.version
  }
}

// A marshal's briefing can't be shown without the edition that they last passed.
fn keeps_history(before: State, after: State) -> Bool {
  is_archived = after.facts.all_changes(before.facts, (id, old_fact, new_fact) => {
    earlier = old_fact?.current else return true
    new_fact?.current == earlier or after.past_editions.get((id, earlier.version)) == earlier
  })

  only_archives = after.past_editions.all_changes(before.past_editions, ((id, version), _, row) => {
    row?.version == version and row == before.facts.get(id)?.current
  })

  is_archived and only_archives
}

// ## Answers

fn only_own_answers(before: State, after: State, user_id: Str) -> Bool {
  after.answers.all_changes(before.answers, ((marshal_id, _, _), _, row) => {
    marshal_id == user_id and (row is none or row?.owner == marshal_id)
  })
}

fn answers_are_current(before: State, after: State) -> Bool {
  after.answers.all_changes(before.answers, ((marshal_id, id, version), _, _) => {
    after.fact_for(marshal_id, id)?.current.version == version
  })
}

fn marks_fairly(before: State, after: State) -> Bool {
  after.answers.all_changes(before.answers, ((_, id, _), _, row) => {
    stored = row else return true
    given = stored.read(private_rows.read_as(stored.owner)) else return false
    given.is_right == (after.facts.get(id)?.current.wording.right_answer == given.choice)
  })
}

fn passes_stay(before: State, after: State) -> Bool {
  after.answers.all_changes(before.answers, ((marshal_id, _, _), old_row, _) => {
    stored = old_row else return true
    stored.read(private_rows.read_as(marshal_id))?.is_right != true
  })
}

// No version is answered before it's written. That's why a new one is open for everyone.
pub spec fn State.is_valid(self) -> Bool {
  every key: (Text, Text, Int) {
    if @answers.row(key) is not none {
      @facts.row(key.1) is some(fact) and key.2 <= fact.current.version
    }
  }
}

pub proof fn new_state_is_valid() { claim State {}.is_valid() }

inline fn answered_versions_exist(before: State, after: State) -> Bool {
  after.answers.all_changes(
    before.answers,
    ((_, id, version), _, _) => after.has_version(id, version),
  )
    and after.facts.all_changes(before.facts, (id, old_fact, _) => {
      earlier = old_fact else return true
      after.has_version(id, earlier.current.version)
    })
}

fn State.has_version(self, fact_id: Str, version: Int) -> Bool {
  @facts.get(fact_id) is some(fact) and version <= fact.current.version
}

// ## Notices

// A noticeboard can also go with its post, or with its owner's invitation.
inline fn notices_stay(before: State, after: State, user_id: Str, is_chief: Bool) -> Bool {
  after.noticeboards.all_changes(before.noticeboards, ((post_id, marshal_id), _, row) => {
    if row is some(stored) and stored.owner != marshal_id { return false }
    if marshal_id == user_id { return true }
    if row is none and not (after.posts.has(post_id) and after.names.has(marshal_id)) {
      return true
    }

    is_chief and confirms_nothing(before, after, private_rows.read_as(marshal_id), post_id)
  })
}

// Each of a marshal's notices at a post stays, unless what it's about is undone, or a move replaces
// it.
fn confirms_nothing(before: State, after: State, reader: Reader, post_id: Str) -> Bool {
  (was, now) = (before.noticeboard(reader, post_id), after.noticeboard(reader, post_id))
  arrives =
    before.postings.get(reader.owner) != post_id and after.postings.get(reader.owner) == post_id
  keeps_move = now.has_moved_here or not was.has_moved_here
  keeps_place = was.earlier_place is none
    or (arrives and now.has_moved_here)
    or was.earlier_place == now.earlier_place
    or was.earlier_place == after.posts.get(post_id)?.place()
  keeps_facts = was.fact_changes.all((id, change) => {
    now.fact_changes.get(id) == change
      or before.facts.get(id)?.applies_to(post_id) != after.facts.get(id)?.applies_to(post_id)
  })

  keeps_move and keeps_place and keeps_facts and was.confirmed_gone_here == now.confirmed_gone_here
}

// A start, which is nobody's change, fills in the rows that an earlier release didn't keep.
fn only_own_beliefs(before: State, after: State, user_id: Str) -> Bool {
  after.beliefs.all_changes(before.beliefs, (marshal_id, old_row, row) => {
    row?.owner == marshal_id and (marshal_id == user_id or (user_id == "" and old_row is none))
  })
}

// ## Who stands where

inline fn posts_exist(before: State, after: State) -> Bool {
  State { posts, postings, .. } = after
  postings.all_new_values(before.postings, id => id, id => posts.has(id))
    and posts.all_changes(before.posts, (id, _, _) => posts.has(id) or not after.has_marshals(id))
}

fn moves_are_told(before: State, after: State) -> Bool {
  after.postings.all_changes(before.postings, (marshal_id, _, row) => {
    post_id = row else return true
    reader = private_rows.read_as(marshal_id)
    not before.has_had_post(reader) or after.noticeboard(reader, post_id).has_moved_here
  })
}

// Only a withdrawn invitation takes someone's name away.
fn remembers_posts(before: State, after: State) -> Bool {
  State { names, postings, stood_down, .. } = after
  postings.all_changes(before.postings, (id, _, row) => {
    row is not none or stood_down.has(id) or not names.has(id)
  })
    and stood_down.all_changes(
      before.stood_down,
      (id, _, row) => row is not none or not names.has(id),
    )
}

// What the server saves, and the rules that every change has to follow.
import server/backend { Staff }
import server/members
import server/private_rows { Private, Reader }
import server/saved_state
import server/store
import ./plan { Edition, Fact, Place, Post }
import ./roles { Role }

pub type UserName = Text
  where not it.is_blank() and it.char_count() <= 100, "Enter a name of up to 100 characters."

// A marshal's latest answer to one version of a fact.
pub data Answer { choice: Text, is_right: Bool, wrong_tries: Int, at: Moment }

// A fact has left a post, or has come back to it.
pub type FactChange = gone(last_passed_version: Int) | back

// The notices that are saved for one marshal at one post. waiting.stet adds those that aren't.
pub data Noticeboard {
  earlier_place: Place? = none,  // the post as they last knew it, if it has changed since
  fact_changes: Map<Text, FactChange> = Map(),  // by fact
  // The facts of which the last thing they confirmed here was their going. Unlike `Beliefs.gone`,
  // this ignores what they've confirmed at other posts.
  confirmed_gone_here: Set<Text> = Set(),
  // They have yet to confirm their move here. That takes the place of `earlier_place`. It can stay
  // when they leave, since coming back is another move.
  has_moved_here: Bool = false,
}

pub Noticeboard is store.Row { confirmed_gone_here as "known_gone" }

// The others keep their order, so that they don't move about on the screen.
pub fn Noticeboard.remove_change(edit self, fact_id: Str) {
  claim every id: Text {
    @fact_changes.get(id) == if id == fact_id { none } else { (old @fact_changes).get(id) }
  }

  @fact_changes.retain((id, _) => id != fact_id)
}

// What one marshal has confirmed about facts, wherever they stood.
pub data Beliefs {
  // The facts that they think have gone, since that's the last thing they confirmed about each.
  gone: Set<Text> = Set(),
  // By fact, the latest version that they had passed when they last confirmed its going.
  passed_by_then: Map<Text, Int> = Map(),
}

// The other facts keep their order, as their notices then do.
pub fn Beliefs.after_confirming(self, fact_id: Str, is_gone: Bool, latest_pass: Int) -> Beliefs {
  claim every id: Text {
    result.gone.has(id) == (if id == fact_id { is_gone } else { @gone.has(id) })
      and result.passed_by_then.get(id)
        == if id == fact_id and is_gone { some(latest_pass) } else { @passed_by_then.get(id) }
  }

  var next = self
  if is_gone {
    next.gone.add(fact_id)
    next.passed_by_then[fact_id] = latest_pass
  } else {
    next.gone.retain(id => id != fact_id)
  }

  next
}

pub data PostingIndexes { post: store.Index<Text> }

pub PostingIndexes is store.Indexes<Text, Text> {
  fn add_keys(edit self, _marshal_id: Text, post_id: Text) { @post.add(post_id) }
}

pub type State {
  pub names: store.Table<Text, UserName> = store.Table(),                // by user id
  pub posts: store.Table<Text, Post> = store.Table(),                    // by id
  pub facts: store.Table<Text, Fact> = store.Table(),                    // by id
  pub past_editions: store.Table<(Text, Int), Edition> = store.Table(),  // by fact and version

  // The id of each marshal's post, by their user id.
  pub postings: store.Table<Text, Text, store.InMemory, PostingIndexes> = store.Table(),

  // Those who have ever been left with no post, after having one. See `has_had_post`.
  stood_down: store.Table<Text, ()> = store.Table(),

  // By marshal, fact and version. An answer isn't tied to a post, so it survives a move.
  // This isn't pub, since even a key or a count would say who has answered.
  answers: store.Table<(Text, Text, Int), Private<Answer>> = store.Table(),
  pub reminded_at: store.Table<Text, Moment> = store.Table(),  // by marshal

  // By post and marshal, and private as the answers are.
  noticeboards: store.Table<(Text, Text), Private<Noticeboard>> = store.Table(),
  beliefs: store.Table<Text, Private<Beliefs>> = store.Table(),  // by marshal, and private too
}

pub State is store.Tables

pub const database = saved_state.Database<State>.new()

// Users sign in with an email address that they've shown is theirs. Their session is in a cookie.
pub const store_options: saved_state.Options = saved_state.Options {
  members: members.Options {
    token_transport: :cookie,
    names: :confirmed_emails,
    top_role: Role.chief.rank(),  // This lets one chief remove another who has left.
  },
}

pub State is saved_state.Stored {
  keeps_members = true
  keeps_jobs = true
  staff_role = Role.chief.rank()

  // These are tested after every change, and proved for every mutation too.
  fn rules(before: State, after: State, edit tx: saved_state.Tx) {
    State {
      names,
      posts,
      facts,
      past_editions,
      postings,
      stood_down,
      answers,
      reminded_at: _,
      noticeboards,
      beliefs,
    } = after

    is_chief = tx.role >= Role.chief.rank()

    only_own_name = names.all_changes(before.names, (user_id, _, _) => user_id == tx.user_id)
    kept_names = tx.keeps_rule("only a chief sets someone else's name", is_chief or only_own_name)
    proved require kept_names

    is_same_plan = posts.all_changes(before.posts, (_, _, _) => false)
      and facts.all_changes(before.facts, (_, _, _) => false)
      and past_editions.all_changes(before.past_editions, (_, _, _) => false)
      and postings.all_changes(before.postings, (_, _, _) => false)
      and stood_down.all_changes(before.stood_down, (_, _, _) => false)
    kept_plan = tx.keeps_rule("only a chief changes the plan", is_chief or is_same_plan)
    proved require kept_plan

    // A fact is never removed, or its id and versions could come back with other words.
    versions_follow_words = facts.all_changes(before.facts, (_, old_fact, new_fact) => {
      earlier = old_fact else return true
      new_fact is some(later) and may_follow(earlier.current, later.current)
    })

    kept_versions =
      tx.keeps_rule("a fact gets a new version just when its words change", versions_follow_words)
    proved require kept_versions

    // A marshal's briefing can't be shown without the edition that they last passed.
    is_archived = facts.all_changes(before.facts, (id, old_fact, new_fact) => {
      earlier = old_fact?.current else return true
      new_fact?.current == earlier or past_editions.get((id, earlier.version)) == earlier
    })

    only_archives = past_editions.all_changes(before.past_editions, ((id, version), _, row) => {
      row?.version == version and row == before.facts.get(id)?.current
    })

    kept_history =
      tx.keeps_rule("words that are replaced are kept for good", is_archived and only_archives)
    proved require kept_history

    only_own = answers.all_changes(before.answers, ((marshal_id, _, _), _, row) => {
      marshal_id == tx.user_id and (row is none or row?.owner == marshal_id)
    })

    kept_own = tx.keeps_rule("nobody answers for someone else", only_own)
    proved require kept_own

    only_current = answers.all_changes(before.answers, ((marshal_id, id, version), _, _) => {
      after.fact_for(marshal_id, id)?.current.version == version
    })

    kept_current =
      tx.keeps_rule("an answer is to the current version of a fact for one's post", only_current)
    proved require kept_current

    marked_fairly = answers.all_changes(before.answers, ((_, id, _), _, row) => {
      stored = row else return true
      given = stored.read(private_rows.read_as(stored.owner)) else return false
      given.is_right == (facts.get(id)?.current.wording.right_answer == given.choice)
    })

    kept_marking = tx.keeps_rule("the right answer passes, and no other", marked_fairly)
    proved require kept_marking

    passes_stay = answers.all_changes(before.answers, ((marshal_id, _, _), old_row, _) => {
      stored = old_row else return true
      stored.read(private_rows.read_as(marshal_id))?.is_right != true
    })

    kept_passes = tx.keeps_rule("a right answer is never taken away", passes_stay)
    proved require kept_passes

    // A noticeboard can also go with its post, or with its owner's invitation.
    notices_stay = noticeboards.all_changes(
      before.noticeboards,
      ((post_id, marshal_id), _, row) => {
        if row is some(stored) and stored.owner != marshal_id { return false }
        if marshal_id == tx.user_id { return true }
        if row is none and not (posts.has(post_id) and names.has(marshal_id)) { return true }
        is_chief and confirms_nothing(before, after, private_rows.read_as(marshal_id), post_id)
      },
    )

    // A start, which is nobody's change, fills in the rows that an earlier release didn't keep.
    beliefs_stay = beliefs.all_changes(before.beliefs, (marshal_id, old_row, row) => {
      row?.owner == marshal_id
        and (marshal_id == tx.user_id or (tx.user_id == "" and old_row is none))
    })

    kept_notices =
      tx.keeps_rule("nobody confirms a notice for someone else", notices_stay and beliefs_stay)
    proved require kept_notices

    moves_are_told = postings.all_changes(before.postings, (marshal_id, _, row) => {
      post_id = row else return true
      reader = private_rows.read_as(marshal_id)
      not before.has_had_post(reader) or after.noticeboard(reader, post_id).has_moved_here
    })

    kept_moves = tx.keeps_rule("each move after the first post has to be confirmed", moves_are_told)
    proved require kept_moves

    // Only a withdrawn invitation takes someone's name away.
    is_remembered = postings.all_changes(before.postings, (id, _, row) => {
      row is not none or stood_down.has(id) or not names.has(id)
    })
      and stood_down.all_changes(
        before.stood_down,
        (id, _, row) => row is not none or not names.has(id),
      )

    kept_firsts = tx.keeps_rule("nobody has a first post twice", is_remembered)
    proved require kept_firsts
  }

  fn invariants(before: State, after: State, edit checks: saved_state.Checks) {
    State { posts, postings, .. } = after
    posts_exist = postings.all_new_values(before.postings, id => id, id => posts.has(id))
      and posts.all_changes(before.posts, (id, _, _) => posts.has(id) or not after.has_marshals(id))
    kept_posts = checks.keeps_rule("nobody stands at a post that doesn't exist", posts_exist)
    proved require kept_posts

    versions_exist = answered_versions_exist(before, after)
    kept_versions = checks.keeps_rule("no version is answered before it's written", versions_exist)
    proved require kept_versions
    proved require if before.is_valid() and checks.have_passed() { after.is_valid() }
  }
}

// Each of a marshal's notices at a post stays, unless what it's about is undone, or a move replaces
// it.
fn confirms_nothing(before: State, after: State, reader: Reader, post_id: Str) -> Bool {
  (was, now) = (before.noticeboard(reader, post_id), after.noticeboard(reader, post_id))
  arrives =
    before.postings.get(reader.owner) != post_id and after.postings.get(reader.owner) == post_id
  keeps_move = now.has_moved_here or not was.has_moved_here
  keeps_place = was.earlier_place is none
    or (arrives and now.has_moved_here)
    or was.earlier_place == now.earlier_place
    or was.earlier_place == after.posts.get(post_id)?.place()
  keeps_facts = was.fact_changes.all((id, change) => {
    now.fact_changes.get(id) == change
      or before.facts.get(id)?.applies_to(post_id) != after.facts.get(id)?.applies_to(post_id)
  })

  keeps_move and keeps_place and keeps_facts and was.confirmed_gone_here == now.confirmed_gone_here
}

// No version is answered before it's written. That's why a new one is open for everyone.
pub spec fn State.is_valid(self) -> Bool {
  every key: (Text, Text, Int) {
    if @answers.row(key) is not none {
      @facts.row(key.1) is some(fact) and key.2 <= fact.current.version
    }
  }
}

pub proof fn new_state_is_valid() { claim State {}.is_valid() }

// This is inline so that the proof of `is_valid` can follow it.
inline fn answered_versions_exist(before: State, after: State) -> Bool {
  after.answers.all_changes(
    before.answers,
    ((_, id, version), _, _) => after.has_version(id, version),
  )
    and after.facts.all_changes(before.facts, (id, old_fact, _) => {
      earlier = old_fact else return true
      after.has_version(id, earlier.current.version)
    })
}

fn State.has_version(self, fact_id: Str, version: Int) -> Bool {
  @facts.get(fact_id) is some(fact) and version <= fact.current.version
}

// Returns none unless the fact applies to this marshal's post.
pub fn State.fact_for(self, marshal_id: Str, fact_id: Str) -> Fact? {
  fact = try @facts.get(fact_id)
  if fact.applies_to(try @postings.get(marshal_id)) { fact } else { none }
}

// `version` has to be one that the fact has had.
pub fn State.edition(self, fact_id: Str, version: Int) -> Edition {
  if @facts.get(fact_id) is some(fact) and fact.current.version == version { return fact.current }
  @past_editions.get((fact_id, version)) else panic("a revision keeps what it replaces")
}

pub fn State.answer(self, reader: Reader, fact_id: Str, version: Int) -> Answer? {
  stored = try @answers.get((reader.owner, fact_id, version))
  stored.read(reader)
}

pub fn State.save_answer(edit self, marshal_id: Str, fact_id: Str, version: Int, given: Answer) {
  @answers.put((marshal_id, fact_id, version), Private(marshal_id, given))
}

// Earlier releases didn't record who was stood down, so an answer, which takes a post, counts too.
pub fn State.has_had_post(self, reader: Reader) -> Bool {
  id = reader.owner
  @postings.has(id) or @stood_down.has(id) or @answers.count_under(id) > 0
}

// Takes away someone's post, if they have one.
pub fn State.stand_down(edit self, marshal_id: Str) {
  if not @postings.has(marshal_id) { return }
  @postings.remove(marshal_id)
  @stood_down.put(marshal_id, ())
}

// For someone who is being removed.
pub fn State.remove_postings_of(edit self, marshal_id: Str) {
  @postings.remove(marshal_id)
  @stood_down.remove(marshal_id)
}

pub fn State.noticeboard(self, reader: Reader, post_id: Str) -> Noticeboard {
  stored = @noticeboards.get((post_id, reader.owner)) else return Noticeboard {}
  stored.read(reader) else Noticeboard {}
}

pub fn State.save_noticeboard(edit self, marshal_id: Str, post_id: Str, board: Noticeboard) {
  @noticeboards.put((post_id, marshal_id), Private(marshal_id, board))
}

pub fn State.noticeboard_keys(self, _chief: Staff) -> List<(Text, Text)> {
  @noticeboards.all().keys()
}

pub fn State.remove_noticeboards_at(edit self, post_id: Str) {
  _ = @noticeboards.remove_range(:under(post_id))
}

pub fn State.remove_noticeboards_of(edit self, marshal_id: Str) {
  for post_id in @posts.all().keys() { @noticeboards.remove((post_id, marshal_id)) }
}

pub fn State.beliefs_of(self, reader: Reader) -> Beliefs {
  stored = @beliefs.get(reader.owner) else return Beliefs {}
  stored.read(reader) else Beliefs {}
}

pub fn State.save_beliefs(edit self, marshal_id: Str, held: Beliefs) {
  @beliefs.put(marshal_id, Private(marshal_id, held))
}

// Earlier releases kept confirmations only post by post, and didn't say when they were made. So
// this takes whatever brings a notice: that a fact's going was confirmed last, after its first
// pass.
pub fn State.infer_missing_beliefs(edit self) {
  var inferred = Map<Text, Beliefs>()
  for (post_id, marshal_id) in @noticeboards.all().keys() {
    if @beliefs.has(marshal_id) { continue }
    reader = private_rows.read_as(marshal_id)
    for fact_id in @noticeboard(reader, post_id).confirmed_gone_here {
      edit held = inferred.get_or_insert(marshal_id, Beliefs {})
      held.gone.add(fact_id)
      if @first_passed(reader, fact_id) is some(version) { held.passed_by_then[fact_id] = version }
    }
  }

  for marshal_id, held in inferred { @save_beliefs(marshal_id, held) }
}

fn State.first_passed(self, reader: Reader, fact_id: Str) -> Int? {
  for version in 1..=(try @facts.get(fact_id)).current.version {
    if @answer(reader, fact_id, version)?.is_right == true { return version }
  }

  none
}

// Only a claim can call these.
pub spec fn State.all_answers(self) -> store.Table<(Text, Text, Int), Private<Answer>> { @answers }

pub spec fn State.all_noticeboards(self) -> store.Table<(Text, Text), Private<Noticeboard>> {
  @noticeboards
}

pub spec fn State.all_beliefs(self) -> store.Table<Text, Private<Beliefs>> { @beliefs }

pub spec fn State.all_stood_down(self) -> store.Table<Text, ()> { @stood_down }

// The two differ only in what's hidden from this marshal: other people's answers and notices,
// including which ones exist, who has been stood down, and who has been reminded, since that says
// who was behind.
pub spec fn look_alike(viewer_id: Text, a: State, b: State) -> Bool {
  // A new table won't compile until it's listed here.
  State {
    names,
    posts,
    facts,
    past_editions,
    postings,
    stood_down: _,
    answers,
    reminded_at: _,
    noticeboards,
    beliefs,
  } = a

  identical(names, b.names)
    and identical(posts, b.posts)
    and identical(facts, b.facts)
    and identical(past_editions, b.past_editions)
    and identical(postings, b.postings)
    and identical(beliefs.row(viewer_id), b.beliefs.row(viewer_id))
    and (every id: Text {
      identical(noticeboards.row((id, viewer_id)), b.noticeboards.row((id, viewer_id)))
    })
    and every id: Text {
      every version: Int {
        identical(answers.row((viewer_id, id, version)), b.answers.row((viewer_id, id, version)))
      }
    }
}

pub fn State.has_marshals(self, post_id: Str) -> Bool {
  @postings.count_by(it => it.post, post_id) > 0
}

fn may_follow(earlier: Edition, later: Edition) -> Bool {
  if later.wording == earlier.wording {
    later.version == earlier.version
  } else {
    later.version > earlier.version
  }
}

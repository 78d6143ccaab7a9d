// What the server saves. The files in state/ are parts of this module, so they can read its private
// tables too, and no other code can.
import server/backend { Staff }
import server/members
import server/private_rows { Private, Reader }
import server/saved_state
import server/store
import ./plan { Edition, Fact, Place, Post }
import ./roles { Role }
import ./saved_notices { Beliefs, Noticeboard }

part state/for_claims, state/rules, state/upgrade

pub type UserName = Text
  where not it.is_blank() and it.char_count() <= 100, "Enter a name of up to 100 characters."

// A marshal's latest answer to one version of a fact.
pub data Answer { choice: Text, is_right: Bool, wrong_tries: Int, at: Moment }

pub data PostingIndexes { post: store.Index<Text> }

pub PostingIndexes is store.Indexes<Text, Text> {
  fn add_keys(edit self, _marshal_id: Text, post_id: Text) { @post.add(post_id) }
}

pub type State {
  pub names: store.Table<Text, UserName> = store.Table(),                // by user id
  pub posts: store.Table<Text, Post> = store.Table(),                    // by id
  pub facts: store.Table<Text, Fact> = store.Table(),                    // by id
  pub past_editions: store.Table<(Text, Int), Edition> = store.Table(),  // by fact and version

  // The id of each marshal's post, by their user id.
  pub postings: store.Table<Text, Text, store.InMemory, PostingIndexes> = store.Table(),

  // Those who have ever been left with no post, after having one. See `has_had_post`.
  stood_down: store.Table<Text, ()> = store.Table(),

  // By marshal, fact and version. An answer isn't tied to a post, so it survives a move.
  // This isn't pub, since even a key or a count would say who has answered.
  answers: store.Table<(Text, Text, Int), Private<Answer>> = store.Table(),
  pub reminded_at: store.Table<Text, Moment> = store.Table(),  // by marshal

  // By post and marshal, and private as the answers are.
  noticeboards: store.Table<(Text, Text), Private<Noticeboard>> = store.Table(),
  beliefs: store.Table<Text, Private<Beliefs>> = store.Table(),  // by marshal, and private too
}

pub State is store.Tables

pub const database = saved_state.Database<State>.new()

// Users sign in with an email address that they've shown is theirs. Their session is in a cookie.
pub const store_options: saved_state.Options = saved_state.Options {
  members: members.Options {
    token_transport: :cookie,
    names: :confirmed_emails,
    top_role: Role.chief.rank(),  // This lets one chief remove another who has left.
  },
}

// Returns none unless the fact applies to this marshal's post.
pub fn State.fact_for(self, marshal_id: Str, fact_id: Str) -> Fact? {
  fact = try @facts.get(fact_id)
  if fact.applies_to(try @postings.get(marshal_id)) { fact } else { none }
}

// `version` has to be one that the fact has had.
pub fn State.edition(self, fact_id: Str, version: Int) -> Edition {
  if @facts.get(fact_id) is some(fact) and fact.current.version == version { return fact.current }
  @past_editions.get((fact_id, version)) else panic("a revision keeps what it replaces")
}

pub fn State.answer(self, reader: Reader, fact_id: Str, version: Int) -> Answer? {
  stored = try @answers.get((reader.owner, fact_id, version))
  stored.read(reader)
}

pub fn State.save_answer(edit self, marshal_id: Str, fact_id: Str, version: Int, given: Answer) {
  @answers.put((marshal_id, fact_id, version), Private(marshal_id, given))
}

pub fn State.has_marshals(self, post_id: Str) -> Bool {
  @postings.count_by(it => it.post, post_id) > 0
}

// Earlier releases didn't record who was stood down, so an answer, which takes a post, counts too.
pub fn State.has_had_post(self, reader: Reader) -> Bool {
  id = reader.owner
  @postings.has(id) or @stood_down.has(id) or @answers.count_under(id) > 0
}

// Takes away someone's post, if they have one.
pub fn State.stand_down(edit self, marshal_id: Str) {
  if not @postings.has(marshal_id) { return }
  @postings.remove(marshal_id)
  @stood_down.put(marshal_id, ())
}

// For someone who is being removed.
pub fn State.remove_postings_of(edit self, marshal_id: Str) {
  @postings.remove(marshal_id)
  @stood_down.remove(marshal_id)
}

pub fn State.noticeboard(self, reader: Reader, post_id: Str) -> Noticeboard {
  stored = @noticeboards.get((post_id, reader.owner)) else return Noticeboard {}
  stored.read(reader) else Noticeboard {}
}

pub fn State.save_noticeboard(edit self, marshal_id: Str, post_id: Str, board: Noticeboard) {
  @noticeboards.put((post_id, marshal_id), Private(marshal_id, board))
}

pub fn State.noticeboard_keys(self, _chief: Staff) -> List<(Text, Text)> {
  @noticeboards.all().keys()
}

pub fn State.remove_noticeboards_at(edit self, post_id: Str) {
  _ = @noticeboards.remove_range(:under(post_id))
}

pub fn State.remove_noticeboards_of(edit self, marshal_id: Str) {
  for post_id in @posts.all().keys() { @noticeboards.remove((post_id, marshal_id)) }
}

pub fn State.beliefs_of(self, reader: Reader) -> Beliefs {
  stored = @beliefs.get(reader.owner) else return Beliefs {}
  stored.read(reader) else Beliefs {}
}

pub fn State.save_beliefs(edit self, marshal_id: Str, held: Beliefs) {
  @beliefs.put(marshal_id, Private(marshal_id, held))
}

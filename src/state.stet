// What the server saves, and the rules that every change has to follow.
import server/members
import server/saved_state
import server/store
import ./plan { Edition, Fact, Post }
import ./roles { Role }

pub type UserName = Text
  where not it.is_blank() and it.char_count() <= 100, "Enter a name of up to 100 characters."

pub data PostingIndexes { post: store.Index<Text> }

pub PostingIndexes is store.Indexes<Text, Text> {
  fn add_keys(edit self, _marshal_id: Text, post_id: Text) { @post.add(post_id) }
}

pub type State {
  pub names: store.Table<Text, UserName> = store.Table(),                // by user id
  pub posts: store.Table<Text, Post> = store.Table(),                    // by id
  pub facts: store.Table<Text, Fact> = store.Table(),                    // by id
  pub past_editions: store.Table<(Text, Int), Edition> = store.Table(),  // by fact and version

  // The id of each marshal's post, by their user id.
  pub postings: store.Table<Text, Text, store.InMemory, PostingIndexes> = store.Table(),
}

pub State is store.Tables

pub const database = saved_state.Database<State>.new()

// Users sign in with an email address that they've shown is theirs. Their session is in a cookie.
pub const store_options: saved_state.Options = saved_state.Options {
  members: members.Options {
    token_transport: :cookie,
    names: :confirmed_emails,
    top_role: Role.chief.rank(),  // This lets one chief remove another who has left.
  },
}

pub State is saved_state.Stored {
  keeps_members = true
  keeps_jobs = true
  staff_role = Role.chief.rank()

  // These are tested after every change, and proved for every mutation.
  fn rules(before: State, after: State, edit tx: saved_state.Tx) {
    State { names, posts, facts, past_editions, postings } = after
    is_chief = tx.role >= Role.chief.rank()

    only_own_name = names.all_changes(before.names, (user_id, _, _) => user_id == tx.user_id)
    tx.guard_rule("only a chief sets someone else's name", is_chief or only_own_name)

    is_same_plan = posts.all_changes(before.posts, (_, _, _) => false)
      and facts.all_changes(before.facts, (_, _, _) => false)
      and past_editions.all_changes(before.past_editions, (_, _, _) => false)
      and postings.all_changes(before.postings, (_, _, _) => false)
    kept_plan = tx.keeps_rule("only a chief changes the plan", is_chief or is_same_plan)
    proved require kept_plan

    // A fact is never removed, or its id and versions could come back with other words.
    versions_follow_words = facts.all_changes(before.facts, (_, old_fact, new_fact) => {
      earlier = old_fact else return true
      new_fact is some(later) and may_follow(earlier.current, later.current)
    })

    kept_versions =
      tx.keeps_rule("a fact gets a new version just when its words change", versions_follow_words)
    proved require kept_versions
  }

  fn invariants(before: State, after: State, edit checks: saved_state.Checks) {
    State { posts, postings, .. } = after
    posts_exist = postings.all_new_values(before.postings, id => id, id => posts.has(id))
      and posts.all_changes(before.posts, (id, _, _) => posts.has(id) or not after.has_marshals(id))
    kept_posts = checks.keeps_rule("nobody stands at a post that doesn't exist", posts_exist)
    proved require kept_posts
  }
}

pub fn State.has_marshals(self, post_id: Str) -> Bool {
  @postings.count_by(it => it.post, post_id) > 0
}

fn may_follow(earlier: Edition, later: Edition) -> Bool {
  if later.wording == earlier.wording {
    later.version == earlier.version
  } else {
    later.version > earlier.version
  }
}

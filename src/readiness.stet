// Which posts have enough people fully briefed, and whom they can spare.
import server/backend { Staff }
import ./access
import ./account
import ./plan { Post }
import ./progress { Progress }
import ./requirements
import ./state { State }

// A post is ready, or else this is the first reason why it isn't. A number says how many more.
pub type Readiness = ready | no_marshal | no_facts | needs_people(Int) | needs_briefed(Int)

pub data MarshalStatus { key id: Text, name: Text, progress: Progress }

pub data PostStatus {
  key id: Text,
  name: Text,
  landmark: Text,
  marshals: List<MarshalStatus>,
  briefed: Int,
  needed: Int,
  readiness: Readiness,
}

// Whether the post can do without someone who stands there.
pub fn PostStatus.can_spare(self, marshal_id: Str) -> Bool {
  is_briefed = @marshals.any(it => it.id == marshal_id and it.progress.is_briefed)
  @marshals.size > @needed and (not is_briefed or @briefed > @needed)
}

export query board(chief: Staff, db: State) -> List<PostStatus> {
  claim succeeds and every post in result {
    (post.readiness is :ready) == requirements.is_ready(db, post.id)
  }

  // No post is left off the board, where nobody would see that it isn't ready.
  claim succeeds and result.size == db.posts.entries().size and every id: Text {
    if db.posts.row(id) is some(saved) {
      any post in result { post.id == id and post.name == saved.name }
    }
  }

  claim succeeds and every post in result { is_crew_of(db, post.id, post.marshals) }
  claim succeeds and every post in result { is_counted_right(db, post) }

  access.route(db, chief).map(((id, post)) => of_post(db, chief, id, post))
}

pub fn of_post(db: State, chief: Staff, id: Str, post: Post) -> PostStatus {
  proved require db.posts.row(id) == post
  claim result.id == id and (result.readiness is :ready) == requirements.is_ready(db, id)
  claim result.name == post.name and is_crew_of(db, id, result.marshals)
  claim is_counted_right(db, result)

  marshals = access.marshals_at(db, chief, id).map(marshal_id => of_marshal(db, chief, marshal_id))
  Post { name, landmark, needed, .. } = post
  briefed = marshals.count(marshal => marshal.progress.is_briefed)
  readiness = judge(marshals, briefed, needed)
  PostStatus { id, name, landmark, marshals, briefed, needed, readiness }
}

fn of_marshal(db: State, chief: Staff, id: Str) -> MarshalStatus {
  claim progress.is_tally_for(db, id, result.progress)

  // That covers being briefed too, but it's opaque. Without this, `of_post` takes a long search.
  claim result.id == id and result.progress.is_briefed == requirements.is_briefed(db, id)

  MarshalStatus {
    id,
    name: account.name_of(db, id),
    progress: progress.of(db, access.overseen_by(chief, id)),
  }
}

fn judge(marshals: [MarshalStatus], briefed: Int, needed: Int) -> Readiness {
  if briefed >= needed { return :ready }
  first = marshals.first() else return :no_marshal
  if first.progress.total == 0 { return :no_facts }
  if marshals.size < needed { return :needs_people(needed - marshals.size) }
  :needs_briefed(needed - briefed)
}

// Has just those who stand at the post, each with their own name and tally.
spec fn is_crew_of(db: State, post_id: Text, crew: [MarshalStatus]) -> Bool {
  (every marshal in crew {
    db.postings.row(marshal.id) == post_id
      and marshal.name == (db.names.row(marshal.id) else "")
      and progress.is_tally_for(db, marshal.id, marshal.progress)
  })
    and every id: Text {
      if db.postings.row(id) == post_id {
        any marshal in crew { marshal.id == id }
      }
    }
}

// The counts are true, and so is any number that the reason gives.
pub spec fn is_counted_right(db: State, shown: PostStatus) -> Bool {
  (present, briefed) =
    (requirements.crew(db, shown.id).size, requirements.briefed_count(db, shown.id))
  shown.needed == db.posts.row(shown.id)?.needed
    and shown.marshals.size == present
    and shown.briefed == briefed
    and match shown.readiness {
      :ready => briefed >= shown.needed
      :no_marshal => present == 0
      :no_facts => present > 0
      :needs_people(more) => present > 0 and more > 0 and present + more == shown.needed
      :needs_briefed(more) =>
        present >= shown.needed and more > 0 and briefed + more == shown.needed
    }
}

// The posts along the route, which a chief looks after.
import calls { Edit, Seen }
import server/backend { Staff, Tx }
import ./access
import ./announcing { announce_place }
import ./look_alikes
import ./notice_requirements { is_left_alone, is_told_of_place }
import ./plan { Headcount, Landmark, PostName }
import ./requirements
import ./state { State }

pub data PostDetails { name: PostName, landmark: Landmark = "", needed: Headcount = 1 }
pub data Post { key id: Text, details: PostDetails }

fn shown(id: Str, saved: plan.Post) -> Post {
  plan.Post { name, landmark, needed, .. } = saved
  Post { id, details: PostDetails { name, landmark, needed } }
}

export query list(chief: Staff, db: State) -> List<Post> {
  access.route(db, chief).map(((id, saved)) => shown(id, saved))
}

// Adds a post at the end of the route, and returns its id.
export mutation add(chief: Staff, edit db: State, edit tx: Tx, details: PostDetails) -> Text {
  (id, route) = (tx.new_id(), access.route(db, chief))
  check_name_is_free(route, id, details.name)
  position = if route.last() is some((_, last)) { last.position + 1 } else { 0 }
  PostDetails { name, landmark, needed } = details
  db.posts.insert(id, plan.Post { name, landmark, position, needed })
  id
}

export mutation update(
  chief: Staff,
  edit db: State,
  id: Text,
  change: Edit<PostDetails>,
) -> PostDetails {
  // Nobody goes on being briefed at a place that they haven't heard of.
  claim if succeeds and (old db).posts.row(id)?.place() != db.posts.row(id)?.place() {
    every marshal_id: Text {
      if db.postings.row(marshal_id) == id and requirements.is_briefed(old db, marshal_id) {
        not requirements.is_briefed(db, marshal_id)
      }
    }
  }

  claim if succeeds and (old db).posts.row(id) is some(was) and db.posts.row(id) is some(now) {
    every marshal_id: Text {
      is_told_of_place(old db, db, marshal_id, id, was.place(), now.place())
    }
  }

  claim every post_id: Text {
    every marshal_id: Text {
      post_id == id or is_left_alone(old db, db, marshal_id, post_id)
    }
  }

  claim identical(db.all_answers(), old db.all_answers())

  // The number that the chief gave is saved.
  claim if succeeds
      and (old db).posts.row(id) is some(was)
      and change.over(shown(id, was).details) returns wanted {
    db.posts.row(id)?.needed == wanted.needed
  }

  saved = access.post(db, chief, id)
  details = change.over(shown(id, saved).details)
  check_name_is_free(access.route(db, chief), id, details.name)
  PostDetails { name, landmark, needed } = details
  updated = plan.Post { ..saved, name, landmark, needed }
  announce_place(edit db, chief, id, saved.place(), updated.place())
  db.posts.put(id, updated)
  details
}

// Puts a post just before another on the route, or last if `before_id` is none.
export mutation reorder(chief: Staff, edit db: State, id: Text, before_id: Text?) {
  moved = access.post(db, chief, id)
  var route = access.route(db, chief).filter(((other_id, _)) => other_id != id)
  place = match before_id {
    some(next_id) => route.find_where(((other_id, _)) => other_id == next_id)
      else fail calls.invalid("The route has just changed. Try that move again.")
    none => route.size
  }

  route.insert(place, (id, moved))
  for position, (post_id, post) in route { db.posts.put(post_id, plan.Post { ..post, position }) }
}

export mutation remove(chief: Staff, edit db: State, seen: Seen<Post>) {
  // No other post gains or loses a fact, and no fact's words change.
  claim every fact_id: Text {
    is_same_elsewhere((old db).facts.row(fact_id), db.facts.row(fact_id), seen.value.id)
  }

  id = seen.value.id
  seen.check_unchanged(shown(id, access.post(db, chief, id)))
  if db.has_marshals(id) {
    fail calls.invalid("Move this post's marshals to another first.")
  }

  db.posts.remove(id)
  db.remove_noticeboards_at(id)
  for (fact_id, fact) in access.all_facts(db, chief) {
    if fact.scope is :chosen(post_ids) and post_ids.has(id) {
      others = post_ids.filter(post_id => post_id != id)
      _ = db.facts.update(fact_id, saved => { saved.scope = :chosen(others) })
    }
  }
}

// People pick a post by its name, so two that read alike would send someone to the wrong place.
fn check_name_is_free(route: [(Text, plan.Post)], id: Str, name: Str) {
  for (other_id, other) in route {
    if other_id != id and look_alikes.key_of(other.name) == look_alikes.key_of(name) {
      fail calls.invalid("There's already a post with that name.", field: "name")
    }
  }
}

spec fn is_same_elsewhere(was: plan.Fact?, now: plan.Fact?, removed_id: Text) -> Bool {
  earlier = was else return now is none
  now is some(later) and later.current == earlier.current and every post_id: Text {
    post_id == removed_id
      or requirements.applies(later, post_id) == requirements.applies(earlier, post_id)
  }
}

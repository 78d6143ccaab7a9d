// Who may see what. Queries and mutations get their rows from these functions, and don't test the
// user themselves. Only a chief's request has a `Staff` to pass.
import calls
import server/backend { Staff }
import ./plan { Fact, Post }
import ./state { State }

// Every post with its id, in the order that walkers reach them.
pub fn route(db: State, _chief: Staff) -> List<(Text, Post)> {
  db.posts.all().to_list().sorted_by(((_, post)) => post.position)
}

pub fn post(db: State, _chief: Staff, id: Str) -> Post {
  db.posts.get(id) else fail calls.not_found("That post has been removed.")
}

// Every fact with its id, oldest first.
pub fn all_facts(db: State, _chief: Staff) -> List<(Text, Fact)> { db.facts.all().to_list() }

pub fn fact(db: State, _chief: Staff, id: Str) -> Fact {
  db.facts.get(id) else fail calls.not_found("There's no such fact.")
}

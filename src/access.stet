// Who may see what. Queries and mutations get their rows from these functions, and don't test the
// user themselves. Only a chief's request has a `Staff` to pass.
import server/backend { Staff }
import ./plan { Post }
import ./state { State }

// Every post with its id, in the order that walkers reach them.
pub fn route(db: State, _chief: Staff) -> List<(Text, Post)> {
  db.posts.all().to_list().sorted_by(((_, post)) => post.position)
}

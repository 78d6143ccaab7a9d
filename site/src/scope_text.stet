// Puts into words the posts that a fact applies to.
import ../../src/plan { Scope }
import ../../src/posts { Post }

pub fn describe_scope(scope: Scope, route: [Post]) -> Text {
  :chosen(post_ids) = scope else return "Every post"
  names = route.filter(post => post_ids.has(post.id)).map(post => post.details.name)
  if names.is_empty() { "No posts yet" } else { names.join(", ") }
}

// Where a chief lays out the posts along the route.
import ../../src/posts
import ./layout { Empty, Field, Shell }

view PostsScreen() at "/posts" in Shell {
  live route = await Server.posts.list()

  <title>"Posts"</title>
  <header>
    <hgroup>
      <h1>"Posts"</h1><p>"Where marshals stand, in the order that walkers reach them."</p>
    </hgroup>
  </header>
  <div class="with-aside">
    if @route.is_empty() {
      <Empty title="No posts yet">
        <p>"Add the start line first, and work along the route."</p>
      </Empty>
    } else {
      <ol class="list">
        for post in @route {
          <li>
            <div>
              <b class="post-name">{post.details.name}</b><small>{post.details.landmark}</small>
            </div>
          </li>
        }
      </ol>
    }
    <aside><NewPostForm/></aside>
  </div>
}

view NewPostForm() {
  <form
    class="card"
    on.submit={
      _ = await Server.posts.add(form)
      form.reset()
    }
  >
    <h2>"Add a post"</h2>
    <Field label="Name" name="name" placeholder="Mill Lane crossing" required autocomplete="off"/>
    <Field
      label="Landmark (optional)"
      name="landmark"
      placeholder="By the red phone box"
      autocomplete="off"
    />
    <button class="primary">"Add post"</button>
  </form>
}

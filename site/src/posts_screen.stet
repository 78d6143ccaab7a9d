// Where a chief lays out the posts along the route.
import calls
import editing { Draft }
import icons { Icon }
import extra/sortable { Sortable }
import widgets/dialog
import ../../src/posts { Post }
import ./layout { Empty, Field, Shell }

view PostsScreen() at "/posts" in Shell {
  live saved = await Server.posts.list()
  live moves = Server.posts.reorder.pending.map(call => (call.args.id, call.args.before_id))
  live route = after_moves(@saved, @moves)

  <title>"Posts"</title>
  <header>
    <hgroup>
      <h1>"Posts"</h1><p>"Where marshals stand, in the order that walkers reach them."</p>
    </hgroup>
  </header>
  <div class="with-aside">
    if @route.is_empty() {
      <Empty title="No posts yet">
        <p>"Add the start line first, and work along the route."</p>
      </Empty>
    } else {
      <Sortable
        class="post-list"
        items={@route}
        id={post => post.id}
        name={post => post.details.name}
        label="Posts"
        by_handle_only={true}
        on.move={Server.posts.reorder(value.id, value.before)}
      >
        view row(post) { <PostRow post={post}/> }
      </Sortable>
    }
    <aside><NewPostForm/></aside>
  </div>
}

// A dropped post stays where it was put while the server saves the move.
fn after_moves(saved: [Post], moves: [(Text, Text?)]) -> List<Post> {
  var route: List<Post> = saved
  for (id, before_id) in moves {
    moved = route.remove(route.find_where(post => post.id == id) else continue)
    route.insert(route.find_where(post => post.id == before_id) else route.size, moved)
  }

  route
}

view PostRow(post: Post) {
  live name = post.details.name
  live decision = calls.deciding_on(post)
  var is_editing = false

  <div class="grow">
    <b class="post-name">{@name}</b>
    <small class="note">{post.details.landmark}</small>
  </div>
  <span class="badge">"Needs {post.details.needed}"</span>
  <button class="ghost icon" aria-label="Edit {@name}" on.click={@is_editing = true}>
    <Icon name={icons.pencil}/>
  </button>
  <button
    class="ghost icon"
    aria-label="Remove {@name}"
    on.click={
      if await dialog.confirm("Remove {@name}?", accept: "Remove", is_destructive: true) {
        await Server.posts.remove(@decision.seen)
      }
    }
  >
    <Icon name={icons.trash}/>
  </button>
  if @is_editing { <PostEditor post={post} on.close={@is_editing = false}/> }
}

view PostEditor(post: Post, on.close) {
  var draft = Draft.of(post.details)

  <dialog.Dialog aria-label="Edit post" on.close={on.close()}>
    <form
      edits={edit @draft}
      key={post.id}
      on.submit={
        await Server.posts.update(post.id, form)
        on.close()
      }
    >
      <h2>"Edit post"</h2>
      <Field label="Post's name" value={edit @draft.name} required/>
      <Field label="Landmark" value={edit @draft.landmark}/>
      <Field label="Marshals it needs" value={edit @draft.needed} inputmode="numeric" required/>
      <p class="note">
        "Marshals at this post will be asked to confirm a new name or landmark, and aren't briefed until they do."
      </p>
      <footer>
        <button class="primary">"Save"</button>
        <button type="button" on.click={on.close()}>"Cancel"</button>
      </footer>
    </form>
  </dialog.Dialog>
}

view NewPostForm() {
  <form
    class="card"
    on.submit={
      _ = await Server.posts.add(form)
      form.reset()
    }
  >
    <h2>"Add a post"</h2>
    <Field label="Name" name="name" placeholder="Mill Lane crossing" required autocomplete="off"/>
    <Field
      label="Landmark (optional)"
      name="landmark"
      placeholder="By the red phone box"
      autocomplete="off"
    />
    <Field label="Marshals needed" name="needed" value="1" inputmode="numeric" autocomplete="off"/>
    <button class="primary">"Add post"</button>
  </form>
}

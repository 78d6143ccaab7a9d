// Draws the posts as stops along a line, each colored by how ready it is.
import avatar { Avatar }
import icons { Icon }
import ../../src/readiness { PostStatus, Readiness }
import ./standing { NoticesBadge, ProgressBar }

// The whole route at a glance. The map says the same in words.
pub view RouteStrip(board: [PostStatus]) {
  <div class="strip" aria-hidden="true">
    for post in board {
      <span class="is-{post.readiness.name}" title={post.name}></span>
    }
  </div>
}

pub view RouteMap(board: [PostStatus]) {
  <ol class="route">
    for i, post in board { <Stop number={i + 1} post={post}/> }
  </ol>
}

view Stop(number: Int, post: PostStatus) {
  <li class="is-{post.readiness.name}">
    <span class="marker">
      if post.readiness is :ready { <Icon name={icons.check}/> } else { {number} }
    </span>
    <div>
      <div class="row">
        <hgroup class="grow"><h2>{post.name}</h2><p class="note">{post.landmark}</p></hgroup>
        <ReadinessBadge readiness={post.readiness}/>
      </div>
      <div class="crew">
        for marshal in post.marshals.sorted_by(marshal => marshal.name) {
          <div class="person">
            <Avatar name={marshal.name}/>
            <a class="name grow" href="/people/{marshal.id}">{marshal.name}</a>
            if post.readiness is not :no_facts { <ProgressBar progress={marshal.progress}/> }
          </div>
          <NoticesBadge progress={marshal.progress}/>
        }
        if post.readiness is :no_marshal { <a href="/people">"Find someone for this post"</a> }
        if post.readiness is :no_facts { <a href="/facts/new">"Write a fact for this post"</a> }
      </div>
    </div>
  </li>
}

view ReadinessBadge(readiness: Readiness) {
  match readiness {
    :ready => <span class="badge success">"Ready"</span>
    :not_briefed => <span class="badge warning">"Nobody briefed"</span>
    :no_facts => <span class="badge danger">"No facts"</span>
    :no_marshal => <span class="badge danger">"No marshal"</span>
  }
}

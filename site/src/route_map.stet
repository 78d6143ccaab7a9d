// Draws the posts as stops along a line, each colored by how ready it is.
import avatar { Avatar }
import icons { Icon }
import ../../src/readiness { PostStatus, Readiness }
import ./standing { NoticesBadge, ProgressBar }

table tone(readiness: Readiness) -> Literal {
  :ready            => "ready"
  :needs_briefed(_) => "waiting"
  else              => "lacking"
}

// The whole route at a glance. The map says the same in words.
pub view RouteStrip(board: [PostStatus]) {
  <div class="strip" aria-hidden="true">
    for post in board {
      <span class="is-{tone(post.readiness)}" title={post.name}></span>
    }
  </div>
}

pub view RouteMap(board: [PostStatus]) {
  <ol class="route">
    for i, post in board { <Stop number={i + 1} post={post}/> }
  </ol>
}

view Stop(number: Int, post: PostStatus) {
  <li class="is-{tone(post.readiness)}">
    <span class="marker">
      if post.readiness is :ready { <Icon name={icons.check}/> } else { {number} }
    </span>
    <div>
      <div class="row">
        <hgroup class="grow"><h2>{post.name}</h2><p class="note">{post.landmark}</p></hgroup>
        <ReadinessBadge readiness={post.readiness}/>
      </div>
      <div class="crew">
        <div class="staffing">
          <BriefedCount post={post}/>
          <a
            class="button small"
            href="/readiness/{post.id}"
            aria-label="Find cover for {post.name}"
          >
            "Find cover"
          </a>
        </div>
        for marshal in post.marshals.sorted_by(marshal => marshal.name) {
          <div class="person">
            <Avatar name={marshal.name}/>
            <a class="name grow" href="/people/{marshal.id}">{marshal.name}</a>
            if post.readiness is not :no_facts { <ProgressBar progress={marshal.progress}/> }
          </div>
          <NoticesBadge progress={marshal.progress}/>
        }
        if post.readiness is :no_facts { <a href="/facts/new">"Write a fact for this post"</a> }
      </div>
    </div>
  </li>
}

pub view BriefedCount(post: PostStatus) {
  <span class="briefed-count">"{post.briefed} briefed of {post.needed} needed"</span>
}

pub view ReadinessBadge(readiness: Readiness) {
  match readiness {
    :ready => <span class="badge success">"Ready"</span>
    :needs_briefed(more) => <span class="badge warning">"{more} more must be briefed"</span>
    :needs_people(more) => <span class="badge danger">
      "Needs {more.with_noun("more person", "more people")}"
    </span>
    :no_facts => <span class="badge danger">"No facts"</span>
    :no_marshal => <span class="badge danger">"No marshal"</span>
  }
}

// A chief's first screen, which says which posts have enough people fully briefed.
import avatar { Avatar }
import icons { Icon }
import widgets/relative_time { RelativeTime }
import widgets/toasts
import ../../src/people { Person }
import ../../src/posts { Post }
import ../../src/readiness { PostStatus }
import ../../src/reminders
import ./layout { Shell }
import ./person_controls { PostPicker }
import ./route_map { RouteMap, RouteStrip }

view ReadinessScreen() at "/readiness" in Shell {
  live board = await Server.readiness.board()
  live everyone = await Server.people.list()
  live route = await Server.posts.list()
  live last_sent = await Server.reminders.last_sent()
  live ready = @board.count(post => post.readiness is :ready)

  <title>"Readiness"</title>
  if @board.is_empty() {
    <GettingStarted/>
  } else {
    <div class="summary stack dark">
      <hgroup>
        <h1>"{@ready} of {@board.size.with_noun("post", "posts")} ready"</h1>
        <p>"A post is ready when it has as many fully briefed marshals as it needs."</p>
      </hgroup>
      <RouteStrip board={@board}/>
      <Totals board={@board}/>
    </div>
    <div class="with-aside">
      <RouteMap board={@board}/>
      <aside>
        <Reminders everyone={@everyone} last_sent={@last_sent}/>
        <Waiting everyone={@everyone} route={@route}/>
      </aside>
    </div>
  }
}

view Totals(board: [PostStatus]) {
  live tallies = board.flat_map(post => post.marshals.map(marshal => marshal.progress))

  <dl class="stats">
    <div>
      <dt>"Marshals briefed"</dt><dd>"{@tallies.count(it => it.is_briefed)} of {@tallies.size}"</dd>
    </div>
    <div><dt>"Answers to come"</dt><dd>{@tallies.sum(it => it.total - it.passed)}</dd></div>
    <div><dt>"Empty posts"</dt><dd>{board.count(post => post.readiness is :no_marshal)}</dd></div>
  </dl>
}

view Reminders(everyone: [Person], last_sent: Moment?) {
  live to_answer = everyone.count(person => person.progress.passed < person.progress.total)
  live to_confirm = everyone.count(person => person.progress.notices > 0)

  fn remind() {
    count = await Server.reminders.send()
    toasts.show(
      "A reminder is on its way to {count.with_noun("marshal", "marshals")}.",
      kind: :success,
    )
  }

  <div class="card stack">
    <h2>"Still to answer"</h2>
    if @to_answer == 0 and @to_confirm == 0 {
      <p class="note">"Nobody has any questions open."</p>
    } else {
      if @to_answer > 0 {
        <p>"{@to_answer.with_noun("marshal has", "marshals have")} questions open."</p>
      }
      if @to_confirm > 0 {
        <p>"{@to_confirm.with_noun("marshal has", "marshals have")} a notice to confirm."</p>
      }
      <button class="primary" on.click={await remind()}>
        <Icon name={icons.mail}/>"Email a reminder"
      </button>
      if last_sent is some(at) {
        <p class="note">"Last sent " <RelativeTime at={at} is_past={true}/></p>
      }
    }
  </div>
}

view Waiting(everyone: [Person], route: [Post]) {
  live waiting = everyone.filter(person => {
    person.posting.post_id is none and person.role is :marshal and not person.is_disabled
  })

  <div class="card stack waiting">
    <h2>"Waiting for a post"</h2>
    for person in @waiting {
      <div class="person">
        <Avatar name={person.name}/>
        <div class="grow">
          <span class="name">{person.name}</span>
          <small class="note">{person.email}</small>
        </div>
        <PostPicker name={person.name} posting={person.posting} route={route}/>
      </div>
    }
    if @waiting.is_empty() {
      <p class="note">"Nobody is waiting. " <a href="/people">"Invite more marshals"</a></p>
    }
  </div>
}

view GettingStarted() {
  <hgroup>
    <h1>"Let's plan your walk"</h1>
    <p>"This screen will show which posts have enough people fully briefed."</p>
  </hgroup>
  <div class="columns">
    <div class="card stack">
      <h2>"1. Lay out the route"</h2>
      <p>"Name each place where a marshal will stand."</p>
      <a class="button primary" href="/posts">"Add the posts"</a>
    </div>
    <div class="card stack">
      <h2>"2. Write the briefing"</h2>
      <p>"Give each fact a question that checks it."</p>
      <a class="button" href="/facts">"Write the facts"</a>
    </div>
    <div class="card stack">
      <h2>"3. Place your marshals"</h2>
      <p>"Each is only asked about their own post."</p>
      <a class="button" href="/people">"Invite marshals"</a>
    </div>
  </div>
}

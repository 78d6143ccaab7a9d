// A marshal's own post, how far they've got, and their facts to look up on the day.
import icons { Icon }
import ../../src/briefing { Briefing, Item }
import ../../src/plan { Place }
import ./layout { Empty, Shell }
import ./notice_cards { NoticeToConfirm }
import ./standing { ProgressBar, StatusBadge }

view BriefingScreen() at "/briefing" in Shell {
  live mine = await Server.briefing.mine()

  <title>"Your briefing"</title>
  <div class="reading stack">
    if @mine.post is some(post) {
      <Tabard post={post}/>
      for notice in @mine.notices { <NoticeToConfirm notice={notice}/> }
      <NextStep mine={@mine}/>
      <a class="button large" href="/card"><Icon name={icons.printer}/>"Pocket card"</a>
      if not @mine.items.is_empty() {
        <h2>"What you need to know"</h2>
        <ul class="facts">
          for item in @mine.items { <FactCard item={item}/> }
        </ul>
      }
    } else {
      <h1>"Thanks for volunteering"</h1>
      <Empty title="You don't have a post yet">
        <p>"Your briefing will appear here as soon as the chief marshal gives you one."</p>
      </Empty>
    }
  </div>
}

// The post's name, on a panel that looks like a marshal's hi-vis vest.
view Tabard(post: Place) {
  <div class="tabard hi-vis">
    <p class="eyebrow">"Your post"</p>
    <h1>{post.name}</h1>
    if not post.landmark.is_blank() {
      <p class="landmark"><Icon name={icons.map_pin}/>{post.landmark}</p>
    }
  </div>
}

view NextStep(mine: Briefing) {
  live open = mine.items.filter(item => item.status is not :passed(_))

  if mine.progress.is_briefed {
    <div class="verdict" role="status">
      <Icon name={icons.badge_check}/>
      <div>
        <h2>"You're fully briefed"</h2>
        <p>"If the plan changes, you'll only be asked about what's new."</p>
      </div>
    </div>
  } else if @open.first() is some(next) {
    <div class="card stack">
      <h2>"{@open.size.with_noun("question", "questions")} to go"</h2>
      <ProgressBar progress={mine.progress}/>
      <a class="button primary large" href="/briefing/{next.id}">
        if next.status is :changed(_) {
          "See what's changed"
        } else if mine.progress.passed > 0 {
          "Continue"
        } else {
          "Start the check"
        }
      </a>
    </div>
  } else if mine.items.is_empty() {
    <Empty title="Nothing to read yet">
      <p>"The chief marshal hasn't written the facts for this post, so you aren't briefed yet."</p>
    </Empty>
  }
}

view FactCard(item: Item) {
  <li>
    <div class="row">
      <h3 class="grow">
        if item.status is :passed(_) {
          {item.heading}
        } else {
          <a href="/briefing/{item.id}">{item.heading}</a>
        }
      </h3>
      <StatusBadge status={item.status}/>
    </div>
    <p class="fact-text">{item.text}</p>
  </li>
}

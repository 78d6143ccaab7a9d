// One marshal's briefing, as a chief sees it.
import widgets/relative_time { RelativeTime }
import ../../src/briefing { Item }
import ../../src/people
import ../../src/posts
import ../../src/results
import ./layout { BackLink, Empty, Shell }
import ./notice_cards { NoticeCard }
import ./person_controls { PostPicker }
import ./standing { ProgressBar, StatusBadge, WrongTries }

view PersonScreen(id: Text) at "/people/{id}" in Shell {
  live report = await Server.results.of_marshal(id)
  live email = await Server.people.address_of(id)
  live route = await Server.posts.list()

  <title>{@report.name}</title>
  <div class="reading stack">
    <BackLink href="/people">"All marshals"</BackLink>
    <div class="row heading">
      <hgroup class="grow"><h1>{@report.name}</h1><p>{@email}</p></hgroup>
      <PostPicker name={@report.name} posting={@report.posting} route={@route}/>
    </div>
    for notice in @report.briefing.notices {
      <NoticeCard notice={notice}>
        <p class="note">"{@report.name} isn't briefed until they've confirmed this."</p>
      </NoticeCard>
    }
    if @report.briefing.post is none {
      <Empty title="No post yet"><p>"Give them one, and they'll see its facts."</p></Empty>
    } else if @report.briefing.items.is_empty() {
      <Empty title="Their post has no facts"><a href="/facts/new">"Write a fact"</a></Empty>
    } else {
      <ProgressBar progress={@report.briefing.progress}/>
      <ul class="list">
        for item in @report.briefing.items { <ResultRow item={item}/> }
      </ul>
    }
  </div>
}

view ResultRow(item: Item) {
  <li>
    <div>
      <a href="/facts/{item.id}">{item.heading}</a>
      <small>
        "Version {item.version}"
        if item.status is :passed(at) { ", passed " <RelativeTime at={at} is_past={true}/> }
      </small>
    </div>
    <WrongTries count={item.wrong_tries}/>
    <StatusBadge status={item.status}/>
  </li>
}

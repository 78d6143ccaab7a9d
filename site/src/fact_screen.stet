// One fact as a chief sees it, with who has passed it and how it has changed.
import avatar { Avatar }
import calls
import icons { Icon }
import extra/diff_view
import extra/prose_diff
import widgets/dialog
import widgets/relative_time { RelativeTime }
import ../../src/facts { Fact }
import ../../src/plan { Wording }
import ../../src/posts
import ../../src/results { MarshalResult, Version }
import ./layout { BackLink, Shell }
import ./scope_text { describe_scope }
import ./standing { StatusBadge, WrongTries }

view FactScreen(id: Text) at "/facts/{id}" in Shell {
  live report = await Server.results.of_fact(id)
  live route = await Server.posts.list()
  live fact = @report.fact

  <title>{@fact.details.wording.heading}</title>
  <BackLink href="/facts">"All facts"</BackLink>
  <header>
    <hgroup>
      <h1>{@fact.details.wording.heading}</h1>
      <p>"Version {@fact.version} · {describe_scope(@fact.details.scope, @route)}"</p>
    </hgroup>
    <FactActions fact={@fact}/>
  </header>
  if @fact.is_withdrawn {
    <p class="alert warning">
      "This fact is withdrawn, so no marshal has to answer it. If you restore it, those who confirmed that it had gone will be asked to confirm that it's back."
    </p>
  }
  <div class="with-aside">
    <div class="stack">
      <CurrentWording wording={@fact.details.wording}/>
      <History versions={@report.history}/>
    </div>
    <aside><Results results={@report.results}/></aside>
  </div>
}

view FactActions(fact: Fact) {
  live decision = calls.deciding_on(fact)

  fn withdraw() {
    detail = "Marshals who have passed it will be asked to confirm that it no longer applies at their post, and aren't briefed until they do."
    if await dialog.confirm(
      "Withdraw {fact.details.wording.heading}?",
      detail,
      accept: "Withdraw fact",
    ) {
      await Server.facts.set_withdrawn(@decision.seen, true)
    }
  }

  <div class="row">
    if fact.is_withdrawn {
      <button on.click={await Server.facts.set_withdrawn(@decision.seen, false)}>"Restore"</button>
    } else {
      <button on.click={await withdraw()}>"Withdraw"</button>
    }
    <a class="button primary" href="/facts/{fact.id}/edit"><Icon name={icons.pencil}/>"Revise"</a>
  </div>
}

view CurrentWording(wording: Wording) {
  <p class="card fact-text statement">{wording.text}</p>
  <div class="card stack">
    <h2>{wording.question}</h2>
    <ul class="answers">
      <li class="success">
        <Icon name={icons.check}/>
        <span class="sr-only">"Right: "</span>
        <b>{wording.right_answer}</b>
      </li>
      for i, wrong in wording.wrong_answers key i {
        <li class="muted"><Icon name={icons.x}/>{wrong}</li>
      }
    </ul>
  </div>
}

view Results(results: [MarshalResult]) {
  <div class="card stack results">
    if results.is_empty() {
      <h2>"No marshal needs this now"</h2>
    } else {
      <h2>"Passed by {results.count(row => row.status is :passed(_))} of {results.size}"</h2>
    }
    for row in results {
      <div class="person">
        <Avatar name={row.name}/>
        <div class="grow">
          <a class="name" href="/people/{row.id}">{row.name}</a>
          <small class="note">{row.post}</small>
          <WrongTries count={row.wrong_tries}/>
        </div>
        <StatusBadge status={row.status}/>
      </div>
    }
  </div>
}

view History(versions: [Version]) {
  <h2>"History"</h2>
  for version in versions.reversed() {
    <div class="version">
      <p>
        <b>"Version {version.number}"</b>
        <span class="muted">
          " by {version.author}, " <RelativeTime at={version.written_at} is_past={true}/>
        </span>
      </p>
      if versions.first_where(other => other.number == version.number - 1) is some(earlier) {
        <diff_view.Prose before={paragraphs(earlier.wording)} after={paragraphs(version.wording)}/>
      } else {
        <p class="fact-text muted">{version.wording.text}</p>
      }
    </div>
  }
}

fn paragraphs(wording: Wording) -> List<prose_diff.Paragraph> {
  prose_diff.from_text("""
    {wording.heading}
    {wording.text}
    {wording.question}
    Right: {wording.right_answer}
    Wrong: {wording.wrong_answers.join(" / ")}
    """)
}

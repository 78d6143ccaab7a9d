// A marshal reads one fact, and then answers its question with the fact out of sight.
import icons { Icon }
import unicode
import extra/diff_view
import extra/prose_diff
import ../../src/briefing { Briefing, Item }
import ./layout { BackLink, Empty, Shell }
import ./standing { ProgressBar }

view CheckScreen(id: Text) at "/briefing/{id}" in Shell {
  live mine = await Server.briefing.mine()
  live found = @mine.items.first_where(item => item.id == id)

  <title>"Check your briefing"</title>
  <div class="reading stack">
    <BackLink href="/briefing">"Your briefing"</BackLink>
    if @found is some(item) {
      <ProgressBar progress={@mine.progress}/>
      <h1>{item.heading}</h1>
      <Check item={item} mine={@mine} key={item.id}/>
    } else {
      <Empty title="This fact isn't part of your briefing now">
        <p>"It has been withdrawn, or you've been moved to another post."</p>
      </Empty>
    }
  </div>
}

view Check(item: Item, mine: Briefing) {
  var first_version = item.version

  if item.status is not :passed(_) and @first_version != item.version {
    <p class="alert warning" role="alert">"The chief marshal has just changed this fact."</p>
  }

  // The key sends the marshal back to reading if a new version arrives mid-question, and keeps a
  // verdict with the version that it's about.
  <Attempt item={item} mine={mine} key={item.version}/>
}

type Step = reading | answering | rereading

// Of the last answer given here, though another screen may have passed the question. Its reply may
// never come.
type Verdict = unanswered | awaiting_reply | right | wrong

view Attempt(item: Item, mine: Briefing) {
  var step = Step.reading
  var verdict = Verdict.unanswered

  if item.status is :passed(_) {
    <Passed item={item} mine={mine} verdict={@verdict}/>
  } else if @step is :answering {
    <form
      on.submit={
        @verdict = :awaiting_reply
        is_right = await Server.briefing.answer(item.id, item.version, form)
        @verdict = if is_right { :right } else { :wrong }
        if not is_right { @step = :rereading }
      }
    >
      <fieldset name="choice">
        <legend>{item.question}</legend>
        for i, choice in item.choices key i {
          <label class="choice">
            <input type="radio" name="choice" value={choice} required autofocus={i == 0}/>{choice}
          </label>
        }
      </fieldset>
      <button class="primary large">"Check my answer"</button>
      <button type="button" class="ghost large" on.click={@step = :reading}>"Read it again"</button>
    </form>
  } else {
    if @step is :rereading {
      <p class="alert danger" role="alert">"Not quite. Read it once more, and have another go."</p>
    }
    <p class="card fact-text statement">{item.text}</p>
    if item.status is :changed(earlier) { <WhatChanged earlier={earlier} current={item.text}/> }
    <button class="primary large" autofocus={@step is :rereading} on.click={@step = :answering}>
      "I've read it, ask me"
    </button>
  }
}

view WhatChanged(earlier: Str, current: Str) {
  <div class="changes">
    <h2 class="eyebrow">"Since you last passed this"</h2>
    if unicode.words(earlier) == unicode.words(current) {
      // If a revision was undone, nothing differs at all.
      <p>"The fact is the same, but its heading, question or answers may have changed."</p>
    } else {
      <diff_view.Prose
        before={prose_diff.from_text(earlier)}
        after={prose_diff.from_text(current)}
        whole_text={true}
      />
    }
  </div>
}

view Passed(item: Item, mine: Briefing, verdict: Verdict) {
  live next = mine.items.first_where(other => other.status is not :passed(_))

  if verdict is :wrong {
    <p class="alert danger" role="alert">
      "Not quite, so read it once more. You've passed it on another screen, and that still counts."
    </p>
  } else {
    <div class="verdict" role="status">
      <Icon name={icons.badge_check}/>
      <h2>
        if verdict is :awaiting_reply {
          "You've passed this question"
        } else if mine.progress.is_briefed {
          "That's right, and you're fully briefed!"
        } else {
          "That's right"
        }
      </h2>
    </div>
  }
  <p class="card fact-text statement">{item.text}</p>
  if @next is some(next) {
    <a class="button primary large" href="/briefing/{next.id}" autofocus>"Next fact"</a>
  } else {
    <a class="button primary large" href="/briefing" autofocus>"Finish"</a>
  }
}

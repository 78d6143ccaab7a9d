// The changes that a marshal has to confirm.
import calls { Seen }
import icons { Icon }
import ../../src/notices { Notice }
import ../../src/plan { Place }

pub view NoticeToConfirm(notice: Notice) {
  fn confirm() {
    // allow(unchecked-edit): what's on the screen takes one press, even if it has just changed.
    await Server.notices.confirm(Seen.of(notice))
  }

  <NoticeCard notice={notice}>
    <button class="primary large" aria-label="Confirm: {title(notice)}" on.click={await confirm()}>
      "Confirm"
    </button>
  </NoticeCard>
}

pub view NoticeCard(notice: Notice, children: view()) {
  <div class="card stack notice">
    <h2><Icon name={icons.megaphone}/>{title(notice)}</h2>
    match notice.change {
      :moved(to) => <dl><dt>"Now"</dt><dd><b>{describe(to)}</b></dd></dl>
      :place(from, to) => <dl>
        <dt>"Was"</dt><dd class="muted">{describe(from)}</dd>
        <dt>"Now"</dt><dd><b>{describe(to)}</b></dd>
      </dl>
      :gone(quote) | :back(quote) => <p class="fact-text">{quote.text}</p>
    }
    children()
  </div>
}

fn title(notice: Notice) -> Text {
  match notice.change {
    :moved(to) => "Moved to {to.name}"
    :place(..) => "The post's name or landmark has changed"
    :gone(quote) => "No longer applies: {quote.heading}"
    :back(quote) => "Applies again: {quote.heading}"
  }
}

fn describe(place: Place) -> Text {
  "{place.name} · {if place.landmark.is_empty() { "no landmark" } else { place.landmark }}"
}

// The changes that a marshal has to confirm.
import calls { Seen }
import icons { Icon }
import ../../src/notices { Notice }
import ../../src/plan { Place }

pub view NoticeToConfirm(notice: Notice) {
  <NoticeCard notice={notice}>
    <button
      class="primary large"
      aria-label="Confirm: {title(notice)}"
      // allow(unchecked-edit): the latest change is confirmed with one press, even if it has just come.
      on.click={await Server.notices.confirm(Seen.of(notice))}
    >
      "Confirm"
    </button>
  </NoticeCard>
}

pub view NoticeCard(notice: Notice, children: view()) {
  <div class="card stack notice">
    <h2><Icon name={icons.megaphone}/>{title(notice)}</h2>
    match notice.change {
      :place(from, to) => <dl>
        <dt>"Was"</dt><dd class="muted">{describe(from)}</dd>
        <dt>"Now"</dt><dd><b>{describe(to)}</b></dd>
      </dl>
    }
    children()
  </div>
}

fn title(notice: Notice) -> Text {
  match notice.change {
    :place(..) => "The post's name or landmark has changed"
  }
}

fn describe(place: Place) -> Text {
  "{place.name} · {if place.landmark.is_empty() { "no landmark" } else { place.landmark }}"
}

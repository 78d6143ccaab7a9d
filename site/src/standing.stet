// The small marks that say how far a marshal has got.
import icons { Icon }
import ../../src/briefing { Status }
import ../../src/progress { Progress }

pub view StatusBadge(status: Status) {
  match status {
    :passed(_) => <span class="badge success"><Icon name={icons.check}/>"Passed"</span>
    :changed(_) => <span class="badge warning">"Changed"</span>
    :new => <span class="badge">"To answer"</span>
  }
}

pub view ProgressBar(progress: Progress) {
  <div class="tally" class.is-done={progress.is_briefed}>
    <progress aria-label="Questions passed" value={progress.passed} max={progress.total}></progress>
    <span>
      if progress.is_briefed { "Briefed" } else { "{progress.passed} of {progress.total}" }
    </span>
  </div>
}

pub view NoticesBadge(progress: Progress) {
  if progress.notices > 0 {
    <span class="badge warning">
      "{progress.notices.with_noun("notice", "notices")} to confirm"
    </span>
  }
}

pub view WrongTries(count: Int) {
  if count > 0 {
    <small class="note">{count.with_noun("wrong try", "wrong tries")}</small>
  }
}

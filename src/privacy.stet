// Proves that marshals see only their own results. Nothing calls this code. Each function runs one
// of the exports that a marshal can call on two states, which differ only in what's hidden from
// them, and claims that they can't tell which it was. Add one for each new export that takes
// `User`.
import calls { Edit, Seen }
import server/backend { Now, Tx, User }
import ./account
import ./briefing { Briefing, Item }
import ./card
import ./notice_requirements { is_remembered }
import ./notices { Notice }
import ./plan { Edition }
import ./progress { Progress }
import ./requirements
import ./state { State, UserName, same_to_viewer }

pub fn briefing_hides_others(user: User, a: State, b: State) -> ProofOnly<Bool> fails nothing {
  proved require same_to_viewer(user.id, a, b)
  claim result

  in_a = outcome(() => briefing.mine(user, a))
  in_b = outcome(() => briefing.mine(user, b))
  if in_a is :replied(from_a) and in_b is :replied(from_b) {
    proof same_briefing(user.id, a, b, from_a, from_b)
  }

  proof_only(identical(in_a, in_b))
}

pub fn card_hides_others(user: User, a: State, b: State, now: Now) -> ProofOnly<Bool>
    fails nothing {
  proved require same_to_viewer(user.id, a, b)
  claim result

  proof same_unsaved_notices(user.id, a, b)
  in_a = outcome(() => card.mine(user, a, now))
  in_b = outcome(() => card.mine(user, b, now))
  proof_only(identical(in_a, in_b))
}

pub fn account_hides_others(user: User, a: State, b: State) -> ProofOnly<Bool> fails nothing {
  proved require same_to_viewer(user.id, a, b)
  claim result

  in_a = outcome(() => account.me(user, a))
  in_b = outcome(() => account.me(user, b))
  proof_only(identical(in_a, in_b))
}

// A mutation also leaves the two alike, so no series of calls can tell them apart either.
pub fn answering_hides_others(
  user: User,
  edit a: State,
  edit b: State,
  edit tx: Tx,
  id: Text,
  version: Int,
  choice: Text,
) -> ProofOnly<Bool> fails nothing {
  proved require same_to_viewer(user.id, a, b)
  claim result

  in_a = outcome(() => briefing.answer(user, edit a, edit tx, id, version, choice))
  in_b = outcome(() => briefing.answer(user, edit b, edit tx, id, version, choice))
  proof_only(identical(in_a, in_b) and same_to_viewer(user.id, a, b))
}

pub fn confirming_hides_others(
  user: User,
  edit a: State,
  edit b: State,
  seen: Seen<Notice>,
) -> ProofOnly<Bool> fails nothing {
  proved require same_to_viewer(user.id, a, b)
  claim result

  proof same_unsaved_notices(user.id, a, b)
  in_a = outcome(() => notices.confirm(user, edit a, seen))
  in_b = outcome(() => notices.confirm(user, edit b, seen))
  prove (in_a is :replied(_)) == (in_b is :replied(_))
  prove identical(in_a, in_b)
  if in_a is :replied(_) and seen.value.fact_id is some(id) {
    proof same_beliefs(user.id, old a, a, old b, b, id, seen.value.change is :gone(_))
  }

  spec key = (seen.value.post_id, user.id)
  prove identical(a.all_noticeboards().row(key), b.all_noticeboards().row(key))
  proof_only(identical(in_a, in_b) and same_to_viewer(user.id, a, b))
}

pub fn renaming_hides_others(
  user: User,
  edit a: State,
  edit b: State,
  change: Edit<UserName>,
) -> ProofOnly<Bool> fails nothing {
  proved require same_to_viewer(user.id, a, b)
  claim result

  in_a = outcome(() => account.rename(user, edit a, change))
  in_b = outcome(() => account.rename(user, edit b, change))
  proof_only(identical(in_a, in_b) and same_to_viewer(user.id, a, b))
}

// Answering copies nothing to a place that another marshal can see.
pub fn answering_leaves_no_trace(
  viewer_id: Text,
  other: User,
  edit db: State,
  edit tx: Tx,
  id: Text,
  version: Int,
  choice: Text,
) -> ProofOnly<Bool> fails nothing {
  claim result

  _ = outcome(() => briefing.answer(other, edit db, edit tx, id, version, choice))
  proof_only(other.id == viewer_id or same_to_viewer(viewer_id, old db, db))
}

// Nor does confirming.
pub fn confirming_leaves_no_trace(
  viewer_id: Text,
  other: User,
  edit db: State,
  seen: Seen<Notice>,
) -> ProofOnly<Bool> fails nothing {
  claim result

  _ = outcome(() => notices.confirm(other, edit db, seen))
  proof_only(other.id == viewer_id or same_to_viewer(viewer_id, old db, db))
}

type Outcome<T, E> = replied(T) | refused(E)

fn outcome<T, E>(call: fn() -> T fails E) -> Outcome<T, E> {
  :replied(call() catch refusal { return :refused(refusal) })
}

// ## A briefing's claims leave it no room to differ

proof fn same_briefing(viewer_id: Text, a: State, b: State, from_a: Briefing, from_b: Briefing) {
  require same_to_viewer(viewer_id, a, b)
  require briefing.is_briefing_for(a, viewer_id, from_a)
  require briefing.is_briefing_for(b, viewer_id, from_b)
  claim from_a == from_b

  same_unsaved_notices(viewer_id, a, b)
  same_tally(viewer_id, a, b, from_a.progress, from_b.progress)
  needed = requirements.needed_facts(a, viewer_id)
  prove every i in 0..needed.size { from_a.items[i] == from_b.items[i] } by {
    same_item(viewer_id, a, b, needed[i].1.current, from_a.items[i], from_b.items[i])
  }
}

proof fn same_item(
  viewer_id: Text,
  a: State,
  b: State,
  edition: Edition,
  from_a: Item,
  from_b: Item,
) {
  require same_to_viewer(viewer_id, a, b) and from_a.id == from_b.id
  require briefing.is_item_for(a, viewer_id, edition, from_a)
  require briefing.is_item_for(b, viewer_id, edition, from_b)
  claim from_a == from_b
}

proof fn same_tally(viewer_id: Text, a: State, b: State, from_a: Progress, from_b: Progress) {
  require same_to_viewer(viewer_id, a, b)
  require progress.is_tally_for(a, viewer_id, from_a)
  require progress.is_tally_for(b, viewer_id, from_b)
  claim from_a == from_b

  same_unsaved_notices(viewer_id, a, b)
  prove requirements.notice_count(a, viewer_id) == requirements.notice_count(b, viewer_id)
  prove every id: Text {
    every version: Int {
      requirements.answered_right(a, viewer_id, id, version)
        == requirements.answered_right(b, viewer_id, id, version)
    }
  }

  prove every post_id: Text {
    requirements.has_notice(a, viewer_id, post_id) == requirements.has_notice(b, viewer_id, post_id)
  }

  prove requirements.is_briefed(a, viewer_id) == requirements.is_briefed(b, viewer_id)
  prove identical(requirements.needed_facts(a, viewer_id), requirements.needed_facts(b, viewer_id))
}

proof fn same_unsaved_notices(viewer_id: Text, a: State, b: State) {
  require same_to_viewer(viewer_id, a, b)
  claim if a.postings.row(viewer_id) is some(post_id) {
    requirements.unsaved_notices(a, viewer_id, post_id)
      == requirements.unsaved_notices(b, viewer_id, post_id)
  }

  post_id = a.postings.row(viewer_id) else return
  prove identical(requirements.beliefs(a, viewer_id), requirements.beliefs(b, viewer_id))
  prove identical(
    requirements.noticeboard(a, viewer_id, post_id),
    requirements.noticeboard(b, viewer_id, post_id),
  )
}

// The same confirmation leaves the same beliefs in both.
proof fn same_beliefs(
  viewer_id: Text,
  a: State,
  next_a: State,
  b: State,
  next_b: State,
  id: Text,
  is_gone: Bool,
) {
  require same_to_viewer(viewer_id, a, b)
  require is_remembered(a, next_a, viewer_id, id, is_gone)
  require is_remembered(b, next_b, viewer_id, id, is_gone)
  claim identical(next_a.all_beliefs().row(viewer_id), next_b.all_beliefs().row(viewer_id))
}

// Which posts would be ready if a fact were saved. facts.stet proves that this is what saving does,
// and impact.stet that it's what the editor's preview says.
import ./facts { FactDetails }
import ./notice_requirements { is_announced }
import ./plan { Fact, Scope }
import ./requirements { answered_right, applies }
import ./state { State }

// `id` is none for a new fact.
pub data Proposal { id: Text?, scope: Scope, keeps_version: Bool }

pub spec fn ready_after_saving(db: State, id: Text?, details: FactDetails, post_id: Text) -> Bool {
  keeps_version = id is some(fact_id)
    and db.facts.row(fact_id) is some(fact)
    and details.wording.reads_like(fact.current.wording)
  would_be_ready(db, Proposal { id, scope: details.scope, keeps_version }, post_id)
}

pub spec fn would_be_ready(db: State, proposal: Proposal, post_id: Text) -> Bool {
  post = db.posts.row(post_id) else return false
  requirements.crew(db, post_id).count(id => would_be_briefed(db, proposal, post_id, id))
    >= post.needed
}

pub spec fn would_be_briefed(
  db: State,
  proposal: Proposal,
  post_id: Text,
  marshal_id: Text,
) -> Bool {
  needs_it = requirements.covers(proposal.scope, post_id) and not is_withdrawn(db, proposal)
  knows_it = proposal.keeps_version
    and proposal.id is some(id)
    and db.facts.row(id) is some(fact)
    and answered_right(db, marshal_id, id, fact.current.version)
  knows_others = every id: Text {
    if id != proposal.id and db.facts.row(id) is some(other) and applies(other, post_id) {
      answered_right(db, marshal_id, id, other.current.version)
    }
  }

  knows_others
    and not would_have_notice(db, proposal, post_id, marshal_id)
    and if needs_it { knows_it } else { has_other_facts(db, proposal, post_id) }
}

// Saving a withdrawn fact leaves it withdrawn, so it puts it on no post.
pub spec fn is_withdrawn(db: State, proposal: Proposal) -> Bool {
  proposal.id is some(id) and db.facts.row(id)?.is_withdrawn == true
}

spec fn would_have_notice(db: State, proposal: Proposal, post_id: Text, marshal_id: Text) -> Bool {
  board = requirements.noticeboard(db, marshal_id, post_id)
  requirements.has_post_notice(board) or any id: Text {
    if id == proposal.id and comes_or_goes(db, proposal, post_id) {
      requirements.is_owed_notice(db, marshal_id, post_id, id)
        or (requirements.covers(proposal.scope, post_id)
          and requirements.thinks_gone(db, marshal_id, id))
    } else {
      requirements.has_fact_notice(db, marshal_id, post_id, id)
    }
  }
}

// The save would take a fact off this post, or put one on it that was written earlier.
pub spec fn comes_or_goes(db: State, proposal: Proposal, post_id: Text) -> Bool {
  proposal.id is some(id)
    and db.facts.row(id) is some(fact)
    and not fact.is_withdrawn
    and requirements.covers(fact.scope, post_id) != requirements.covers(proposal.scope, post_id)
}

pub spec fn has_other_facts(db: State, proposal: Proposal, post_id: Text) -> Bool {
  any id: Text {
    id != proposal.id and db.facts.row(id) is some(other) and applies(other, post_id)
  }
}

// A forecast that's right about each marshal at a post is right about the post.
proof fn follows_from_marshals(before: State, after: State, proposal: Proposal, post_id: Text) {
  require identical(after.postings, before.postings) and identical(after.posts, before.posts)
  require every id: Text {
    if before.postings.row(id) == post_id {
      requirements.is_briefed(after, id) == would_be_briefed(before, proposal, post_id, id)
    }
  }

  claim requirements.is_ready(after, post_id) == would_be_ready(before, proposal, post_id)
}

// If adding a fact does just this, the forecast is right.
pub proof fn comes_true_of_adding(before: State, after: State, id: Text, details: FactDetails) {
  require before.facts.row(id) is none and after.facts.differs_only_at(before.facts, id)
  require after.facts.row(id) is some(added)
    and added.scope == details.scope
    and not added.is_withdrawn
  require identical(after.all_answers(), before.all_answers())
    and identical(after.all_noticeboards(), before.all_noticeboards())
    and identical(after.all_beliefs(), before.all_beliefs())
    and identical(after.postings, before.postings)
    and identical(after.posts, before.posts)
  claim if before.is_valid() {
    every post_id: Text {
      requirements.is_ready(after, post_id) == ready_after_saving(before, none, details, post_id)
    }
  }

  if not before.is_valid() { return }
  proposal = Proposal { id: none, scope: details.scope, keeps_version: false }
  prove every post_id: Text {
    every marshal_id: Text {
      if before.postings.row(marshal_id) == post_id {
        requirements.is_briefed(after, marshal_id)
          == would_be_briefed(before, proposal, post_id, marshal_id)
      }
    }
  }

  prove every post_id: Text {
    requirements.is_ready(after, post_id) == would_be_ready(before, proposal, post_id)
  } by {
    follows_from_marshals(before, after, proposal, post_id)
  }
}

// If a revision does just this, the forecast is right.
pub proof fn comes_true_of_revising(
  before: State,
  after: State,
  id: Text,
  details: FactDetails,
  was: Fact,
  now: Fact,
) {
  require before.facts.row(id) == was and after.facts.row(id) == now
  require after.facts.differs_only_at(before.facts, id)
  require identical(after.all_answers(), before.all_answers())
    and identical(after.all_beliefs(), before.all_beliefs())
    and identical(after.postings, before.postings)
    and identical(after.posts, before.posts)
  require now.scope == details.scope and now.is_withdrawn == was.is_withdrawn
  require now.current.version
    == was.current.version + if details.wording.reads_like(was.current.wording) { 0 } else { 1 }
  require is_announced(before, after, id, was, now)
  claim if before.is_valid() {
    every post_id: Text {
      requirements.is_ready(after, post_id) == ready_after_saving(before, id, details, post_id)
    }
  }

  keeps_version = details.wording.reads_like(was.current.wording)
  proposal = Proposal { id, scope: details.scope, keeps_version }
  prove every post_id: Text {
    every marshal_id: Text {
      requirements.has_notice(after, marshal_id, post_id)
        == would_have_notice(before, proposal, post_id, marshal_id)
    }
  }

  prove every post_id: Text {
    every marshal_id: Text {
      if before.is_valid() and before.postings.row(marshal_id) == post_id {
        requirements.is_briefed(after, marshal_id)
          == would_be_briefed(before, proposal, post_id, marshal_id)
      }
    }
  }
}

// What saving a fact would reopen, so that a chief knows before they do it.
import server/backend { Staff }
import ./access
import ./announcing
import ./facts { FactDetails }
import ./forecast { Proposal }
import ./plan { Fact, Post }
import ./progress
import ./readiness
import ./requirements
import ./state { State }
import ./waiting { Waiting }

pub data Impact {
  asked: List<Text> = [],               // the names of those who would get one more question
  notified: List<Text> = [],            // and of those who would get a notice to confirm
  no_longer_ready: List<Text> = [],     // the names of posts
  left_without_facts: List<Text> = [],  // those of them that no answer would make ready again
}

// `id` is none for a fact that hasn't been added yet.
export query of_saving(chief: Staff, db: State, id: Text?, details: FactDetails) -> Impact {
  // It names just the posts that are ready now, and won't be after the save.
  claim if succeeds {
    every name: Text {
      result.no_longer_ready.has(name) == any post_id: Text {
        db.posts.row(post_id)?.name == name
          and requirements.is_ready(db, post_id)
          and not forecast.ready_after_saving(db, id, details, post_id)
      }
    }
  }

  saved = id.map(fact_id => access.fact(db, chief, fact_id))
  keeps_version = saved is some(fact) and details.wording.reads_like(fact.current.wording)
  on_route(db, chief, Proposal { id, scope: details.scope, keeps_version })
}

fn on_route(db: State, chief: Staff, proposal: Proposal) -> Impact {
  claim every name: Text {
    result.no_longer_ready.has(name) == names_a_lost_post(db, proposal, name)
  }

  route = access.route(db, chief)
  var impact = Impact {}
  for done, (post_id, post) in route {
    invariant every name in impact.no_longer_ready { names_a_lost_post(db, proposal, name) }
    invariant every (earlier_id, earlier) in route[..done] {
      if is_lost(db, proposal, earlier_id) { impact.no_longer_ready.has(earlier.name) }
    }

    effect = on_post(db, chief, proposal, post_id, post)
    impact.asked.extend(effect.asked)
    impact.notified.extend(effect.notified)
    if effect.loses_readiness { impact.no_longer_ready.push(post.name) }
    if effect.loses_readiness and effect.loses_last_fact {
      impact.left_without_facts.push(post.name)
    }
  }

  impact.asked.sort()
  impact.notified.sort()
  impact
}

data PostImpact {
  asked: List<Text> = [],
  notified: List<Text> = [],
  loses_readiness: Bool = false,
  loses_last_fact: Bool = false,
}

fn on_post(db: State, chief: Staff, proposal: Proposal, post_id: Str, post: Post) -> PostImpact {
  proved require db.posts.row(post_id) == post
  claim result.loses_readiness == is_lost(db, proposal, post_id)

  saved = if proposal.id is some(id) { db.facts.get(id) } else { none }
  if saved?.is_withdrawn == true { return PostImpact {} }
  will_apply = proposal.scope.covers(post_id)
  if not will_apply and saved?.applies_to(post_id) != true { return PostImpact {} }

  status = readiness.of_post(db, chief, post_id, post)
  asked = status.marshals.filter(it => {
    will_apply and would_open(db, proposal, access.overseen_by(chief, it.id))
  })

  notified = status.marshals.filter(it => {
    would_notify(db, proposal, post_id, access.overseen_by(chief, it.id))
  })

  loses_last_fact = not will_apply and not has_other_facts(db, proposal, post_id)
  loses_readiness = status.readiness is :ready
    and (loses_last_fact or not would_stay_ready(db, chief, proposal, post_id, post.needed))

  PostImpact {
    asked: asked.map(it => it.name),
    notified: notified.map(it => it.name),
    loses_readiness,
    loses_last_fact,
  }
}

// For a fact that isn't withdrawn, and a post that would still have facts, since `on_post` deals
// with the rest. This stops once it has found enough people, since each takes a look at every fact.
fn would_stay_ready(
  db: State,
  chief: Staff,
  proposal: Proposal,
  post_id: Str,
  needed: Int,
) -> Bool {
  proved require db.posts.row(post_id)?.needed == needed
  proved require not forecast.is_withdrawn(db, proposal)
  proved require requirements.covers(proposal.scope, post_id)
    or forecast.has_other_facts(db, proposal, post_id)
  claim result == forecast.would_be_ready(db, proposal, post_id)

  crew = access.marshals_at(db, chief, post_id)
  var briefed = 0
  for done, id in crew {
    invariant briefed < needed
      and briefed == crew[..done].count(it => forecast.would_be_briefed(db, proposal, post_id, it))

    if would_owe_nothing(db, proposal, post_id, access.overseen_by(chief, id)) { briefed += 1 }
    if briefed >= needed { return true }
  }

  false
}

fn has_other_facts(db: State, proposal: Proposal, post_id: Str) -> Bool {
  claim result == forecast.has_other_facts(db, proposal, post_id)

  for (id, other) in db.facts.all().to_list() {
    prove db.facts.row(id) == other
    if id != proposal.id and other.applies_to(post_id) { return true }
  }

  false
}

// Whether a marshal who will need this fact would get a question that isn't open for them now.
fn would_open(db: State, proposal: Proposal, marshal: access.Marshal) -> Bool {
  fact_id = proposal.id else return true
  fact = db.facts.get(fact_id) else return true
  if progress.has_passed(db, marshal, fact_id, fact) { return not proposal.keeps_version }
  db.fact_for(marshal.id(), fact_id) is none
}

fn would_notify(db: State, proposal: Proposal, post_id: Str, marshal: access.Marshal) -> Bool {
  (id, fact) = coming_or_going(db, proposal, post_id) else return false
  saved = announcing.change_to_confirm(db, marshal, post_id, id, fact)
  waiting.has_fact_notice(db, marshal, id, saved, applies: proposal.scope.covers(post_id))
}

// The saved fact with its id, if the save would take it off this post or put it on.
fn coming_or_going(db: State, proposal: Proposal, post_id: Str) -> (Text, Fact)? {
  id = try proposal.id
  fact = try db.facts.get(id)
  if fact.applies_to(post_id) == Fact { ..fact, scope: proposal.scope }.applies_to(post_id) {
    return none
  }

  (id, fact)
}

// Whether a marshal would have no question open, and no notice. That needn't be one who is briefed
// now, since the save may take away their last question, or undo their last notice.
fn would_owe_nothing(db: State, proposal: Proposal, post_id: Str, marshal: access.Marshal) -> Bool {
  claim if db.postings.row(marshal.id()) == post_id
      and not forecast.is_withdrawn(db, proposal)
      and (requirements.covers(proposal.scope, post_id)
        or forecast.has_other_facts(db, proposal, post_id)) {
    result == forecast.would_be_briefed(db, proposal, post_id, marshal.id())
  }

  Waiting { about_post, about_facts } = waiting.at(db, marshal, post_id)
  undone_id = coming_or_going(db, proposal, post_id).map(((id, _)) => id)
  if about_post is not none
      or about_facts.any(((id, _)) => id != undone_id)
      or would_notify(db, proposal, post_id, marshal) {
    return false
  }

  if proposal.scope.covers(post_id) {
    id = proposal.id else return false
    fact = db.facts.get(id) else return false
    if not proposal.keeps_version or not progress.has_passed(db, marshal, id, fact) { return false }
  }

  access.facts_for(db, marshal).all(((id, fact)) => {
    id == proposal.id or progress.has_passed(db, marshal, id, fact)
  })
}

spec fn is_lost(db: State, proposal: Proposal, post_id: Text) -> Bool {
  opaque

  requirements.is_ready(db, post_id) and not forecast.would_be_ready(db, proposal, post_id)
}

spec fn names_a_lost_post(db: State, proposal: Proposal, name: Text) -> Bool {
  any post_id: Text {
    db.posts.row(post_id)?.name == name and is_lost(db, proposal, post_id)
  }
}

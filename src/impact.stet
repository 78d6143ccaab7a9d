// What saving a fact would reopen, so that a chief knows before they do it.
import server/backend { Staff }
import ./access
import ./facts { FactDetails }
import ./progress
import ./readiness
import ./state { State }

pub data Impact {
  asked: List<Text> = [],               // the names of those who would get one more question
  no_longer_ready: List<Text> = [],     // the names of posts
  left_without_facts: List<Text> = [],  // those of them that no answer would make ready again
}

// `id` is none for a fact that hasn't been added yet.
export query of_saving(chief: Staff, db: State, id: Text?, details: FactDetails) -> Impact {
  saved = id.map(fact_id => access.fact(db, chief, fact_id))
  is_same = saved is some(fact) and details.wording.reads_like(fact.current.wording)
  var impact = Impact {}
  if saved?.is_withdrawn == true { return impact }

  for (post_id, post) in access.route(db, chief) {
    if details.scope.covers(post_id) {
      status = readiness.of_post(db, chief, post_id, post)
      var stays_ready = false
      for marshal in status.marshals {
        if would_open(db, access.overseen_by(chief, marshal.id), id, not is_same) {
          impact.asked.push(marshal.name)
        } else if marshal.progress.is_briefed {
          stays_ready = true
        }
      }

      if status.readiness is :ready and not stays_ready { impact.no_longer_ready.push(post.name) }
    } else if saved is some(fact)
        and fact.applies_to(post_id)
        and not has_other_facts(db, post_id, id)
        and readiness.of_post(db, chief, post_id, post).readiness is :ready {
      impact.no_longer_ready.push(post.name)
      impact.left_without_facts.push(post.name)
    }
  }

  impact.asked.sort()
  impact
}

fn has_other_facts(db: State, post_id: Str, id: Text?) -> Bool {
  db.facts.all().to_list().any(((other_id, other)) => other_id != id and other.applies_to(post_id))
}

// Whether a marshal who will need this fact would get a question that isn't open for them now.
fn would_open(db: State, marshal: access.Marshal, id: Text?, is_new_version: Bool) -> Bool {
  fact_id = id else return true
  fact = db.facts.get(fact_id) else return true
  if progress.has_passed(db, marshal, fact_id, fact) { return is_new_version }
  db.fact_for(marshal.id(), fact_id) is none
}

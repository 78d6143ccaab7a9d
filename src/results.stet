// How the marshals are getting on with the facts, for a chief.
import calls
import server/backend { Staff }
import ./access
import ./account
import ./briefing { Briefing, Status }
import ./facts { Fact }
import ./plan { Edition, Wording }
import ./postings { Posting }
import ./state { State }

// Where one marshal stands with the current version of a fact.
pub data MarshalResult { key id: Text, name: Text, post: Text, status: Status, wrong_tries: Int }

// A fact, how many marshals need it, and how they've done.
pub data FactSummary { fact: Fact, needed_by: Int, passed_by: Int, wrong_tries: Int }

pub data Version { key number: Int, wording: Wording, author: Text, written_at: Moment }

// `history` begins with the first version, and ends with the current one.
pub data FactReport { fact: Fact, results: List<MarshalResult>, history: List<Version> }

pub data MarshalReport { name: Text, posting: Posting, briefing: Briefing }

export query summaries(chief: Staff, db: State) -> List<FactSummary> {
  access.all_facts(db, chief).map(((id, saved)) => {
    results = results_for(db, chief, id, saved)
    FactSummary {
      fact: facts.shown(id, saved),
      needed_by: results.size,
      passed_by: results.count(row => row.status is :passed(_)),
      wrong_tries: results.sum(row => row.wrong_tries),
    }
  })
}

export query of_fact(chief: Staff, db: State, id: Text) -> FactReport {
  saved = access.fact(db, chief, id)
  editions = access.past_editions(db, chief, id) + [saved.current]
  FactReport {
    fact: facts.shown(id, saved),
    results: results_for(db, chief, id, saved),
    history: editions.map(edition => shown_version(db, edition)),
  }
}

export query of_marshal(chief: Staff, db: State, id: Text) -> MarshalReport {
  claim if succeeds { briefing.is_briefing_for(db, id, result.briefing) }

  MarshalReport {
    name: db.names.get(id) else fail calls.not_found("There's no such marshal."),
    posting: postings.of(db, id),
    briefing: briefing.of(db, access.overseen_by(chief, id)),
  }
}

// Covers those whose post the fact applies to now, in the order of the route.
fn results_for(db: State, chief: Staff, fact_id: Str, fact: plan.Fact) -> List<MarshalResult> {
  var results = List<MarshalResult>()
  version = fact.current.version
  for (post_id, post) in access.route(db, chief) {
    if not fact.applies_to(post_id) { continue }
    for id in access.marshals_at(db, chief, post_id) {
      marshal = access.overseen_by(chief, id)
      results.push(MarshalResult {
        id,
        name: account.name_of(db, id),
        post: post.name,
        status: briefing.status(db, marshal, fact_id, version),
        wrong_tries: access.answer(db, marshal, fact_id, version)?.wrong_tries else 0,
      })
    }
  }

  results
}

fn shown_version(db: State, edition: Edition) -> Version {
  Edition { version, wording, author_id, written_at } = edition
  Version { number: version, wording, author: account.name_of(db, author_id), written_at }
}

// Who may see what. Queries and mutations get their rows from these functions, and don't test the
// user themselves. Only a chief's request has a `Staff` to pass.
import calls
import server/backend { Staff, User }
import server/private_rows { Reader }
import ./plan { Edition, Fact, Post }
import ./requirements
import ./saved_notices { Beliefs, Noticeboard }
import ./state { Answer, State }

// ## The whole plan, for chiefs

// Every post with its id, in the order that walkers reach them.
pub fn route(db: State, _chief: Staff) -> List<(Text, Post)> {
  db.posts.all().to_list().sorted_by(((_, post)) => post.position)
}

pub fn post(db: State, _chief: Staff, id: Str) -> Post {
  db.posts.get(id) else fail calls.not_found("That post has been removed.")
}

// The ids of those who stand at a post.
pub fn marshals_at(db: State, _chief: Staff, post_id: Str) -> List<Text> {
  claim result == requirements.crew(db, post_id)

  ids = db.postings.all_with_key(it => it.post, post_id).keys()

  // The index and the table are both in the order of the ids.
  spec crew = requirements.crew(db, post_id)
  prove every id: Text { ids.has(id) == crew.has(id) }
  prove crew.strictly_sorted((a, b) => a < b)
  prove ids.strictly_sorted((a, b) => a < b)
  proof same_members_sorted(ids, crew, (a, b) => a < b)
  ids
}

// Each post's id with that of each marshal who stands there, or has left a noticeboard there.
pub fn stations(db: State, chief: Staff) -> List<(Text, Text)> {
  claim every post_id: Text {
    every marshal_id: Text {
      if db.postings.row(marshal_id) == post_id
          or db.all_noticeboards().row((post_id, marshal_id)) is not none {
        result.has((post_id, marshal_id))
      }
    }
  }

  held = db.postings.all().to_list().map(((marshal_id, post_id)) => (post_id, marshal_id))
  held + db.noticeboard_keys(chief).filter(((post_id, id)) => db.postings.get(id) != post_id)
}

// Every fact with its id, oldest first.
pub fn all_facts(db: State, _chief: Staff) -> List<(Text, Fact)> { db.facts.all().to_list() }

pub fn fact(db: State, _chief: Staff, id: Str) -> Fact {
  db.facts.get(id) else fail calls.not_found("There's no such fact.")
}

// The versions that a fact had before its current one, oldest first.
pub fn past_editions(db: State, _chief: Staff, fact_id: Str) -> List<Edition> {
  db.past_editions.all().under(fact_id).values()
}

// ## One marshal's briefing

// The right to see one marshal's post, facts, answers and notices. Only the next three functions
// give it out.
pub check Marshal { reader: Reader }

pub fn Marshal.id(self) -> Str { @reader.owner }

pub fn oneself(user: User) -> Marshal {
  claim result.id() == user.id

  Marshal { reader: private_rows.read_as(user.id) }
}

pub fn overseen_by(_chief: Staff, marshal_id: Str) -> Marshal {
  Marshal { reader: private_rows.read_as(marshal_id) }
}

// For deciding whether to email this marshal. main.stet lets nothing else call it.
pub fn recipient(marshal_id: Str) -> Marshal {
  Marshal { reader: private_rows.read_as(marshal_id) }
}

pub fn post_of(db: State, marshal: Marshal) -> Post? {
  db.posts.get(try db.postings.get(marshal.id()))
}

// The facts for a marshal's post with their ids, oldest first.
pub fn facts_for(db: State, marshal: Marshal) -> List<(Text, Fact)> {
  claim identical(result, requirements.needed_facts(db, marshal.id()))

  post_id = db.postings.get(marshal.id()) else return []
  db.facts.all().to_list().filter(((_, saved)) => saved.applies_to(post_id))
}

pub fn fact_for(db: State, marshal: Marshal, id: Str) -> Fact {
  db.fact_for(marshal.id(), id)
    else fail calls.not_found("That fact isn't part of your briefing now.")
}

pub fn answer(db: State, marshal: Marshal, fact_id: Str, version: Int) -> Answer? {
  db.answer(marshal.reader, fact_id, version)
}

pub fn has_had_post(db: State, marshal: Marshal) -> Bool {
  claim result == requirements.has_had_post(db, marshal.id())

  db.has_had_post(marshal.reader)
}

pub fn noticeboard(db: State, marshal: Marshal, post_id: Str) -> Noticeboard {
  db.noticeboard(marshal.reader, post_id)
}

pub fn beliefs(db: State, marshal: Marshal) -> Beliefs { db.beliefs_of(marshal.reader) }

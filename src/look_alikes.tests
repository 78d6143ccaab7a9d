// Types the same few phrases in drawn ways that a reader wouldn't notice. Answers, and the names of
// posts, have to clash just when they're the same phrase.
import calls { Edit }
import server/scenarios
import ./facts { FactDetails }
import ./helpers { add_post, signed_in, wording_on }
import ./main { play }
import ./plan { Wording }
import ./posts { PostDetails }

with scenarios

// The last two are the flags of England and Wales, which differ only in invisible characters.
const phrases: List<Text> = [
  "café 1",
  "cafe 1",
  "café1",
  "🏴\u{e0067}\u{e0062}\u{e0065}\u{e006e}\u{e0067}\u{e007f}",
  "🏴\u{e0067}\u{e0062}\u{e0077}\u{e006c}\u{e0073}\u{e007f}",
]

table Gap  | text: Str {
  single   | " "
  doubled  | "  "
  tab      | "\t"
  no_break | "\u{a0}"
}

// These come along with text that's pasted from a document or a phone's contacts.
table Stowaway   | text: Str {
  nothing        | ""
  zero_width     | "\u{200b}"
  soft_hyphen    | "\u{ad}"
  direction_mark | "\u{202c}"
}

data Typing { gap: Gap, stowaway: Stowaway, is_padded: Bool, is_upper: Bool, splits_accents: Bool }

fn Typing.apply(self, phrase: Str) -> Text {
  var typed = if @is_upper { unicode.upper(phrase) } else { Text(phrase) }
  if @splits_accents { typed = unicode.nfd(typed) }
  if @is_padded { typed = " {typed} " }
  typed.replace(" ", "{@gap.text}{@stowaway.text}") + @stowaway.text
}

test "two answers clash just when they're the same phrase" (first: Typing, second: Typing) {
  set_time_limit(2m)
  play(() => {
    chief = signed_in("chief")
    for right in phrases {
      for wrong in phrases {
        wording = Wording {
          ..wording_on("Water"),
          right_answer: first.apply(right),
          wrong_answers: [second.apply(wrong)],
        }

        reply = chief.post_call(Server.facts.add(FactDetails { wording, scope: :every_post }))
        expect reply.status() == if right == wrong { 400 } else { 200 }
      }
    }
  })
}

test "two posts clash just when they're named by the same phrase" (first: Typing, second: Typing) {
  set_time_limit(2m)
  play(() => {
    chief = signed_in("chief")
    spare = add_post(chief, "Spare")
    for phrase in phrases { _ = add_post(chief, first.apply(phrase)) }
    for phrase in phrases {
      name = second.apply(phrase)
      renaming = Edit.of(PostDetails { name: "Spare" }, PostDetails { name })
      expect add_post(chief, name) fails e and e.kind is :invalid
      expect chief.send(Server.posts.update(spare, renaming)) fails e and e.kind is :invalid
    }
  })
}

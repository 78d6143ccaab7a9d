// What a chief's plan for the walk is made of. A form shows the message that follows each `where`.
import unicode
import ./requirements

pub type PostName = Text
  where not it.is_blank() and it.char_count() <= 60, "Enter a name of up to 60 characters."

pub type Landmark = Text where it.char_count() <= 160, "Keep the landmark to 160 characters."

pub type Headcount = Int where 1 <= it <= 20, "Enter a whole number from 1 to 20."

// Walkers reach the posts in the order of their positions. A post is ready once `needed` people
// there are briefed.
pub data Post { name: PostName, landmark: Landmark, position: Int, needed: Headcount = 1 }

// Where a marshal is told to go. A stray space doesn't make it another place.
pub data Place { name: Text, landmark: Text }

pub fn Post.place(self) -> Place {
  Place { name: unicode.trim(@name), landmark: unicode.trim(@landmark) }
}

pub type Heading = Text
  where not it.is_blank() and it.char_count() <= 60, "Enter a heading of up to 60 characters."

pub type FactText = Text
  where not it.is_blank() and it.char_count() <= 1_000, "Write the fact in up to 1,000 characters."

pub type Question = Text
  where not it.is_blank() and it.char_count() <= 200, "Ask a question of up to 200 characters."

pub type Choice = Text
  where not it.is_blank() and it.char_count() <= 120, "Enter an answer of up to 120 characters."

pub type WrongAnswers = List<Choice> where 1 <= it.size <= 4, "Give from one to four wrong answers."

// All the words of a fact and its question.
pub data Wording {
  heading: Heading,
  text: FactText,
  question: Question,
  right_answer: Choice,
  wrong_answers: WrongAnswers,
}

// What a marshal chooses from. It's sorted, so that its order doesn't give the answer away.
pub fn Wording.choices(self) -> List<Text> {
  claim result.size == 1 + @wrong_answers.size
  claim every choice: Text {
    result.has(choice)
      == (choice == @right_answer or any wrong in @wrong_answers { choice == wrong })
  }

  claim every i in 1..result.size {
    unicode.name_key(result[i - 1]) <= unicode.name_key(result[i])
  }

  var choices: List<Text> = [@right_answer]
  for wrong in @wrong_answers { choices.push(wrong) }
  choices.sorted_by(choice => unicode.name_key(choice))
}

// Whether the two are the same to a marshal. A stray space shouldn't make everyone answer again.
pub fn Wording.reads_like(self, other: Wording) -> Bool {
  claim if requirements.words_differ(self, other) { not result }
  claim if self == other { result }

  unicode.trim(@heading) == unicode.trim(other.heading)
    and unicode.trim(@text) == unicode.trim(other.text)
    and unicode.trim(@question) == unicode.trim(other.question)
    and unicode.trim(@right_answer) == unicode.trim(other.right_answer)
    and @trimmed_choices() == other.trimmed_choices()
}

fn Wording.trimmed_choices(self) -> List<Text> {
  claim every choice in result { requirements.offers(self, choice) }
  claim every wrong in @wrong_answers { result.has(unicode.trim(wrong)) }

  choices = @choices()
  prove every wrong in @wrong_answers { choices.has(wrong) }
  choices.map(choice => Text(unicode.trim(choice)))
}

// One version of a fact.
pub data Edition { version: Int, wording: Wording, author_id: Text, written_at: Moment }

// `:every_post` includes those that are added later.
pub type Scope = every_post | chosen(List<Text>)

pub fn Scope.covers(self, post_id: Str) -> Bool {
  match self {
    :every_post => true
    :chosen(post_ids) => post_ids.has(post_id)
  }
}

pub data Fact { current: Edition, scope: Scope, is_withdrawn: Bool = false }

pub fn Fact.applies_to(self, post_id: Str) -> Bool { not @is_withdrawn and @scope.covers(post_id) }

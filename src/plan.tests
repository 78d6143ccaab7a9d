import ./helpers { wording_on }

test "the order of the choices doesn't say which is right" {
  var wrong_answers: List<Choice> = ["church", "Barn", "Pub"]
  right_answer = wrong_answers.remove(each(0..3))
  wording = Wording { ..wording_on("Water"), right_answer, wrong_answers }
  expect wording.choices() == ["Barn", "church", "Pub"]
}

test "reordering the wrong answers doesn't change how a fact reads" {
  wording = Wording { ..wording_on("Water"), wrong_answers: ["Barn", "Pub"] }
  expect wording.reads_like(Wording { ..wording, wrong_answers: ["Pub", "Barn"] })
  expect not wording.reads_like(Wording { ..wording, wrong_answers: ["Pub"] })
}

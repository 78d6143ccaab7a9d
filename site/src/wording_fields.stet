// The fields for a fact's words and its question.
import editing { Draft }
import icons { Icon }
import ../../src/plan { Wording }
import ./layout { Field }

pub view WordingFields(edit wording: Draft<Wording>) {
  <div class="stack">
    <div class="card stack">
      <h2>"What marshals need to know"</h2>
      <Field label="Heading" value={edit @wording.heading} placeholder="Nearest water" required/>
      <div>
        <label>
          "Fact"
          <textarea
            value={edit @wording.text}
            placeholder="The nearest water stop is at the village hall, 400 m ahead."
            required
          ></textarea>
        </label>
      </div>
    </div>
    <div class="card stack">
      <hgroup>
        <h2>"The check question"</h2>
        <p class="note">"Marshals see the answers in alphabetical order."</p>
      </hgroup>
      <Field
        label="Question"
        value={edit @wording.question}
        placeholder="Where do you send a thirsty walker?"
        required
      />
      <Field label="Right answer" value={edit @wording.right_answer} required/>
      <WrongAnswerFields wording={edit @wording}/>
    </div>
  </div>
}

view WrongAnswerFields(edit wording: Draft<Wording>) {
  live count = @wording.wrong_answers.size

  // The next row's cross moves under the pointer, so this sits out the rest of a double click.
  action remove(i: Int) {
    skip if running

    _ = @wording.wrong_answers.remove(i)
    await sleep(500ms)
  }

  for i, _ in @wording.wrong_answers key i {
    <div class="wrong-answer">
      <Field label="Wrong answer {i + 1}" value={edit @wording.wrong_answers[i]} required/>
      if @count > 1 {
        <button
          type="button"
          class="ghost icon"
          aria-label="Remove wrong answer {i + 1}"
          on.click={remove(i)}
        >
          <Icon name={icons.x}/>
        </button>
      }
    </div>
  }
  if @count < 4 {
    <div>
      <button type="button" class="small" on.click={_ = @wording.wrong_answers.add()}>
        <Icon name={icons.plus}/>"Add a wrong answer"
      </button>
    </div>
  }
}

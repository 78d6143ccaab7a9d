import test_tabs { css }
import server/scenarios { TestClient }
import ./helpers {
  add_fact, add_post, change_fact, joined, pick_post, reword, signed_in, withdraw, wording_on,
}
import ./main { play }
import ./posts
import ./results

with scenarios

test "a change to any of a fact's words makes a new version" {
  play(() => {
    chief = signed_in("chief")
    id = add_fact(chief, "Water")
    expect change_fact(chief, id, fact => { fact.wording.heading = "Drinks" }) == 2
    expect change_fact(chief, id, fact => { fact.wording.text = "It has moved." }) == 3
    expect change_fact(chief, id, fact => { fact.wording.question = "Where?" }) == 4
    expect change_fact(chief, id, fact => fact.wording.wrong_answers.push("Worse")) == 5

    // The marshal is offered the same three answers, but another is now the right one.
    version = change_fact(chief, id, fact => {
      fact.wording.right_answer = "Worse"
      fact.wording.wrong_answers = ["Wrong", "Right"]
    })

    expect version == 6
  })
}

test "a change that no marshal could see makes no new version" {
  play(() => {
    chief = signed_in("chief")
    (id, bridge) = (add_fact(chief, "Water"), add_post(chief, "Bridge"))
    expect change_fact(chief, id, _ => {}) == 1
    expect change_fact(chief, id, fact => { fact.wording.heading = " Water " }) == 1
    expect change_fact(chief, id, fact => { fact.scope = :chosen([bridge]) }) == 1
    withdraw(chief, id)
    fact = chief.send(Server.facts.one(id))
    expect fact.is_withdrawn and fact.version == 1 and fact.details.scope == :chosen([bridge])
  })
}

test "a fact is refused if two answers read alike, or if it names a post that has gone" {
  play(() => {
    chief = signed_in("chief")
    id = add_fact(chief, "Water")
    expect change_fact(chief, id, fact => fact.wording.wrong_answers.push("right ")) fails e
      and e.message.starts_with("Two of the answers are the same.")
    expect add_fact(chief, "Dogs", :chosen(["gone"])) fails e
      and e.message.starts_with("One of those posts has been removed.")
  })
}

test "two answers that differ only by a doubled space are refused" {
  play(() => {
    chief = signed_in("chief")
    wording = Wording {
      ..wording_on("Water"),
      right_answer: "The hall",
      wrong_answers: ["The  hall"],
    }

    expect chief.send(Server.facts.add(FactDetails { wording, scope: :every_post })) fails e
      and e.message.starts_with("Two of the answers are the same.")
  })
}

// No Wording can break a limit, so this writes the call's JSON itself.
test "the server takes each part of a fact up to its limit in characters, and no more" {
  (field, most, refusal) = each(
    ("heading", 60, "Enter a heading of up to 60 characters."),
    ("text", 1_000, "Write the fact in up to 1,000 characters."),
    ("question", 200, "Ask a question of up to 200 characters."),
    ("right_answer", 120, "Enter an answer of up to 120 characters."),
  )
  play(() => {
    chief = signed_in("chief")
    wording = `{"heading":"x","text":"x","question":"x","right_answer":"x","wrong_answers":["y"]}`
    for size in [most, most + 1] {
      filled = wording.replace("\"{field}\":\"x", "\"{field}\":\"{"é".repeat(size)}")
      body = `{"details":{"scope":"every_post","wording":WORDING}}`.replace("WORDING", filled)
      reply = chief.post("/_calls/facts/add", body)
      expect if size == most {
        reply.status() == 200
      } else {
        reply.status() == 400 and reply.contains(refusal)
      }
    }

    expect chief.send(Server.results.summaries()).size == 1
  })
}

test "a post that's removed is taken off its facts" {
  play(() => {
    chief = signed_in("chief")
    (start, bridge) = (add_post(chief, "Start"), add_post(chief, "Bridge"))
    id = add_fact(chief, "Water", :chosen([start, bridge]))
    chief.send(Server.posts.remove(Seen.of(chief.send(Server.posts.list())[0])))
    expect chief.send(Server.facts.one(id)).details.scope == :chosen([bridge])
  })
}

test "a fact whose only post is removed applies to none, even if it's withdrawn then" {
  play(() => {
    chief = signed_in("chief")
    id = add_fact(chief, "Water", :chosen([add_post(chief, "Start")]))
    withdraw(chief, id, is_withdrawn: each(false, true))
    chief.send(Server.posts.remove(Seen.of(chief.send(Server.posts.list())[0])))
    expect chief.send(Server.facts.one(id)).details.scope == :chosen([])
  })
}

test "a chief whose screen is behind can't overwrite or withdraw another's revision" {
  play(() => {
    chief = signed_in("chief")
    seen = chief.send(Server.facts.one(add_fact(chief, "Water")))
    reword(chief, seen.id, "It has moved.")
    late = Edit.of(seen.details, FactDetails { ..seen.details, wording: wording_on("Tea") })
    expect chief.send(Server.facts.revise(seen.id, late)) fails e and e.code == "changed_elsewhere"
    expect chief.send(Server.facts.set_withdrawn(Seen.of(seen), true)) fails e
      and e.code == "changed_elsewhere"
  })
}

test "only a chief reads the facts with their answers, or changes them" {
  play(() => {
    (chief, ann) = (signed_in("chief"), joined("ann"))
    fact = chief.send(Server.facts.one(add_fact(chief, "Water")))
    change = Edit.of(fact.details, fact.details)
    expect ann.send(Server.facts.one(fact.id)) fails e and e.kind is :forbidden
    expect add_fact(ann, "Dogs") fails e and e.kind is :forbidden
    expect ann.send(Server.facts.revise(fact.id, change)) fails e and e.kind is :forbidden
    expect ann.send(Server.facts.set_withdrawn(Seen.of(fact), true)) fails e
      and e.kind is :forbidden
  })
}

// ## Through the page

test "a chief writes a fact for two posts, and is told of a mistake on the way" with test_tabs {
  play(() => {
    chief = signed_in("chief")
    for name in ["Start", "Bridge", "Finish"] { _ = add_post(chief, name) }
    tab = chief.open_tab("/facts")
    expect tab.is_visible("No facts yet")
    tab.click("Write a fact")
    tab.type("Heading", "Water")
    tab.type("Fact", "It's at the hall.")
    tab.type("Question", "Where's the water?")
    tab.type("Right answer", "Hall")
    tab.type("Wrong answer 1", "hall")
    tab.click("Add a wrong answer")
    tab.type("Wrong answer 2", "Pub")
    tab.click("Only some posts")
    for name in ["Finish", "Start"] { pick_post(tab, name) }

    tab.click("Add fact")
    expect tab.is_visible("Two of the answers are the same. Make each one different.")
    tab.click("Remove wrong answer 1")
    tab.click("Add fact")
    expect tab.texts(css("td")) == ["Water It's at the hall.", "Start, Finish", "0 of 0", "0", "1"]
    expect chief.send(Server.results.summaries())[0].fact.details.wording.wrong_answers == ["Pub"]
  })
}

test "a chief removes one wrong answer, and takes a fact off every post" with test_tabs {
  play(() => {
    chief = signed_in("chief")
    id = add_fact(chief, "Water")
    change_fact(chief, id, fact => { fact.wording.wrong_answers = ["Barn", "Hall", "Pub"] })
    tab = chief.open_tab("/facts/{id}/edit")
    for label in ["Remove wrong answer 2", "Only some posts", "Save"] { tab.click(label) }
    tab.click("Save for no post")
    expect tab.is_visible("Version 3 · No posts yet")
    expect chief.send(Server.facts.one(id)).details.wording.wrong_answers == ["Barn", "Pub"]
  })
}

test "of two chiefs who revise a fact at once, the second is asked what to keep" with test_tabs {
  play(() => {
    chief = signed_in("chief")
    id = add_fact(chief, "Water")
    editor = "/facts/{id}/edit"
    (laptop, phone) = (chief.open_tab(editor), chief.open_tab(editor, browser: "phone"))
    laptop.type("Fact", "At the hall.")
    phone.type("Fact", "At the pub.")
    laptop.click("Save")
    phone.click("Save")
    expect chief.send(Server.facts.one(id)).details.wording.text == "At the hall."
    phone.click("Keep mine")
    phone.click("Save")
    fact = chief.send(Server.facts.one(id))
    expect fact.details.wording.text == "At the pub." and fact.version == 3
  })
}

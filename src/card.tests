import calls { Edit }
import server/scenarios { TestClient, anonymous, wait }
import ./account { signed_in }
import ./briefing { is_briefed, still_open }
import ./crossing_walk { Volunteer }
import ./facts { FactDetails, add_fact, change_fact, reword, withdraw }
import ./main { play }
import ./notices { notices_of }
import ./people { id_of, invited }
import ./plan { Scope, Wording }
import ./postings { move_marshal }
import ./posts { add_post }

with scenarios

pub data CardWalk {
  chief: TestClient,
  start: Text,
  crossing: Text,
  emergency: Text,
  traffic: Text,
  ann: Volunteer,
  cy: Volunteer,
  ed: Volunteer,
  flo: Volunteer,
}

// Emergency is for every post, Traffic for Crossing, and Medals for Finish. Ann is briefed at
// Crossing, Cy and Di at Start, and Ed at Finish. Flo has no post, and nor has the chief, Zoe.
pub fn card_walk() -> CardWalk {
  chief = signed_in("chief")
  _ = chief.send(Server.account.rename(Edit.of("Chief marshal", "Zoe")))
  start = add_post(chief, "Start")
  crossing = add_post(chief, "Crossing", "Phone box")
  finish = add_post(chief, "Finish")
  emergency = write(chief, :every_post, Wording {
    heading: "Emergency",
    text: "Ring for an ambulance before anyone else.",
    question: "Whom do you ring first?",
    right_answer: "999",
    wrong_answers: ["The chief"],
  })

  traffic = write(chief, :chosen([crossing]), Wording {
    heading: "Traffic",
    text: "Hold walkers until the lights change.",
    question: "When do walkers cross?",
    right_answer: "On the green man",
    wrong_answers: ["In any gap"],
  })

  _ = add_fact(chief, "Medals", :chosen([finish]))
  _ = volunteer(chief, "Di", start)
  CardWalk {
    chief,
    start,
    crossing,
    emergency,
    traffic,
    ann: volunteer(chief, "Ann", crossing),
    cy: volunteer(chief, "Cy", start),
    ed: volunteer(chief, "Ed", finish),
    flo: volunteer(chief, "Flo", none),
  }
}

fn write(chief: TestClient, scope: Scope, wording: Wording) -> Text {
  chief.send(Server.facts.add(FactDetails { wording, scope }))
}

fn volunteer(chief: TestClient, name: Str, post_id: Text?) -> Volunteer {
  (client, id) = invited(name)
  move_marshal(chief, id, post_id)
  pass_all(chief, client)
  Volunteer { client, id }
}

// The right answers differ from fact to fact here, so this gets them from the chief.
fn pass_all(chief: TestClient, marshal: TestClient) {
  for item in marshal.send(Server.briefing.mine()).items {
    right = chief.send(Server.facts.one(item.id)).details.wording.right_answer
    expect marshal.send(Server.briefing.answer(item.id, item.version, right))
  }
}

fn answers_for(marshal: TestClient) -> List<Text?> {
  marshal.send(Server.card.mine()).entries.map(it => it.answer)
}

test "a card gives an answer only once its own marshal has given it, even if they're a chief" {
  is_chief = each(false, true)
  play(() => {
    CardWalk { chief, flo, crossing, traffic, .. } = card_walk()
    marshal = if is_chief { chief } else { flo.client }
    move_marshal(chief, if is_chief { id_of(chief, "chief") } else { flo.id }, crossing)
    expect answers_for(marshal) == [none, none]
    expect not marshal.send(Server.briefing.answer(traffic, 1, "In any gap"))
    expect answers_for(marshal) == [none, none]
    expect marshal.send(Server.briefing.answer(traffic, 1, "On the green man"))
    expect answers_for(marshal) == [none, some("On the green man")]
  })
}

test "a revision takes the answer off the card until it's passed, even if it's the same answer" {
  play(() => {
    CardWalk { chief, ann, traffic, .. } = card_walk()
    reword(chief, traffic, "The lights are slow.")
    expect ann.client.send(Server.card.mine()).entries[1].text == "The lights are slow."
    expect answers_for(ann.client) == [some("999"), none]
    pass_all(chief, ann.client)
    expect answers_for(ann.client) == [some("999"), some("On the green man")]
  })
}

test "a card's time is the minute in which it was read" {
  play(() => {
    ann = card_walk().ann.client
    wait(2h + 5m)
    first = ann.send(Server.card.mine())
    expect "{first.as_of}" == "2027-03-01T11:05:00.000Z"
    wait(1s)
    expect ann.send(Server.card.mine()) == first
    wait(1m)
    expect ann.send(Server.card.mine()).as_of == first.as_of + 1m
  })
}

test "someone with no post gets no facts, and a visitor gets no card" {
  play(() => {
    CardWalk { chief, flo, ann, .. } = card_walk()
    move_marshal(chief, ann.id, none)
    for client in [chief, flo.client, ann.client] {
      card = client.send(Server.card.mine())
      expect card.post is none and card.entries.is_empty() and not card.has_notice
    }

    expect anonymous().send(Server.card.mine()) fails e and e.kind is :signed_out
  })
}

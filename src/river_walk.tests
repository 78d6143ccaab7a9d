// A walk with a post in every condition, for tests and screenshots.
import server/scenarios { TestClient }
import ./briefing
import ./facts { FactDetails }
import ./helpers { add_post, change_fact, invited, move_marshal, signed_in }
import ./plan { Choice, Scope, Wording }

pub data RiverWalk {
  chief: TestClient,
  priya: TestClient,
  priya_id: Text,
  water: Text,
  emergency: Text,
}

// Maggie and Owen are briefed. Priya was, until the water stop moved. Tom has passed one fact and
// got another wrong, Dev hasn't begun, and Hana has no post.
pub fn river_walk() -> RiverWalk {
  chief = signed_in("chief")
  start = add_post(chief, "Start line", "Abbey Meadow, by the bandstand")
  lane = add_post(chief, "Mill Lane crossing", "Opposite the red phone box")
  lock = add_post(chief, "Iffley Lock", "North end of the footbridge")
  _ = add_post(chief, "Cow field gate", "Where the towpath leaves the river")
  finish = add_post(chief, "Finish", "Rugby club car park")
  emergency = write(
    chief,
    :every_post,
    "In an emergency",
    "If someone is badly hurt, call 999 first. Then radio Control on channel 4, and stay with them.",
    "A walker has collapsed. What do you do first?",
    ["Call 999", "Radio Control", "Run for help"],
  )
  water = write(
    chief,
    :chosen([lane, lock]),
    "Nearest water",
    "The nearest water stop is at the village hall, 400 m ahead on the left.",
    "Where do you send a thirsty walker?",
    ["The village hall", "Back to the start", "The scout hut"],
  )
  _ = write(
    chief,
    :chosen([lane]),
    "Crossing the road",
    "You may not stop traffic. Hold walkers on the verge until the road is clear both ways.",
    "A group arrives as a car is coming. What do you do?",
    ["Hold the walkers", "Stop the car"],
  )
  _ = write(
    chief,
    :every_post,
    "When you can leave",
    "Stay until the sweeper, who carries an orange flag, tells you that your post is closed.",
    "Who closes your post?",
    ["The sweeper", "The last walker"],
  )

  _ = volunteer(chief, "Maggie", start, passes: 2)
  _ = volunteer(chief, "Dev", start, passes: 0)
  (priya, priya_id) = volunteer(chief, "Priya", lane, passes: 4)
  (tom, _) = volunteer(chief, "Tom", lock, passes: 1)
  _ = (volunteer(chief, "Owen", finish, passes: 2), invited("Hana"))
  change_fact(chief, water, fact => {
    fact.wording.text = "The nearest water stop is at the scout hut, 600 m ahead on the left."
    fact.wording.right_answer = "The scout hut"
    fact.wording.wrong_answers = ["Back to the start", "The village hall"]
  })

  _ = tom.send(Server.briefing.answer(water, 2, "The village hall"))
  RiverWalk { chief, priya, priya_id, water, emergency }
}

// The first answer is the right one.
fn write(
  chief: TestClient,
  scope: Scope,
  heading: Str,
  text: Str,
  question: Str,
  answers: List<Choice>,
) -> Text {
  wording = Wording {
    heading,
    text,
    question,
    right_answer: answers[0],
    wrong_answers: answers[1..],
  }

  chief.send(Server.facts.add(FactDetails { wording, scope }))
}

fn volunteer(chief: TestClient, name: Str, post_id: Str, passes: Int) -> (TestClient, Text) {
  (marshal, id) = invited(name)
  move_marshal(chief, id, Text(post_id))
  for item in marshal.send(Server.briefing.mine()).items[..passes] {
    right = chief.send(Server.facts.one(item.id)).details.wording.right_answer
    expect marshal.send(Server.briefing.answer(item.id, item.version, right))
  }

  (marshal, id)
}

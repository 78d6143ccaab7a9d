// The walks that scenes begin from. `stet eval src/main.stet` has them too, for screenshots.
import calls { Edit }
import server/scenarios { TestClient }
import ./account
import ./briefing
import ./helpers {
  add_fact, add_post, change_fact, change_post, invited, move_marshal, pass, pass_all, set_needed,
  signed_in, write_fact,
}
import ./people
import ./plan { Wording }

pub data Volunteer { client: TestClient, id: Text }

// Someone who has accepted an invitation, and passed the first `passes` questions at their post, or
// else all.
fn volunteer(chief: TestClient, name: Str, post_id: Text?, passes: Int? = none) -> Volunteer {
  (client, id) = invited(name)
  move_marshal(chief, id, post_id)
  items = client.send(Server.briefing.mine()).items
  for item in items[..(passes else items.size)] { pass(chief, client, item) }
  Volunteer { client, id }
}

// ## One marshal

// Water applies to every post, Traffic to the bridge, and Medals to the finish. Ann is at the
// bridge.
pub data SmallWalk {
  chief: TestClient,
  ann: TestClient,
  ann_id: Text,
  bridge: Text,
  finish: Text,
  water: Text,
  traffic: Text,
  medals: Text,
}

pub fn small_walk() -> SmallWalk {
  (chief, (ann, ann_id)) = (signed_in("chief"), invited("ann"))
  (bridge, finish) = (add_post(chief, "Bridge", "North bank"), add_post(chief, "Finish"))
  move_marshal(chief, ann_id, bridge)
  water = add_fact(chief, "Water")
  traffic = add_fact(chief, "Traffic", :chosen([bridge]))
  medals = add_fact(chief, "Medals", :chosen([finish]))
  SmallWalk { chief, ann, ann_id, bridge, finish, water, traffic, medals }
}

// The same, but Water has been revised and is only for the bridge, and Ann is briefed.
pub fn briefed_walk() -> SmallWalk {
  walk = small_walk()
  change_fact(walk.chief, walk.water, fact => {
    fact.wording.text = "At the hall."
    fact.scope = :chosen([walk.bridge])
  })

  pass_all(walk.chief, walk.ann)
  walk
}

pub fn SmallWalk.set_landmark(self, landmark: Str) {
  change_post(@chief, @bridge, post => { post.landmark = landmark })
}

// ## Three posts that are ready

pub data CrossingWalk {
  chief: TestClient,
  start: Text,
  crossing: Text,
  finish: Text,
  emergency: Text,
  traffic: Text,
  medals: Text,
  ann: Volunteer,
  cy: Volunteer,
  di: Volunteer,
  ed: Volunteer,
  flo: Volunteer,
}

// Each post needs 1. Emergency is for every post, Traffic for Crossing, and Medals for Finish. Ann
// is briefed at Crossing, Cy and Di at Start, and Ed at Finish. Flo has never had a post, and nor
// has the chief, Zoe.
pub fn crossing_walk() -> CrossingWalk {
  chief = signed_in("chief")
  _ = chief.send(Server.account.rename(Edit.of("Chief marshal", "Zoe")))
  start = add_post(chief, "Start")
  crossing = add_post(chief, "Crossing", "Phone box")
  finish = add_post(chief, "Finish")
  emergency = write_fact(chief, :every_post, Wording {
    heading: "Emergency",
    text: "Ring for an ambulance before anyone else.",
    question: "Whom do you ring first?",
    right_answer: "999",
    wrong_answers: ["The chief"],
  })

  traffic = write_fact(chief, :chosen([crossing]), Wording {
    heading: "Traffic",
    text: "Hold walkers until the lights change.",
    question: "When do walkers cross?",
    right_answer: "On the green man",
    wrong_answers: ["In any gap"],
  })

  medals = add_fact(chief, "Medals", :chosen([finish]))
  CrossingWalk {
    chief,
    start,
    crossing,
    finish,
    emergency,
    traffic,
    medals,
    ann: volunteer(chief, "Ann", crossing),
    cy: volunteer(chief, "Cy", start),
    di: volunteer(chief, "Di", start),
    ed: volunteer(chief, "Ed", finish),
    flo: volunteer(chief, "Flo", none),
  }
}

// The same, but Crossing needs 2, and Bo is briefed there too. Gus has no post, and hasn't accepted
// his invitation.
pub fn busy_crossing_walk() -> CrossingWalk {
  walk = crossing_walk()
  set_needed(walk.chief, walk.crossing, 2)
  _ = volunteer(walk.chief, "Bo", walk.crossing)
  walk.chief.send(Server.people.invite("Gus", "gus@example.com", :marshal))
  walk
}

// ## A post in every condition

pub data RiverWalk { chief: TestClient, priya: TestClient, water: Text, emergency: Text }

// Maggie and Owen are briefed. Priya was, until the water stop moved. Tom has passed one fact and
// got another wrong, Dev hasn't begun, and Hana has no post.
pub fn river_walk() -> RiverWalk {
  chief = signed_in("chief")
  start = add_post(chief, "Start line", "Abbey Meadow, by the bandstand")
  lane = add_post(chief, "Mill Lane crossing", "Opposite the red phone box")
  lock = add_post(chief, "Iffley Lock", "North end of the footbridge")
  _ = add_post(chief, "Cow field gate", "Where the towpath leaves the river")
  finish = add_post(chief, "Finish", "Rugby club car park")
  emergency = write_fact(chief, :every_post, Wording {
    heading: "In an emergency",
    text: "If someone is badly hurt, call 999 first. Then radio Control on channel 4, and stay with them.",
    question: "A walker has collapsed. What do you do first?",
    right_answer: "Call 999",
    wrong_answers: ["Radio Control", "Run for help"],
  })

  water = write_fact(chief, :chosen([lane, lock]), Wording {
    heading: "Nearest water",
    text: "The nearest water stop is at the village hall, 400 m ahead on the left.",
    question: "Where do you send a thirsty walker?",
    right_answer: "The village hall",
    wrong_answers: ["Back to the start", "The scout hut"],
  })

  _ = write_fact(chief, :chosen([lane]), Wording {
    heading: "Crossing the road",
    text: "You may not stop traffic. Hold walkers on the verge until the road is clear both ways.",
    question: "A group arrives as a car is coming. What do you do?",
    right_answer: "Hold the walkers",
    wrong_answers: ["Stop the car"],
  })

  _ = write_fact(chief, :every_post, Wording {
    heading: "When you can leave",
    text: "Stay until the sweeper, who carries an orange flag, tells you that your post is closed.",
    question: "Who closes your post?",
    right_answer: "The sweeper",
    wrong_answers: ["The last walker"],
  })

  _ = volunteer(chief, "Maggie", start)
  _ = volunteer(chief, "Dev", start, passes: 0)
  priya = volunteer(chief, "Priya", lane)
  tom = volunteer(chief, "Tom", lock, passes: 1)
  _ = (volunteer(chief, "Owen", finish), invited("Hana"))
  change_fact(chief, water, fact => {
    fact.wording.text = "The nearest water stop is at the scout hut, 600 m ahead on the left."
    fact.wording.right_answer = "The scout hut"
    fact.wording.wrong_answers = ["Back to the start", "The village hall"]
  })

  _ = tom.client.send(Server.briefing.answer(water, 2, "The village hall"))
  RiverWalk { chief, priya: priya.client, water, emergency }
}

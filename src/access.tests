import calls { Seen }
import server/access_test { Customer }
import server/scenarios { TestClient, anonymous }
import server/two_worlds
import ./briefing
import ./card
import ./helpers {
  add_fact, add_post, change_fact, change_post, id_of, invited, joined, move_marshal, notices_of,
  pass_all, signed_in, withdraw,
}
import ./main { play }
import ./notices
import ./people
import ./posts
import ./reminders
import ./walks { small_walk }

// This finds each export by itself. It fails if a marshal can see or change what's another's, or
// use what's only for chiefs.
test "each route keeps users apart" with scenarios {
  set_time_limit(5m)
  access_test.run(play, set_up_users, [
    :shared("/_calls/account/join"),
    :shared("/_calls/reset/*"),
  ])
}

// The next three tests play a scene twice, changing only a secret, and fail if any route then sends
// an outsider something different.
test "only a chief can tell what a marshal's email address is" with scenarios {
  set_time_limit(5m)
  two_worlds.run(play, worlds => {
    (chief, (bo, _)) = (signed_in("chief"), invited("bo"))
    _ = worlds.secretly_either(
      owner: chief,
      outsiders: [bo, anonymous()],
      () => chief.post_call(Server.people.invite("Ann", "ann@example.com", :marshal)),
      () => chief.post_call(Server.people.invite("Ann", "amy@example.com", :marshal)),
    )
    try_reminding([bo, anonymous()])
  })
}

test "a marshal can't tell whether, or how, another at their post has answered" with scenarios {
  set_time_limit(5m)
  choice = each("Right", "Wrong")
  two_worlds.run(play, worlds => {
    (walk, (bo, bo_id)) = (small_walk(), invited("bo"))
    move_marshal(walk.chief, bo_id, walk.bridge)
    expect walk.ann.send(Server.briefing.answer(walk.traffic, 1, "Right"))
    _ = worlds.secretly(
      owner: walk.ann,
      outsiders: [bo, anonymous()],
      () => walk.ann.post_call(Server.briefing.answer(walk.water, 1, choice)),
    )

    // The proof takes the plan to be the same in both, but a later id could count hidden writes.
    _ = add_fact(walk.chief, "Dogs")
    pass_all(walk.chief, bo)
    try_reminding([bo, anonymous()])
  })
}

test "a marshal can't tell whether another at their post has confirmed a notice" with scenarios {
  set_time_limit(5m)
  two_worlds.run(play, worlds => {
    (walk, (bo, bo_id)) = (small_walk(), invited("bo"))
    move_marshal(walk.chief, bo_id, walk.bridge)
    for marshal in [walk.ann, bo] { pass_all(walk.chief, marshal) }
    withdraw(walk.chief, walk.water)
    confirming = Server.notices.confirm(Seen.of(notices_of(walk.ann)[0]))
    _ = worlds.secretly(
      owner: walk.ann,
      outsiders: [bo, anonymous()],
      () => walk.ann.post_call(confirming),
    )

    // This gives Ann a notice in one world, and takes one away in the other.
    withdraw(walk.chief, walk.water, is_withdrawn: false)
    change_post(walk.chief, walk.bridge, post => { post.landmark = "South end" })
    bo.send(Server.notices.confirm(Seen.of(notices_of(bo)[0])))
    try_reminding([bo, anonymous()])
  })
}

test "nothing that a marshal reads says which answer is right" with scenarios {
  play(() => {
    walk = small_walk()
    before = copy walk.ann.send(Server.briefing.mine()).items[0]
    on_card = walk.ann.send(Server.card.mine()).entries
    change_fact(walk.chief, walk.water, fact => {
      fact.wording.right_answer = "Wrong"
      fact.wording.wrong_answers = ["Right"]
    })

    expect walk.ann.send(Server.briefing.mine()).items[0] == briefing.Item { ..before, version: 2 }
    expect walk.ann.send(Server.card.mine()).entries == on_card
  })
}

// Whether a reminder is due depends on everyone's results, so its refusal mustn't.
fn try_reminding(outsiders: [TestClient]) {
  for outsider in outsiders {
    expect outsider.send(Server.reminders.send()) fails e and e.kind is :forbidden | :signed_out
  }
}

// This is called for each of two users, on one server.
fn set_up_users(name: Str) -> Customer {
  (marshal, signed_out, chief) = (joined(name), joined("old-{name}"), signed_in("chief"))
  expect signed_out.post("/_calls/sign_out", "").status() == 204
  (leaver, leaver_id) = invited("left-{name}", :chief)
  (start, bridge) = (add_post(chief, "Start {name}"), add_post(chief, "Bridge {name}"))
  chief.send(Server.posts.reorder(bridge, start))

  // A save that changes nothing works again, so the test can copy it. Dogs is withdrawn, since a
  // fact for every post would rightly show in the other user's briefing.
  dogs = add_fact(chief, "Dogs", :every_post)
  for _ in 0..2 { withdraw(chief, dogs) }
  change_fact(chief, dogs, _ => {})

  water = add_fact(chief, "Water", :chosen([bridge]))
  change_fact(chief, water, fact => fact.wording.wrong_answers.push("Worse"))
  withdraw(chief, water, is_withdrawn: false)
  move_marshal(chief, id_of(chief, name), bridge)
  expect not marshal.send(Server.briefing.answer(water, 2, "Wrong"))
  change_post(chief, bridge, post => { post.landmark = "Bank {name}" })
  Customer {
    people: [marshal],
    staff: [copy chief],
    staff_only: [
      "/_calls/cover/*", "/_calls/facts/*", "/_calls/impact/*", "/_calls/people/*",
      "/_calls/postings/*", "/_calls/posts/*", "/_calls/readiness/*", "/_calls/reminders/*",
      "/_calls/results/*",
    ],
    refused: [(signed_out, "/_calls/account/me")],
    leavers: [(leaver, chief.new_call(Server.people.set_disabled(leaver_id, true)))],
  }
}

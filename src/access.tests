import server/access_test { Customer }
import server/scenarios { anonymous }
import server/two_worlds
import ./account { joined, signed_in }
import ./facts { add_fact, change_fact }
import ./main { play }
import ./people { id_of, invited }
import ./postings { move_marshal }
import ./posts { add_post }
import ./briefing

// This finds each export by itself. It fails if a marshal can see or change what's another's, or
// use what's only for chiefs.
test "each route keeps users apart" with scenarios {
  set_time_limit(5m)
  access_test.run(play, set_up_users, [
    :shared("/_calls/account/join"),
    :shared("/_calls/reset/*"),
  ])
}

// Each test below plays a scene twice, changing only a secret, and fails if any route then sends an
// outsider something different.
test "only a chief can tell what a marshal's email address is" with scenarios {
  set_time_limit(5m)
  two_worlds.run(play, worlds => {
    (chief, (bo, _)) = (signed_in("chief"), invited("bo"))
    _ = worlds.secretly_either(
      owner: chief,
      outsiders: [bo, anonymous()],
      () => chief.post_call(Server.people.invite("Ann", "ann@example.com", :marshal)),
      () => chief.post_call(Server.people.invite("Ann", "amy@example.com", :marshal)),
    )
  })
}

// This is called for each of two users, on one server.
fn set_up_users(name: Str) -> Customer {
  (marshal, signed_out, chief) = (joined(name), joined("old-{name}"), signed_in("chief"))
  expect signed_out.post("/_calls/sign_out", "").status() == 204
  (leaver, leaver_id) = invited("left-{name}", :chief)
  (start, bridge) = (add_post(chief, "Start {name}"), add_post(chief, "Bridge {name}"))
  chief.send(Server.posts.reorder(bridge, start))
  water = add_fact(chief, "Water", :chosen([bridge]))
  change_fact(chief, water, fact => fact.wording.wrong_answers.push("Worse"))
  move_marshal(chief, id_of(chief, name), bridge)
  expect not marshal.send(Server.briefing.answer(water, 2, "Wrong"))
  Customer {
    people: [marshal],
    staff: [copy chief],
    staff_only: [
      "/_calls/facts/*", "/_calls/impact/*", "/_calls/people/*", "/_calls/postings/*",
      "/_calls/posts/*", "/_calls/readiness/*", "/_calls/reminders/*", "/_calls/results/*",
    ],
    refused: [(signed_out, "/_calls/account/me")],
    leavers: [(leaver, chief.new_call(Server.people.set_disabled(leaver_id, true)))],
  }
}

// A marshal confirms each move after their first post.
import calls { Seen }
import tasks
import test_tabs { css }
import server/scenarios { becomes_true, checkpoint, kill, last_as_reply, start, wait }
import ./helpers {
  change_post, changes_for, confirm_all, id_of, is_briefed, move_marshal, moved_to, notices_of,
  pass_all, posting_of, readiness_of, score, try_move, withdraw,
}
import ./main { play }
import ./notices { Change, Quote }
import ./people
import ./postings
import ./reminders
import ./results
import ./walks { CrossingWalk, busy_crossing_walk }

with scenarios

test "someone who is moved isn't briefed until they confirm where they now stand" {
  play(() => {
    walk = busy_crossing_walk()
    CrossingWalk { chief, ed, .. } = walk
    move_marshal(chief, ed.id, walk.start)
    expect score(ed.client) == (1, 1) and not is_briefed(ed.client)
    expect changes_for(ed.client) == [moved_to("Start")]
    since = checkpoint()
    expect chief.send(Server.reminders.send()) == 1
    wait(20s)
    expect last_as_reply(since.outgoing_calls("MAIL ed@example.com")).contains("You've been moved")

    stale = Server.notices.confirm(Seen.of(notices_of(ed.client)[0]))
    expect walk.cy.client.send(stale) fails e and e.kind is :not_found
    move_marshal(chief, ed.id, walk.finish)
    expect ed.client.send(stale) fails e and e.code == "changed_elsewhere"
    expect score(ed.client) == (2, 2) and changes_for(ed.client) == [moved_to("Finish")]
    expect readiness_of(walk.chief, walk.finish) == :needs_briefed(1)
    confirm_all(ed.client)
    expect readiness_of(walk.chief, walk.finish) == :ready
  })
}

test "a move's notice replaces one about the landmark, and takes in the next" {
  play(() => {
    CrossingWalk { chief, ann, crossing, traffic, .. } = busy_crossing_walk()
    withdraw(chief, traffic)
    change_post(chief, crossing, post => { post.landmark = "Post box" })
    expect notices_of(ann.client).size == 2
    expect try_move(chief, ann.id, none) == "Crossing"
    move_marshal(chief, ann.id, none)
    expect notices_of(ann.client).is_empty()
    move_marshal(chief, ann.id, crossing)
    gone: Change =
      :gone(Quote { version: 1, heading: "Traffic", text: "Hold walkers until the lights change." })
    expect changes_for(ann.client) == [moved_to("Crossing", "Post box"), gone]

    stale = Server.notices.confirm(Seen.of(notices_of(ann.client)[0]))
    change_post(chief, crossing, post => { post.landmark = "Bus stop" })
    kill()
    start([])
    expect ann.client.send(stale) fails e and e.code == "changed_elsewhere"
    expect changes_for(ann.client) == [moved_to("Crossing", "Bus stop"), gone]
    confirm_all(ann.client)
    expect is_briefed(ann.client)
  })
}

test "a first post makes no notice, and nor does choosing the post that someone has" {
  play(() => {
    CrossingWalk { chief, flo, crossing, .. } = busy_crossing_walk()
    for to in [none, some(crossing), some(crossing)] { move_marshal(chief, flo.id, to) }
    expect notices_of(flo.client).is_empty()
    pass_all(chief, flo.client)
    move_marshal(chief, flo.id, crossing)
    expect is_briefed(flo.client)
  })
}

test "someone who lost their first post before answering anything has still had it" {
  is_disabled = each(false, true)
  play(() => {
    CrossingWalk { chief, flo, start: first_post, .. } = busy_crossing_walk()
    move_marshal(chief, flo.id, first_post)
    if is_disabled {
      for now in [true, false] { _ = chief.send(Server.people.set_disabled(flo.id, now)) }
    } else {
      move_marshal(chief, flo.id, none)
    }

    move_marshal(chief, flo.id, first_post)
    expect chief.send(Server.results.of_marshal(flo.id)).briefing.notices.map(it => it.change)
      == [moved_to("Start")]
  })
}

test "a confirmation that races another move never confirms the new post" {
  play(() => {
    CrossingWalk { chief, ed, start: second_post, finish, .. } = busy_crossing_walk()
    move_marshal(chief, ed.id, second_post)
    confirming = Server.notices.confirm(Seen.of(notices_of(ed.client)[0]))
    moving = Server.postings.move(Seen.of(posting_of(chief, ed.id)), finish, none)
    statuses = simulate(only: [], () => {
      tasks.map_index(2, i => {
        if i == 0 {
          ed.client.post_call(confirming).status()
        } else {
          chief.post_call(moving).status()
        }
      })
    })

    expect statuses[0] is 200 | 400 and statuses[1] == 200
    expect changes_for(ed.client) == [moved_to("Finish")] and not is_briefed(ed.client)
  })
}

test "a chief who moves themselves has to confirm it too" {
  play(() => {
    walk = busy_crossing_walk()
    for to in [walk.start, walk.finish] { move_marshal(walk.chief, id_of(walk.chief, "chief"), to) }
    pass_all(walk.chief, walk.chief)
    expect changes_for(walk.chief) == [moved_to("Finish")] and not is_briefed(walk.chief)
  })
}

test "a marshal sees a move arrive, and confirms it with one press" with test_tabs {
  play(() => {
    CrossingWalk { chief, cy, crossing, .. } = busy_crossing_walk()
    tab = cy.client.open_tab("/briefing")
    move_marshal(chief, cy.id, crossing)
    expect becomes_true(15s, () => tab.is_visible("Moved to Crossing"))
    expect tab.texts(css(".notice dd")) == ["Crossing · Phone box"] and tab.is_visible("1 of 2")
    pass_all(chief, cy.client)
    wait(15s)
    expect not tab.is_visible("You're fully briefed")
    tab.click("Confirm: Moved to Crossing")
    expect tab.is_visible("You're fully briefed") and tab.count(css(".notice")) == 0
  })
}

import tasks
import test_tabs
import server/scenarios { checkpoint, last_as_reply, wait }
import ./briefing { SmallWalk, pass_all, small_walk }
import ./main { play }
import ./river_walk { river_walk }

with scenarios

test "a reminder goes to just those who have questions open" with test_tabs {
  play(() => {
    tab = river_walk().chief.open_tab("/readiness")
    expect tab.is_visible("3 marshals have questions open.")
    since = checkpoint()
    tab.click("Email a reminder")
    expect tab.is_visible("A reminder is on its way to 3 marshals.")
    wait(20s)
    names = ["dev", "priya", "tom", "maggie", "owen", "hana"]
    expect names.map(name => since.outgoing_calls("MAIL {name}@example.com").size)
      == [1, 1, 1, 0, 0, 0]
    expect last_as_reply(since.outgoing_calls("MAIL tom@example.com"))
      .contains("https://app.example/briefing")

    tab.click("Email a reminder")
    expect tab.is_visible("They've all been reminded in the last 15 minutes.")
  })
}

test "several presses at once send one reminder, and another can follow after 15 minutes" {
  play(() => {
    chief = small_walk().chief
    replies = tasks.map_index(3, _ => chief.post_call(Server.reminders.send()))
    expect replies.count(reply => reply.status() == 200) == 1
    wait(14m)
    expect chief.send(Server.reminders.send()) fails e and e.kind is :invalid
    wait(2m)
    expect chief.send(Server.reminders.send()) == 1
  })
}

test "only a chief sends reminders, and only if someone is behind" {
  play(() => {
    SmallWalk { chief, ann, .. } = small_walk()
    expect ann.send(Server.reminders.send()) fails e and e.kind is :forbidden
    pass_all(ann)
    expect chief.send(Server.reminders.send()) fails e
      and e.message == "Nobody has any questions to answer."
  })
}

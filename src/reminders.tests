import tasks
import test_tabs
import server/scenarios { Checkpoint, TestClient, checkpoint, last_as_reply, set_peer, wait }
import ./helpers {
  change_post, confirm_all, id_of, move_marshal, notices_of, pass_all, reword, still_open,
}
import ./main { play }
import ./people
import ./walks { CrossingWalk, SmallWalk, briefed_walk, crossing_walk, river_walk, small_walk }

with scenarios

test "a reminder goes to just those who have questions open" with test_tabs {
  play(() => {
    tab = river_walk().chief.open_tab("/readiness")
    expect tab.is_visible("3 marshals have questions open.")
    since = checkpoint()
    tab.click("Email a reminder")
    expect tab.is_visible("A reminder is on its way to 3 marshals.")
    wait(20s)
    names = ["dev", "priya", "tom", "maggie", "owen", "hana"]
    expect names.map(name => since.outgoing_calls("MAIL {name}@example.com").size)
      == [1, 1, 1, 0, 0, 0]
    expect last_as_reply(since.outgoing_calls("MAIL tom@example.com"))
      .contains("https://app.example/briefing")

    tab.click("Email a reminder")
    expect tab.is_visible("They've all been reminded in the last 15 minutes.")
  })
}

test "a reminder asks for a confirmation, answers or both, as the marshal owes" {
  (has_new_landmark, is_reworded) = each((true, false), (false, true), (true, true))
  play(() => {
    (walk, since) = (briefed_walk(), checkpoint())
    if has_new_landmark { walk.set_landmark("South bank") }
    if is_reworded { reword(walk.chief, walk.water, "At the hut.") }
    expect walk.chief.send(Server.reminders.send()) == 1
    wait(20s)
    email = last_as_reply(since.outgoing_calls("MAIL ann@example.com"))
    expect email.contains("confirm") == has_new_landmark and email.contains("answer") == is_reworded
    expect not email.contains("You've been moved")
  })
}

test "a reminder's subject says whether questions, a change or both are waiting" {
  play(() => {
    CrossingWalk { chief, di, start, finish, traffic, medals, .. } = crossing_walk()
    for id in [traffic, medals] { reword(chief, id, "New words.") }
    for id in [start, finish] {
      change_post(chief, id, post => { post.landmark = "The gate" })
    }

    confirm_all(di.client)
    since = checkpoint()
    expect chief.send(Server.reminders.send()) == 3
    wait(20s)
    subjects: List<(Text, Text)> = [
      ("ann", "Your marshal's briefing has questions waiting"),
      ("cy", "Your marshal's briefing has a change waiting"),
      ("ed", "Your marshal's briefing has a change and questions waiting"),
    ]
    for (name, subject) in subjects {
      expect last_as_reply(since.outgoing_calls("MAIL {name}@example.com")).header("subject")
        == subject
    }
  })
}

test "several presses at once send one reminder, and another can follow after 15 minutes" {
  play(() => {
    chief = small_walk().chief
    replies = tasks.map_index(3, _ => chief.post_call(Server.reminders.send()))
    expect replies.count(reply => reply.status() == 200) == 1
    wait(14m)
    expect chief.send(Server.reminders.send()) fails e and e.kind is :invalid
    wait(2m)
    expect chief.send(Server.reminders.send()) == 1
  })
}

test "a second reminder goes just to a newcomer, who is told to choose a password" {
  play(() => {
    SmallWalk { chief, bridge, .. } = small_walk()
    chief.send(Server.people.invite("bo", "bo@example.com", :marshal))
    expect chief.send(Server.reminders.send()) == 1
    first_sent = chief.send(Server.reminders.last_sent()) else panic("not recorded")
    wait(5m)

    move_marshal(chief, id_of(chief, "bo"), bridge)
    since = checkpoint()
    expect chief.send(Server.reminders.send()) == 1
    wait(20s)
    expect since.outgoing_calls("MAIL ann@example.com").is_empty()
    [reminder, invitation] =
      since.outgoing_calls("MAIL bo@example.com") else panic("not two emails")
    expect reminder.contains("First choose a password") and invitation.contains("/reset#")
    expect chief.send(Server.reminders.last_sent()) is some(at) and at >= first_sent + 5m
  })
}

test "a reminder waits for the mail relay, and is dropped if its marshal is disabled meanwhile" {
  is_disabled = each(false, true)
  play(() => {
    SmallWalk { chief, ann_id, .. } = small_walk()
    set_peer("smtp", :down)
    expect chief.send(Server.reminders.send()) == 1
    wait(5s)
    _ = chief.send(Server.people.set_disabled(ann_id, is_disabled))
    since = checkpoint()
    set_peer("smtp", :ok)
    wait(10m)
    expect since.outgoing_calls("MAIL ann@example.com").size == if is_disabled { 0 } else { 1 }
  })
}

test "reminders that wait out a long outage make one email, or none if the marshal has finished" {
  has_finished = each(false, true)
  play(() => {
    SmallWalk { chief, ann, .. } = small_walk()
    set_peer("smtp", :down)
    for _ in 0..3 {
      expect chief.send(Server.reminders.send()) == 1
      wait(16m)
    }

    if has_finished { pass_all(chief, ann) }
    since = checkpoint()
    set_peer("smtp", :ok)
    wait(15m)
    expect since.outgoing_calls("MAIL ann@example.com").size == if has_finished { 0 } else { 1 }
  })
}

test "the quiet time runs from when a held-up reminder goes" {
  play(() => {
    chief = small_walk().chief
    set_peer("smtp", :down)
    expect chief.send(Server.reminders.send()) == 1
    wait(10m)
    set_peer("smtp", :ok)
    wait(12m)
    expect chief.send(Server.reminders.send()) fails e and e.message.contains("last 15 minutes")
  })
}

test "only a chief sends reminders, and only if someone has work to do" {
  play(() => {
    SmallWalk { chief, ann, .. } = small_walk()
    expect ann.send(Server.reminders.send()) fails e and e.kind is :forbidden
    pass_all(chief, ann)
    expect chief.send(Server.reminders.send()) fails e
      and e.message == "Nobody has any questions to answer."
  })
}

// ## What reaches one marshal's inbox, whatever the relay does

type Event = nothing | finish | revise | change_landmark | confirm | stand_down | stand_at_bridge
type Minutes = Int where 1 <= it <= 30

data Round { is_relay_up: Bool, event: Event, is_pressed: Bool, pause: Minutes }
type Rounds = List<Round> where it.size <= 6

// `seen` counts the emails so far. One is owed from a press until it comes or is no longer needed.
data Inbox {
  marshal: TestClient,
  since: Checkpoint,
  seen: Int = 0,
  has_work: Bool = true,
  is_owed: Bool = false,
}

fn Inbox.watch(edit self, time: Duration) {
  had_work = @has_work
  @has_work = not still_open(@marshal).is_empty() or not notices_of(@marshal).is_empty()
  wait(time)
  mails = @since.outgoing_calls("MAIL ann@example.com")
  for i in @seen..mails.size {
    expect had_work or @has_work
    expect i == 0 or Duration.from_ms(mails[i].at - mails[i - 1].at) >= 15m
  }

  if mails.size > @seen or not @has_work { @is_owed = false }
  @seen = mails.size
}

test "a reminder comes while a marshal has work to do, and never twice in 15 minutes" (
  rounds: Rounds,
) {
  set_time_limit(5m)
  play(() => {
    SmallWalk { chief, ann, ann_id, bridge, water, .. } = small_walk()
    var inbox = Inbox { marshal: ann, since: checkpoint() }
    for number, round in rounds {
      set_peer("smtp", if round.is_relay_up { :ok } else { :down }, optional: true)
      match round.event {
        :nothing => {}
        :finish => pass_all(chief, ann)
        :revise => reword(chief, water, "Plan {number}")
        :change_landmark => change_post(chief, bridge, post => { post.landmark = "Bank {number}" })
        :confirm => confirm_all(ann)
        :stand_down => move_marshal(chief, ann_id, none)
        :stand_at_bridge => move_marshal(chief, ann_id, bridge)
      }

      inbox.watch(1s)  // An email that had already left may still arrive.
      if round.is_pressed and chief.post_call(Server.reminders.send()).status() == 200 {
        inbox.is_owed = true
      }

      inbox.watch(1m * round.pause)
    }

    set_peer("smtp", :ok, optional: true)
    inbox.watch(15m)
    expect not inbox.is_owed
  })
}

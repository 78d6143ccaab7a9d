// What becomes of an invitation while it waits.
import tasks
import test_tabs { css }
import server/scenarios { Checkpoint, TestClient, anonymous, checkpoint, set_peer, wait }
import ./account
import ./helpers {
  add_fact, add_post, email_of, id_of, invited, mailed_code, move_marshal, signed_in, still_open,
}
import ./main { play }
import ./people
import ./reminders
import ./reset
import ./roles { Role }

with scenarios

// Returns the code in their link.
fn invite(chief: TestClient, name: Str, role: Role) -> Text {
  since = checkpoint()
  chief.send(Server.people.invite(name, email_of(name), role))
  mailed_code(name, since)
}

fn accept(code: Str) {
  anonymous().send(Server.reset.set_password(code, "a-password"))
}

test "a removed chief's invitees keep their links, names and posts, but are marshals" {
  (is_disabled, eve_invited_as) = (each(true, false), each(Role.chief, Role.marshal))
  play(() => {
    (chief, (bo, bo_id)) = (signed_in("chief"), invited("bo", :chief))
    codes = [invite(bo, "eve", eve_invited_as), invite(bo, "fay", :marshal)]
    _ = bo.send(Server.people.set_role(id_of(bo, "eve"), :chief))
    for name in ["eve", "fay"] {
      move_marshal(bo, id_of(bo, name), add_post(bo, "Gate {name}"))
    }

    if is_disabled {
      _ = chief.send(Server.people.set_disabled(bo_id, true))
    } else {
      _ = chief.send(Server.people.set_role(bo_id, :marshal))
    }

    for i, name in ["eve", "fay"] {
      accept(codes[i])
      invitee = signed_in(name)
      expect invitee.send(Server.account.me())
        == account.Me { name, role: :marshal, has_post: true }
      expect invitee.send(Server.people.set_disabled(id_of(chief, "chief"), true)) fails e
        and e.kind is :forbidden
    }
  })
}

test "the chief is told who is now invited as a marshal, and can promote them again"
    with test_tabs {
  labels: List<Text> = each(["Disable account", "Disable"], ["Make a marshal"])
  has_gus = each(false, true)
  play(() => {
    (chief, (bo, _), _) = (signed_in("chief"), invited("bo", :chief), invited("ann"))
    (code, _) = (invite(bo, "eve", :chief), invite(bo, "fay", :marshal))
    if has_gus { _ = invite(chief, "gus", :chief) }
    office = chief.open_tab("/people")
    for label in ["Account of ann@example.com", "Disable account", "Disable"] {
      office.click(label)
    }

    expect not office.has_text(css("body"), "now invited")
    office.click("Account of bo@example.com")
    for label in labels { office.click(label) }
    wait(1m)
    expect office.has_text(
      css("body"),
      if has_gus {
        "eve, gus are now invited as marshals"
      } else {
        "eve is now invited as a marshal"
      },
    )

    for label in ["Account of eve@example.com", "Make a chief", "Make chief"] {
      office.click(label)
    }

    accept(code)
    expect signed_in("eve").send(Server.account.me()).role is :chief
  })
}

test "a chief who invites and promotes as they're being removed leaves no chief waiting" {
  is_disabled = each(true, false)
  play(() => {
    (chief, (bo, bo_id)) = (signed_in("chief"), invited("bo", :chief))
    _ = invite(bo, "fay", :marshal)
    fay_id = id_of(chief, "fay")
    _ = simulate(only: [], () => {
      tasks.map_index(3, i => match i {
        0 => bo.post_call(Server.people.invite("eve", "eve@example.com", :chief)).status()
        1 => bo.post_call(Server.people.set_role(fay_id, :chief)).status()
        _ if is_disabled => chief.post_call(Server.people.set_disabled(bo_id, true)).status()
        else => chief.post_call(Server.people.set_role(bo_id, :marshal)).status()
      })
    })

    expect not chief.send(Server.people.list()).any(it => it.is_invited and it.role is :chief)
  })
}

// The codes in the links that have been mailed to Cy, oldest first.
fn codes_for_cy(since: Checkpoint) -> List<Text> {
  since.outgoing_calls("MAIL cy@example.com")
    .filter_map(mail => { Text((try mail.body.cut_text("/reset#").1).lines()[0]) })
}

test "a reminder brings someone whose invitation has expired a link that works" {
  play(() => {
    chief = signed_in("chief")
    (expired, _) = (invite(chief, "cy", :marshal), add_fact(chief, "Water"))
    move_marshal(chief, id_of(chief, "cy"), add_post(chief, "Bridge"))
    wait(24h * 8)
    (office, since) = (signed_in("chief"), checkpoint())
    expect office.send(Server.reminders.send()) == 1
    wait(5m)
    codes = codes_for_cy(since)
    expect office.send(Server.reminders.send()) fails e and e.message.contains("last 15 minutes")
    wait(1m)
    expect codes.size == 1 and codes_for_cy(since) == codes
    expect accept(expired) fails _
    accept(codes[0])
    cy = signed_in("cy")
    expect cy.send(Server.account.me()) == account.Me { name: "cy", role: :marshal, has_post: true }
    expect still_open(cy) == ["Water"]
  })
}

test "a reminder that's dropped before it goes leaves an invitee's link alone" {
  play(() => {
    (chief, since) = (signed_in("chief"), checkpoint())
    (code, _) = (invite(chief, "cy", :marshal), add_fact(chief, "Water"))
    move_marshal(chief, id_of(chief, "cy"), add_post(chief, "Bridge"))
    set_peer("smtp", :down)
    expect chief.send(Server.reminders.send()) == 1
    wait(5s)
    move_marshal(chief, id_of(chief, "cy"), none)
    set_peer("smtp", :ok)
    wait(10m)
    expect codes_for_cy(since) == [code]
    accept(code)
  })
}

test "a reminder's link is good for a week, and no longer" {
  is_in_time = each(true, false)
  play(() => {
    (chief, since) = (signed_in("chief"), checkpoint())
    (first, _) = (invite(chief, "cy", :marshal), add_fact(chief, "Water"))
    move_marshal(chief, id_of(chief, "cy"), add_post(chief, "Bridge"))
    wait(48h, jumps: 20)
    expect signed_in("chief").send(Server.reminders.send()) == 1
    wait(1m)
    expect accept(first) fails _
    wait(if is_in_time { 167h } else { 169h }, jumps: 20)
    reply = anonymous().post_call(Server.reset.set_password(codes_for_cy(since)[1], "a-password"))
    expect (reply.status() == 200) == is_in_time
  })
}

// ## An invitee's links, through drawn reminders, moves and outages

// No four of these add up to within an hour of a week.
table Pause   | time: Duration {
  short       | 5m
  days        | 100h
  over_a_week | 192h
}

data Round { has_post: Bool, is_relay_up: Bool, is_pressed: Bool, pause: Pause }
type Rounds = List<Round> where it.size <= 4

test "each reminder brings an invitee a link for a week, and nothing else ends one" (
  role: Role,
  rounds: Rounds,
) {
  set_time_limit(5m)
  play(() => {
    (first_chief, since) = (signed_in("chief"), checkpoint())
    _ = (invite(first_chief, "cy", role), add_fact(first_chief, "Water"))
    (cy_id, bridge) = (id_of(first_chief, "cy"), add_post(first_chief, "Bridge"))
    for round in rounds {
      chief = signed_in("chief")
      move_marshal(chief, cy_id, if round.has_post { bridge } else { none })
      set_peer("smtp", if round.is_relay_up { :ok } else { :down }, optional: true)
      if round.is_pressed { _ = chief.post_call(Server.reminders.send()) }
      wait(1m)
      wait(round.pause.time, jumps: 20)
    }

    set_peer("smtp", :ok, optional: true)
    wait(20m, jumps: 20)
    (mails, codes) = (since.outgoing_calls("MAIL cy@example.com"), codes_for_cy(since))
    expect codes.size == 1 + mails.count(mail => mail.body.contains("/briefing"))
    for replaced in codes[..codes.size - 1] { expect accept(replaced) fails _ }
    newest = codes[codes.size - 1]
    if Duration.from_ms(checkpoint().since - mails[mails.size - 1].at) > 24h * 7 {
      expect accept(newest) fails _
    } else {
      accept(newest)
      me = signed_in("cy").send(Server.account.me())
      expect me == account.Me { name: "cy", role, has_post: rounds.last()?.has_post == true }
    }
  })
}

// ## Everyone's role, through drawn changes to their accounts

// Bo starts out as a chief who has a password. He does the inviting for as long as he can.
type Who = bo | eve | fay
type Step = invite(Who, Role) | accept(Who) | set_role(Who, Role) | set_disabled(Who, Bool)
type Steps = List<Step> where it.size <= 16

data Account {
  role: Role,
  has_password: Bool = false,
  is_disabled: Bool = false,
  code: Text? = none,
}

fn play_step(chief: TestClient, edit accounts: Map<Text, Account>, step: Step) {
  var removes_a_chief = false, reported = List<Text>()
  match step {
    :invite(who, role) => {
      if accounts.get(who.name) is some(it) and (it.has_password or it.is_disabled) { return }
      is_bo_in_charge = accounts.get("bo") is some(bo) and bo.role is :chief and not bo.is_disabled
      code = invite(if is_bo_in_charge { signed_in("bo") } else { chief }, who.name, role)
      accounts[who.name] = Account { role, code }
    }
    :accept(who) => {
      edit invitee = accounts.get(who.name) else return
      accept(invitee.code.take() else return)
      invitee.has_password = true
    }
    :set_role(who, role) => {
      edit person = accounts.get(who.name) else return
      reported = chief.send(Server.people.set_role(id_of(chief, who.name), role))
      removes_a_chief = person.has_password and person.role is :chief and role is :marshal
      person.role = role
    }
    :set_disabled(who, is_disabled) => {
      edit person = accounts.get(who.name) else return
      reported = chief.send(Server.people.set_disabled(id_of(chief, who.name), is_disabled))
      removes_a_chief =
        person.has_password and person.role is :chief and is_disabled and not person.is_disabled
      person.is_disabled = is_disabled
      if is_disabled { person.code = none }
    }
  }

  var demoted = List<Text>()
  for name, edit person in accounts {
    if removes_a_chief and person.role is :chief and not person.has_password {
      person.role = :marshal
      demoted.push(name)
    }
  }

  expect reported == demoted
}

test "invited chiefs become marshals just when a chief who has a password is removed" (
  eve_role: Role,
  steps: Steps,
) {
  set_time_limit(5m)
  play(() => {
    (chief, _) = (signed_in("chief"), invited("bo", :chief))
    var accounts = Map<Text, Account>()
    accounts["bo"] = Account { role: :chief, has_password: true }
    opening: List<Step> = [:invite(:eve, eve_role), :invite(:fay, :chief)]
    for step in opening + steps {
      play_step(chief, edit accounts, step)
      for person in chief.send(Server.people.list()) {
        expect person.role == (accounts.get(person.name)?.role else :chief)
      }
    }
  })
}

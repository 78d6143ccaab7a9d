// What chiefs do to other people's accounts. They can demote or disable each other, but nobody can
// change their own account, so a chief is always left.
//
// Nothing here sets a password or an address, since whoever can do that can sign in as anyone, and
// read what's private to them. People choose their own passwords, by a link that's mailed to them.
import calls
import server/backend { After, Staff, Tx }
import server/members
import server/password_reset
import ./access
import ./account { UserName }
import ./account_mail
import ./postings { Posting }
import ./progress { Progress }
import ./requirements
import ./roles { Role }
import ./state { database, State }

// If the role went to whoever joined first, a stranger could take over a new server. If no chief
// can sign in, a new ADMIN_EMAIL adds another, who can then disable the old ones.
pub fn add_first_chief() {
  members.add_admin_from_env_with(
    "ADMIN_EMAIL",
    "ADMIN_PASSWORD",
    database,
    Role.chief.rank(),
    (draft, chief) => { draft.state.names.insert(chief.id, "Chief marshal") },
  )
}

pub data Person {
  key id: Text,
  name: Text,
  email: Text,
  role: Role,
  posting: Posting,
  progress: Progress,
  is_invited: Bool,
  is_disabled: Bool,
  may_change: Bool,
}

export query list(chief: Staff) -> List<Person> {
  db = database.state()
  database.members().list().items.map(member => Person {
    id: member.id,
    name: account.name_of(db, member.id),
    email: member.name,
    role: roles.with_rank(member.role),
    posting: postings.of(db, member.id),
    progress: progress.of(db, access.overseen_by(chief, member.id)),
    is_invited: member.invited,
    is_disabled: member.disabled,
    may_change: member.id != chief.id,
  })
}

// People choose their own names, so this is how a chief knows who someone is.
export query address_of(_: Staff, id: Text) -> Text {
  database.members().get(id)?.name else fail calls.not_found("There's no such marshal.")
}

// Adds a member, and mails them a link. Until they've used it, inviting them again sends a new one.
// Checking the mail settings needs a port, which a transaction can't use. So this returns `After`,
// and Invitation's `save` is the transaction.
export mutation invite(_: Staff, name: UserName, email: Text, role: Role) -> After<Invitation, ()> {
  account_mail.check_can_send()
  After(Invitation { name, email, role })
}

data Invitation { name: UserName, email: Text, role: Role }

Invitation is backend.Change {
  fn save(self, chief: Staff, edit db: State, edit tx: Tx) {
    member = password_reset.invite(edit tx, @email, members.as_staff(chief), database)
    members.set_role(edit tx, member.id, @role.rank(), members.as_staff(chief), database)
    db.names.put(member.id, @name)
  }
}

// Removes someone who hasn't accepted, which ends their link and frees their address.
export mutation withdraw(chief: Staff, edit db: State, edit tx: Tx, id: Text) {
  claim if succeeds { db.postings.row(id) is none }
  claim db.postings.differs_only_at(old db.postings, id)

  members.withdraw_invitation(edit tx, id, members.as_staff(chief), database)
  db.names.remove(id)
  db.reminded_at.remove(id)
  db.remove_noticeboards_of(id)
  db.remove_postings_of(id)
}

// Returns the names of any invited chiefs who become marshals as a result.
export mutation set_role(
  chief: Staff,
  edit db: State,
  edit tx: Tx,
  id: Text,
  role: Role,
) -> List<Text> {
  removes_a_chief =
    role is :marshal and tx.members.get(id) is some(member) and is_accepted_chief(member)
  members.set_role(edit tx, id, role.rank(), members.as_staff(chief), database)
  if removes_a_chief { demote_invited_chiefs(chief, db, edit tx) } else { [] }
}

// For someone who has left. They're signed out and can't sign in. They lose their post, so that
// it doesn't look covered, but their answers stay. This returns what `set_role` does.
export mutation set_disabled(
  chief: Staff,
  edit db: State,
  edit tx: Tx,
  id: Text,
  is_disabled: Bool,
) -> List<Text> {
  claim if succeeds and is_disabled { db.postings.row(id) is none }
  claim db.postings.differs_only_at(old db.postings, id)
  claim every marshal_id: Text {
    requirements.has_had_post(db, marshal_id) == requirements.has_had_post(old db, marshal_id)
  }

  removes_a_chief = is_disabled
    and tx.members.get(id) is some(member)
    and is_accepted_chief(member)
    and not member.disabled
  if is_disabled {
    members.disable(edit tx, id, members.as_staff(chief), database)
    db.stand_down(id)
  } else {
    members.enable(edit tx, id, members.as_staff(chief), database)
  }

  if removes_a_chief { demote_invited_chiefs(chief, db, edit tx) } else { [] }
}

fn is_accepted_chief(member: members.Member) -> Bool {
  roles.with_rank(member.role) is :chief and not member.invited
}

// A chief who is removed could have promoted any invitee, and not just their own, so none is
// spared.
fn demote_invited_chiefs(chief: Staff, db: State, edit tx: Tx) -> List<Text> {
  waiting = tx.members.list().items.filter(it => it.invited and roles.with_rank(it.role) is :chief)
  for member in waiting {
    members.set_role(edit tx, member.id, Role.marshal.rank(), members.as_staff(chief), database)
  }

  waiting.map(member => account.name_of(db, member.id))
}

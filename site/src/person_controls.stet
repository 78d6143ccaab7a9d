// What a chief can do to a person: invite them, move them, and change their account.
import calls { Seen }
import icons { Icon }
import widgets/dialog
import widgets/menus { Menu, MenuItem, RadioItem }
import widgets/toasts
import ../../src/people { Person }
import ../../src/postings { Posting }
import ../../src/posts { Post }
import ./layout { Field }

pub fn post_name(posting: Posting, route: [Post]) -> Text {
  route.first_where(post => post.id == posting.post_id)?.details.name else "No post"
}

// Returns false if the chief cancels. The server says when to warn, since a screen may be behind on
// who is spare.
pub fn move_or_warn(name: Text, seen: Seen<Posting>, to: Text?) -> Bool {
  warning = (await Server.postings.move(seen, to, none)) else return true
  detail = "That would leave {warning.post_name} short."
  if not await dialog.confirm("Move {name}?", detail, accept: "Move anyway") { return false }
  (await Server.postings.move(seen, to, warning.post_id)) is none
}

pub view PostPicker(name: Str, posting: Posting, route: [Post]) {
  live decision = calls.deciding_on(posting)

  <Menu class="small" aria-label="Post for {name}">
    view label() {
      {post_name(posting, route)} <Icon name={icons.chevron_down}/>
    }
    for post in route {
      <RadioItem
        checked={posting.post_id == post.id}
        on.click={_ = await move_or_warn(name, @decision.seen, post.id)}
      >
        {post.details.name}
      </RadioItem>
    }
    <RadioItem
      checked={posting.post_id is none}
      on.click={_ = await move_or_warn(name, @decision.seen, none)}
    >
      "No post"
    </RadioItem>
  </Menu>
}

// This stays until it's dismissed, since the chief may want to promote them again.
fn report_demoted(names: [Text]) {
  if names.is_empty() { return }
  outcome = if names.size == 1 {
    "is now invited as a marshal"
  } else {
    "are now invited as marshals"
  }

  toasts.show(
    "{names.join(", ")} {outcome}, since a chief has been removed. You can make them a chief again.",
    kind: :warning,
    duration: 0s,
  )
}

pub view AccountActions(person: Person) {
  fn make_chief() {
    detail = "A chief sees everyone's results, and can demote or disable any other, including you."
    if await dialog.confirm("Make {person.name} a chief?", detail, accept: "Make chief") {
      _ = await Server.people.set_role(person.id, :chief)
    }
  }

  fn disable() {
    detail = "They'll be signed out and taken off their post. Their answers are kept."
    if await dialog.confirm(
      "Disable {person.name}?",
      detail,
      accept: "Disable",
      is_destructive: true,
    ) {
      report_demoted(await Server.people.set_disabled(person.id, true))
    }
  }

  <Menu class="ghost icon" aria-label="Account of {person.email}">
    view label() { <Icon name={icons.ellipsis}/> }
    if person.role is :chief {
      <MenuItem on.click={report_demoted(await Server.people.set_role(person.id, :marshal))}>
        "Make a marshal"
      </MenuItem>
    } else {
      <MenuItem on.click={await make_chief()}>"Make a chief"</MenuItem>
    }
    if person.is_disabled {
      <MenuItem on.click={_ = await Server.people.set_disabled(person.id, false)}>
        "Enable account"
      </MenuItem>
    } else {
      <MenuItem on.click={await disable()}>"Disable account"</MenuItem>
    }
    if person.is_invited {
      <MenuItem on.click={await Server.people.withdraw(person.id)}>"Withdraw invitation"</MenuItem>
    }
  </Menu>
}

pub view InviteDialog(on.close) {
  <dialog.Dialog aria-label="Invitation" on.close={on.close()}>
    <form
      on.submit={
        await Server.people.invite(form)
        toasts.show("The invitation is on its way. You can give them a post now.", kind: :success)
        on.close()
      }
    >
      <h2>"Invite someone"</h2>
      <p class="note">
        "They'll get a link by email. Volunteers can also join at this site's address."
      </p>
      <Field label="Their name" name="name" required autocomplete="off"/>
      <Field label="Their email" name="email" type="email" required autocomplete="off"/>
      <label>
        "Their role"
        <select name="role">
          <option value="marshal">"Marshal"</option>
          <option value="chief">"Chief, who can see and change everything"</option>
        </select>
      </label>
      <footer>
        <button class="primary">"Invite"</button>
        <button type="button" on.click={on.close()}>"Cancel"</button>
      </footer>
    </form>
  </dialog.Dialog>
}

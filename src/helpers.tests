// The steps and questions that scenes share. walks.tests has the walks that they begin from.
//
// `Server.FILE.NAME(…)` makes the call that the page would. A client's `send` sends it and returns
// the result, or fails as it would on the page. `post_call` returns the whole reply.
import calls { Edit, Seen }
import test_tabs { BrowserTab, css }
import server/scenarios {
  Checkpoint, Reply, TestClient, anonymous, as_user, becomes_true, checkpoint, last_as_reply,
}
import ./account
import ./briefing { Item }
import ./facts { FactDetails }
import ./notices { Change, Notice }
import ./people
import ./plan { FactText, Headcount, Place, Scope, Wording }
import ./postings { Posting }
import ./posts { PostDetails }
import ./readiness { Readiness }
import ./reset
import ./roles { Role }

// ## People

pub fn email_of(name: Str) -> Text { "{name.lower_ascii()}@example.com" }

// The settings in `play` add a chief, who is `signed_in("chief")`.
pub fn signed_in(name: Str) -> TestClient {
  signing_in = Server.account.sign_in(email_of(name), "a-password")
  as_user(name).with_login(anonymous().post_call(signing_in))
}

pub fn joined(name: Str) -> TestClient {
  since = checkpoint()
  _ = post_join(name, none)
  as_user(name).with_login(post_join(name, mailed_code(name, since)))
}

pub fn post_join(name: Str, code: Text?) -> Reply {
  anonymous().post_call(Server.account.join(name, email_of(name), "a-password", code))
}

// Returns someone whom the chief has invited, and their account's id.
pub fn invited(name: Str, role: Role = :marshal) -> (TestClient, Text) {
  (chief, since) = (signed_in("chief"), checkpoint())
  chief.send(Server.people.invite(name, email_of(name), role))
  anonymous().send(Server.reset.set_password(mailed_code(name, since), "a-password"))
  (signed_in(name), id_of(chief, name))
}

pub fn id_of(chief: TestClient, name: Str) -> Text {
  everyone = chief.send(Server.people.list())
  copy (everyone.first_where(it => it.email == email_of(name)) else panic("not listed")).id
}

pub fn disable(chief: TestClient, name: Str) {
  _ = chief.send(Server.people.set_disabled(id_of(chief, name), true))
}

// Returns the code in the newest mail to them, which starts with that or with a link that ends in
// it.
pub fn mailed_code(name: Str, since: Checkpoint) -> Text {
  to_them: Text = "MAIL {email_of(name)}"
  expect becomes_true(20s, () => not since.outgoing_calls(to_them).is_empty())
  line = copy last_as_reply(since.outgoing_calls(to_them)).body.lines()[0]
  Text(line.cut('#').1 else line)
}

// ## Posts

pub fn add_post(chief: TestClient, name: Str, landmark: Str = "") -> Text {
  chief.send(Server.posts.add(PostDetails { name, landmark }))
}

pub fn change_post(chief: TestClient, id: Str, make_edit: fn(edit PostDetails)) {
  route = chief.send(Server.posts.list())
  seen = (route.first_where(post => post.id == id) else panic("not listed")).details
  var changed = copy seen
  make_edit(edit changed)
  _ = chief.send(Server.posts.update(id, Edit.of(seen, changed)))
}

pub fn set_needed(chief: TestClient, id: Str, needed: Headcount) {
  change_post(chief, id, post => { post.needed = needed })
}

pub fn readiness_of(chief: TestClient, post_id: Str) -> Readiness {
  chief.send(Server.readiness.board()).first_where(post => post.id == post_id)?.readiness
    else panic("not on the board")
}

pub fn posting_of(chief: TestClient, marshal_id: Str) -> Posting {
  everyone = chief.send(Server.people.list())
  (everyone.first_where(person => person.id == marshal_id) else panic("not listed")).posting
}

// The chief goes ahead whether or not they're spare.
pub fn move_marshal(chief: TestClient, marshal_id: Str, to: Text?) {
  posting = posting_of(chief, marshal_id)
  warning = chief.send(Server.postings.move(Seen.of(posting), to, posting.post_id))
  expect warning is none
}

// Moves them if that needs no warning, and otherwise returns the name of the post that it's about.
pub fn try_move(chief: TestClient, marshal_id: Str, to: Text?) -> Text? {
  chief.send(Server.postings.move(Seen.of(posting_of(chief, marshal_id)), to, none))?.post_name
}

// ## Facts

pub fn wording_on(heading: Str) -> Wording {
  Wording {
    heading,
    text: "All about {heading}.",
    question: "What about {heading}?",
    right_answer: "Right",
    wrong_answers: ["Wrong"],
  }
}

pub fn write_fact(chief: TestClient, scope: Scope, wording: Wording) -> Text {
  chief.send(Server.facts.add(FactDetails { wording, scope }))
}

// Adds a fact whose right answer is "Right", and whose wrong one is "Wrong".
pub fn add_fact(chief: TestClient, heading: Str, scope: Scope = :every_post) -> Text {
  write_fact(chief, scope, wording_on(heading))
}

// Returns the fact's version afterward.
pub fn change_fact(chief: TestClient, id: Str, make_edit: fn(edit FactDetails)) -> ignorable Int {
  seen = chief.send(Server.facts.one(id)).details
  var changed = copy seen
  make_edit(edit changed)
  _ = chief.send(Server.facts.revise(id, Edit.of(seen, changed)))
  chief.send(Server.facts.one(id)).version
}

pub fn reword(chief: TestClient, id: Str, text: FactText) {
  change_fact(chief, id, fact => { fact.wording.text = text })
}

pub fn withdraw(chief: TestClient, id: Str, is_withdrawn: Bool = true) {
  chief.send(Server.facts.set_withdrawn(Seen.of(chief.send(Server.facts.one(id))), is_withdrawn))
}

// ## A marshal's briefing

// The chief is asked which answer is right.
pub fn pass(chief: TestClient, marshal: TestClient, item: Item) {
  right = chief.send(Server.facts.one(item.id)).details.wording.right_answer
  expect marshal.send(Server.briefing.answer(item.id, item.version, right))
}

pub fn pass_all(chief: TestClient, marshal: TestClient) {
  for item in marshal.send(Server.briefing.mine()).items { pass(chief, marshal, item) }
}

pub fn is_briefed(marshal: TestClient) -> Bool {
  marshal.send(Server.briefing.mine()).progress.is_briefed
}

pub fn still_open(marshal: TestClient) -> List<Text> {
  items = marshal.send(Server.briefing.mine()).items
  items.filter(fact => fact.status is not :passed(_)).map(fact => fact.heading)
}

// The number of facts that the marshal has passed, and how many there are.
pub fn score(marshal: TestClient) -> (Int, Int) {
  tally = marshal.send(Server.briefing.mine()).progress
  (tally.passed, tally.total)
}

pub fn notices_of(marshal: TestClient) -> List<Notice> {
  marshal.send(Server.briefing.mine()).notices
}

pub fn changes_for(marshal: TestClient) -> List<Change> { notices_of(marshal).map(it => it.change) }

pub fn confirm_all(marshal: TestClient) {
  for notice in notices_of(marshal) { marshal.send(Server.notices.confirm(Seen.of(notice))) }
}

pub fn moved_to(name: Str, landmark: Str = "") -> Change { :moved(Place { name, landmark }) }

// ## Through the page

pub fn sign_in_by_form(tab: BrowserTab, name: Str, password: Str) {
  tab.type("Email", email_of(name))
  tab.type("Password", password)
  tab.click("Sign in")
}

pub fn join_by_form(tab: BrowserTab, name: Str) {
  tab.click("Create an account")
  tab.type("Email", email_of(name))
  tab.type("Name", name)
  tab.type("Password", "a-password")
  since = checkpoint()
  tab.click("Join")
  tab.type("Code", mailed_code(name, since))
  tab.click("Join")
}

pub fn choose_answer(tab: BrowserTab, choice: Str) {
  tab.click("I've read it, ask me")
  tab.click(choice)
}

pub fn answer_with(tab: BrowserTab, choice: Str) {
  choose_answer(tab, choice)
  tab.click("Check my answer")
}

// Moves a marshal by the menu beside their name.
pub fn move_by_menu(tab: BrowserTab, name: Str, post: Str) {
  tab.click("Post for {name}")
  tab.click(css("[role=menuitemradio]", text: post))
}

// Adds a post to those that the fact in the editor applies to.
pub fn pick_post(tab: BrowserTab, name: Str) {
  tab.type("Choose posts", name)
  tab.click(css("[role=option]", text: name))
}

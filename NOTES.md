# Notes

## Open questions
- Should a fact be saved while the editor's preview is still loading? These notes used to say that
  saving doesn't wait for it. In fact a press at that moment, as on a slow network, can save nothing,
  and say "This form hasn't finished loading. Please try again." What was typed stays.

## Rules that always hold
A screen is *behind* if what it's about to change or confirm is no longer as it showed it.

Who may see and do what:
- A visitor can only join, sign in or reset a password.
- A marshal sees only their own post, its facts in their current words, and their own results and
  notices. That goes for their card too. With no post they see no facts, and they never see who is
  spare or how many are briefed.
- A marshal isn't told which answer is right until they've passed the fact's current version.
- A chief sees everything. Only a chief changes the posts, the facts, or who stands where.
- Nobody, not even a chief, can answer or confirm for someone else.
- When a chief who has a password is demoted or disabled, every invited chief who hasn't accepted
  becomes a marshal, so a removed chief's invitations never make a chief by themselves.

Being briefed:
- A marshal is briefed only after correctly answering the current version of every fact for their
  post, and never while they have a notice to confirm there.
- Nobody is briefed on a fact when the last thing that they confirmed about it was that it had gone.
- Apart from their first post, nobody is briefed after a move until they've confirmed it.
- An answer, right or wrong, or a confirmation doesn't count if it comes from a screen that's behind.
- Only the right answer passes a question, and only for a fact at the marshal's own post. Only a
  confirmation confirms a notice. Opening or printing a card does neither.
- A pass is never taken away, so a revision, a move or a notice reopens only what's new to that person.
- A marshal is never told that their right answer was wrong.

Facts and posts:
- A fact gets a new version when its words change, and at no other time. No version is answered
  before it's written, so a new one is open for everyone. The words that it replaces are kept for good.
- A fact is never saved without a post that the chief has typed and left in the box.
- A post is ready only while at least its number of different people there are briefed.
- No move takes someone who isn't spare unless the chief was warned about that post.

## Other rules
The owner decided those that are marked †.

Accounts:
- Anyone may join, under any name, and is disabled and not removed. † Two people can have the same
  name, so a screen that gives someone a post shows their address too.
- A chief may hold a post, and then takes the check, and has notices and a card, like anyone else.
- An invited chief who becomes a marshal keeps their link, name and post, and the acting chief is told
  their name. Demoting a disabled chief does that too, but disabling one a second time doesn't.

Posts and moves:
- A marshal has one post at a time, and a server has one walk. †
- A post with no facts is never ready, and nobody there is briefed. †
- A post needs a whole number of people from 1 to 20, which is 1 unless it's set.
- For a post that isn't ready, the board gives the first reason that applies: no marshal, no facts,
  how many more people it needs, or how many more must be briefed.
- A post can't be removed while anyone stands there. Removing it takes it off its facts.
- Someone who is disabled, or whose invitation is withdrawn, loses their post, with no warning.
- Someone is spare if they have no post, or if their leaving would keep enough people there and, when
  they're briefed, enough briefed people too. Invitees count as people.
- The warning about a move goes by who is spare when the chief presses, whatever the screen showed,
  and comes for "No post" too. Choosing the post that someone has changes nothing, and brings none.
- A post's cover list has everyone who isn't disabled or already there, chiefs included. Spare people
  come first. Within each group, those who have accepted come before invitees, then fewest questions,
  then name ignoring case, then address. Choosing someone moves them, and goes back to the board.

Writing facts:
- Any change to a fact's words makes a new version, even mending a typo, closing up a doubled space
  or undoing a revision. † Spaces around them, the order of its wrong answers and its posts make none.
- No two answers to a question read alike, and nor do two posts' names. Case, the size of a gap and
  invisible characters don't set them apart.
- A fact for "every post" also applies to posts that are added later.
- Under "Only some posts", any text but spaces that's left unpicked in the box stops a save, with a
  message beside it. With an empty box and no post picked, each save asks first, even if the fact
  was already for no post. Choosing "Every post" drops what was typed there.
- The editor's preview names who would get a question or a notice, and every ready post that a save
  would leave not ready, with those that would have no facts listed apart. It's hidden until the
  server has answered for what's in the form.
- For half a second after a wrong answer is removed, no cross removes another.
- A half-written fact or revision stays on that device, for that chief, until they save or cancel it.
  That includes a reload and a sign-out.
- Facts are withdrawn, and never deleted.

Answering:
- Answers are offered in alphabetical order, so their order gives nothing away.
- Wrong tries are unlimited. A chief sees how many each marshal has had at a fact's current version.
- A wrong answer to a question that's been passed on another screen is pointed out, and costs nothing.
- Until an answer's reply comes, the screen gives no verdict on it. If it learns meanwhile that the
  question has been passed, it says just that.

Notices:
- A notice belongs to one marshal at one post. One about a fact waits there while they're away, when
  a change can undo it but makes no new one.
- Several changes to one post or fact make one notice, and undoing an unconfirmed change removes it.
  A screen isn't behind if a change has been made and undone since it showed a notice.
- Only a new name or landmark makes a notice about a post, and spaces around them don't count.
- Each move to a post but someone's first makes a notice, even a move back, or one by way of "No post"
  or of being disabled. They have one at most, for where they stand, with its name and landmark as
  they are now. Until it's confirmed, it takes the place of any notice about those.
- When a fact leaves a post, those there who have passed any version of it get "No longer applies",
  with the words that they had last passed. If "Applies again" was waiting, they get it just if
  they've passed the fact since they last confirmed, at any post, that it had gone.
- "Applies again" has the fact's current words, and comes in two ways:
  - A marshal gets it when a fact returns to the post where they stand, if the last thing that they
    confirmed about it **there** was that it had gone. It waits at that post until it's confirmed there
    or undone, even if they confirm at another that the fact is back. †
  - They also have it whenever a fact is on their briefing and the last thing that they confirmed about
    it **at any post**, even one that's been removed, was that it had gone. These come after their
    other notices, in the order in which they confirmed each fact's going.
- Older data has no order for confirmations. A fact's going counts as confirmed last if it was the last
  at any one post, and as confirmed before every pass of that fact but their first. †
- Editing a post and withdrawing a fact warn that marshals will be asked to confirm.

Reminders:
- Only a chief's reminder emails anyone about a change. It goes to those who still have a question or
  a notice when it leaves, and to nobody twice within 15 minutes, unless a crash or a lost reply
  repeats it. It says so if they have a move to confirm.
- Once a reminder has gone to someone who hasn't accepted, a second email brings them a fresh link,
  which is good for a week and replaces the old one.

The pocket card:
- It withholds an answer until the current version is passed, † even if a revision left that answer
  alone. It never has a wrong answer.
- "As of" is the minute in which the server last read the card, in the device's time zone. So it moves
  on while the card is open, and stops while there's no signal.
- It says at the top if there's a notice to confirm, on paper too, but not what the notice is.
- It prints in black on white, with no menus, links or buttons, and with nothing cut off.

On a phone, a message shows above the navigation, and never over it.

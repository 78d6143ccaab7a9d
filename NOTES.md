# Notes

## Open questions
There are none.

## Rules that always hold
Who may see and do what:
- A visitor can only join, sign in or reset a password.
- A marshal sees their own post, its facts and their own results, and answers their own questions.
  Until they're given a post, they see no facts.
- A marshal never sees anyone else's results or notices, or whether they've confirmed one, and isn't
  told which answer is right before they give it. They see nothing of who is spare, or of how many
  are briefed.
- A chief sees everything. Only a chief changes the posts, the facts, or who stands where.
- Nobody, not even a chief, can answer or confirm for someone else.
- A removed chief's waiting invitations never make a chief by themselves. When a chief who has a
  password is demoted or disabled, every chief who hasn't accepted becomes a marshal.

Being briefed:
- A marshal is briefed only after correctly answering the current version of every fact for their post.
- An answer sent from a screen that shows an older version doesn't count, whether it's right or wrong.
- A marshal is never told that their right answer was wrong.
- Only the right answer passes a question, and only for a fact at the marshal's own post.
- A fact gets a new version when its words change, and at no other time. No version is answered
  before it's written, so a new one is open for everyone. The words that it replaces are kept for good.
- A right answer is never taken away. So revising a fact or moving a marshal reopens only what is new
  to that person.
- Nobody is briefed while they have a notice to confirm at their post.
- Nobody is briefed on a fact when the last thing that they confirmed about it was that it had gone.
- A confirmation from a screen that's behind on that post or fact doesn't count.
- Confirming never passes a question, and no notice takes a pass away.

Saving a fact:
- A fact is never saved without a post that the chief has typed and left in the box.

The pocket card:
- A card has just the facts for that marshal's own post, in their current words.
- Opening or printing a card passes no question and confirms no notice.

Staffing:
- A post is ready only while at least its number of different people there are briefed.
- Apart from their first post, nobody is briefed after a move until they've confirmed where they now
  stand, and no move takes a pass away.
- No move takes someone who isn't spare unless the chief was warned about that post.

## Other rules
The owner has decided these:
- Anyone may join, under any name, and is disabled and not removed.
- Any change to a fact's words makes a new version, even mending a typo, closing up a doubled space
  or undoing a revision.
- A post with no facts is never ready, and nobody there is briefed.
- A marshal has one post at a time, and a server has one walk.
- A card gives a fact's right answer only once its marshal has passed the current version.

Staffing:
- A post needs a whole number of people from 1 to 20, which is 1 unless it's set.
- For a post that isn't ready, the board gives the first reason that applies: no marshal, no facts,
  how many more people it needs, or how many more must be briefed.
- Someone is spare if they have no post, or if their leaving would keep enough people there and, when
  they're briefed, enough briefed people too. Invitees count as people.
- A post's cover list has everyone who isn't disabled or already there, chiefs included. Spare people
  come first. Within each group, those who have accepted come before invitees, then fewest questions,
  then name ignoring case, then address. Choosing someone moves them, and goes back to the board.
- The warning goes by who is spare when the chief presses, whatever the screen showed. It comes for
  "No post" too, but not for disabling someone or withdrawing an invitation.
- Choosing the post that someone already has changes nothing, and brings no warning.

Notices:
- Spaces around a post's name or landmark make no notice, and nor does reordering the posts or
  changing how many a post needs.
- Each move to a post but someone's first makes a notice, with its name and landmark as they are now.
  That includes a move back, one by way of "No post" or of being disabled, and a chief's own.
- Someone has one move notice at most, for where they stand now. It replaces any notice about that
  post's name or landmark, and takes in any such change until it's confirmed.
- In data from before move notices, just those who have a post or have answered a question, rightly
  or wrongly, have had their first post. A first post still shows any older notice that waits there.
- A screen is behind if the notice that it shows isn't the one that's waiting now. So it isn't if a
  change has been made and undone since.
- A change that's made while a marshal is away can undo a notice about a fact that's waiting for them.
- A notice that a fact has gone keeps the words that they had last passed when it went. One that it's
  back has its current words.
- A marshal has "Applies again" whenever a fact is on their briefing and the last notice that they
  confirmed about it, at any post, even one that's been removed, said that it had gone. These come
  after their other notices, in the order in which they confirmed each fact's going.
- They also get it when a fact returns to the post where they stand, if the last thing that they
  confirmed about it there was that it had gone. That one waits at that post until it's confirmed
  there or undone, even if they confirm at another that the fact is back.
- If a fact leaves a marshal's post while "Applies again" waits, they get "No longer applies" just
  if they've passed it since they last confirmed, at any post, that it had gone.
- Older data has no order for confirmations. A fact's going counts as confirmed last if it was the last
  at any one post, and as confirmed before every pass of that fact but their first.
- Editing a post and withdrawing a fact warn that marshals will be asked to confirm.

The pocket card:
- It withholds an answer even if a revision left that answer alone, and even from a chief. It never
  has a wrong answer.
- "As of" is the minute in which the server last read the card, in the device's time zone. So it moves
  on while the card is open, and stops while there's no signal.
- It says at the top if there's a notice to confirm, on paper too, but not what the notice is.
- It prints in black on white, with no menus, links or buttons, and with nothing cut off.

The rest:
- On a phone, a message shows above the navigation, and never over it.
- No two posts' names read alike, and nor do two answers to a question. Case, the size of a gap and
  invisible characters don't set them apart.
- Answers are offered in alphabetical order, so their order gives nothing away.
- Spaces around a fact's words, the order of its wrong answers and its posts make no new version.
- A fact for "every post" also applies to posts that are added later.
- Under "Only some posts", any text but spaces that's left unpicked in the box stops a save, with a
  message beside it. With an empty box and no post picked, each save asks first, even if the fact
  was already for no post. Choosing "Every post" drops what was typed there.
- The editor's preview names who would get a question or a notice, and every ready post that a save
  would leave not ready. It lists apart those that would have no facts, since no answer would mend
  that. It's hidden until the server has answered for what's in the form, and saving doesn't wait
  for it.
- For half a second after a wrong answer is removed, no cross removes another.
- A half-written fact or revision stays on that device, for that chief, until they save or cancel it.
  That includes a reload and a sign-out.
- Facts are withdrawn, and never deleted. Restoring one keeps the answers that it had.
- Two people can have the same name, so a screen that gives someone a post shows their address too.
- A post can't be removed while anyone stands there. Removing it takes it off its facts.
- Someone who is disabled, or whose invitation is withdrawn, loses their post.
- An invited chief who becomes a marshal keeps their link, name and post, and the acting chief is told
  their name. Demoting a disabled chief does that too, but disabling one a second time doesn't.
- A change sends no email by itself. A chief's reminder goes to those who still have a question or a
  notice when it leaves, and to nobody twice within 15 minutes, unless a crash or a lost reply
  repeats it. It says so if they have a move to confirm.
- Once a reminder has gone to someone who hasn't accepted, a second email brings them a fresh link,
  which is good for a week and replaces the old one. Their name, role and post stay.
- Wrong tries are unlimited. A chief sees how many each marshal has had at a fact's current version.
- A wrong answer to a question that's been passed on another screen is pointed out, and costs nothing.
- Until an answer's reply comes, the screen gives no verdict on it. If it learns meanwhile that the
  question has been passed, it says just that.
- A chief may hold a post, and then takes the check like anyone else.

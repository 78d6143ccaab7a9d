# Notes

## Open questions
The brief doesn't settle these. Each says what the app does today. The first four can do harm.

- **Does renaming a post, or changing its landmark, reopen anything?** No, so a post that has moved
  across the river stays ready, though its marshal may go to the old place. The alternative is to
  have marshals confirm where their post is.
- **Is a marshal told when a fact is withdrawn, or taken off their post?** No. It leaves their
  briefing and they stay briefed, so they may still send walkers to a water stop that has closed.
  Revising the fact does ask them again. The alternative is to have them confirm a withdrawal.
- **Do a chief's invitations end when that chief is demoted or disabled?** No, so someone whom they
  invited as a chief can still accept, and disable the others. Such people show as "Chief" and
  "Invited" in the list of marshals. The alternative is to withdraw those invitations too.
- **May anyone join?** Yes, and under any name, though they see no facts until they're given a post.
  Strangers can fill a chief's lists, and can be disabled but not removed. The alternative is to set
  `anyone_may_join` to false in share/joining.stet.
- **Is a marshal briefed if their post has no facts?** No. Otherwise a post that the chief had
  forgotten would show as ready.
- **Does mending a typo reopen a question?** Yes. The app can't tell a typo from "left" becoming
  "right", so any change to a fact's heading, text, question or answers makes a new version. So does
  closing up a doubled space, or going back to earlier words. The alternative is to let a chief mark
  a change as minor, and to let a pass of the same words count again.
- **Can a marshal hold two posts?** No, only one at a time. A post can have any number of marshals.
- **How many walks are there?** One for each server.

## Rules that always hold
Who may see and do what:
- A visitor can only join, sign in or reset a password.
- A marshal sees their own post, its facts and their own results, and answers their own questions.
  Until they're given a post, they see no facts.
- A marshal never sees anyone else's results, and isn't told which answer is right before they give it.
- A chief sees everything. Only a chief changes the posts, the facts, or who stands where.
- Nobody, not even a chief, can answer for someone else.

Being briefed:
- A marshal is briefed only after correctly answering the current version of every fact for their post.
- An answer sent from a screen that shows an older version doesn't count, whether it's right or wrong.
- Only the right answer passes a question, and only for a fact at the marshal's own post.
- A fact gets a new version when its words change, and at no other time. No version is answered
  before it's written, so a new one is open for everyone. The words that it replaces are kept for good.
- A right answer is never taken away. So revising a fact or moving a marshal reopens only what is new
  to that person.
- A post is ready only while someone who stands there is briefed.

## Other rules
- No two posts' names read alike, and nor do two answers to a question. Case, the size of a gap and
  invisible characters don't set them apart.
- Answers are offered in alphabetical order, so their order gives nothing away.
- Spaces around a fact's words, the order of its wrong answers and its posts make no new version.
- A fact for "every post" also applies to posts that are added later.
- The editor's preview names every ready post that a save would leave not ready. It lists apart
  those that would have no facts, since no answer would mend that. It's hidden until the server has
  answered for what's in the form, and saving doesn't wait for it.
- Facts are withdrawn, and never deleted. Restoring one keeps the answers that it had.
- Two people can have the same name, so a screen that gives someone a post shows their address too.
- A post can't be removed while anyone stands there. Removing it takes it off its facts.
- Someone who is disabled, or whose invitation is withdrawn, loses their post.
- A change sends no email by itself. A chief's reminder goes to those who still have questions open
  when it leaves, and to nobody twice within 15 minutes, unless a crash or a lost reply repeats it.
- Wrong tries are unlimited. A chief sees how many each marshal has had at a fact's current version.
- A wrong answer to a question that's been passed on another screen is pointed out, and costs nothing.
- A chief may hold a post, and then takes the check like anyone else.

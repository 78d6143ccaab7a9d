# Reviews

## 2027-01-08, at 5043f41

The walk below is the one in the pocket card's ticket, with Ann briefed at Crossing.

### What was tried
The built server by its calls, the page in Chromium, and scenes for bad networks.
- **The card:** changes while it's open, a hidden tab, hours with no signal, Back, a killed server,
  being disabled, signing out, and printing from dark mode, with a fact of 200 lines.
- **The check:** 14 odd answers, 14 small revisions and how they're marked, and slow or lost replies.
- **Chiefs:** two who edit one fact or post, two who demote each other at once, a draft through a
  sign-out and a removed post, odd numbers and addresses, and the main screens on a phone.
- **The server:** a visitor and a marshal at the chiefs' calls, a restart after `kill -9`, and a relay
  that refuses or defers some addresses among good ones.
- **Size:** 80 posts, 300 facts of 1,000 characters and 506 people, of whom 305 had posts and 5 had
  answered. No call that was timed took over 60 ms.

### Bugs
**1. A right answer is called wrong, if it follows a wrong one and its replies are lost.** It's minor,
since the pass is saved.
- **Input:** Flo is given Crossing, and opens Traffic. She answers "In any gap", reads it again, and
  answers "On the green man". That reaches the server, but for 45 seconds every reply to it is lost,
  while other requests get through. In a scene, that's `tab.set_network(:lost_reply(1000))` before the
  second "Check my answer", then `wait(45s)` and `:ok`.
- **Right answer:** "That's right", or no verdict. README.md says that the verdict a marshal sees is
  on the answer that they gave, and she used no other screen.
- **What it did:** it showed "Not quite, so read it once more. You've passed it on another screen, and
  that still counts.", with Stet's "This may or may not have been saved." Both were still there a
  minute after the network recovered. So she's left thinking that the right answer is wrong.
- Seen in a scene, and in Chromium with the built server. The verdict was right after 35 seconds of
  lost replies, and after two hours with no network at all.

### For the owner to decide
Each was seen, and each follows the rules as they're written.
1. **Someone can be briefed while the last thing that they were told about a fact is false.**
   - Ann moves to Start, Traffic is withdrawn, and she moves back. She confirms only the move, and is
     briefed. Nothing says that Traffic, which she had learned for this post, has gone.
   - Emergency is withdrawn, and Ann confirms "No longer applies". She moves to Start and confirms
     that, and Emergency is restored. She's briefed at once, with no notice that it applies again.
   - Traffic is withdrawn, and Ann confirms. It's reworded and restored. She passes the new words, but
     hasn't yet confirmed "Applies again" when it's withdrawn once more. That notice goes, none takes
     its place, and she's briefed.
2. **A printed card can go wrong while its marshal is shown as briefed.** Crossing's landmark becomes
   "Pub", and Ann prints her card without confirming. The chief changes it back, which removes her
   notice. She's briefed, gets no reminder, and has "Pub" on paper. The card does say that she has a
   notice, and asks her to check her briefing.
3. **A card has no answer for a question that its marshal hasn't passed,** though the ticket puts one
   under every fact. This is the open question in NOTES.md. So a card that's printed just after a
   revision lacks that fact's answer.
4. **Disabling someone doesn't warn that it leaves their post short,** as moving them does. Disabling
   Ed took Finish from "Ready" to "No marshal".
5. **A chief isn't told of mail that can't be delivered.** Of 8 reminders that were counted as sent,
   one went to an address that the relay refused, and one to an accented address that it couldn't
   take. Their invitations had failed too. Only the server's log says so.

### What's called proved
In a scratch copy, all 138 claims were still proved with two slips made: every post's landmark was
left out of what marshals are shown, and every marshal ranked as a chief. README.md now says that
those two things are only tested.

## 2027-01-08, a second look, at 31b741c

This looked where the review above didn't. The code is the same, so its bug isn't fixed. The walk is
the same too, with other words in its facts.

### What was tried
The built server by its calls, the page in Chromium, and scenes for long waits and random presses.
- **Accounts:** joining with an address that's invited or taken, 14 odd invitations, an invitee who is
  disabled or asks for a reset, 60 people joining from one address, and a restart with ADMIN_EMAIL set
  to a demoted chief, a marshal, an invitee and a newcomer.
- **Doing it twice:** double clicks and taps on the main buttons, a held Enter, and a change of answer
  while the first is on its way.
- **Open screens:** ten tabs, two people on one browser, a session that ends mid-question, a chief who
  is demoted and promoted, and a route that's reordered while a post is being edited.
- **Lost replies** to adding a fact, revising one, a move and a confirmation. Nothing was saved twice,
  and a retried confirmation didn't count for a later move.
- **Text:** 18 odd names, 10 kinds of space around answers, 10 more revisions and how they're marked,
  and filtering people by posts with odd names.
- **Saved data:** a journal that's cut short, altered, emptied or missing, and a second server on one
  folder, were each refused. A folder that's reached through a link opened whole.
- **Size:** 400 marshals who had each passed 100 facts, 400 reminders to invitees, and a fact with 501
  versions. The slowest query took 121 ms, and the slowest screen, that fact's history, 3 seconds.
- **Not tried:** the Dockerfile, backups and the verifying of a release, whose tools aren't installed
  here. `stet release` itself passed.

### Bugs
**1. A double click on "Remove wrong answer" removes two answers.** It's minor, since the chief can
see it before saving, but what they typed is lost.
- **Input:** revise a fact whose wrong answers are "In any gap", "When a car flashes", "At a run" and
  "Behind a bus". Double-click the cross beside the first.
- **Right answer:** only "In any gap" goes. A double click on a post's chip in the same form, or on a
  notice's "Confirm", acts on just the one.
- **What it did:** "When a car flashes" went too, with no message. Neither Ctrl+Z nor a reload brought
  it back, and "Save" made version 2 with just "At a run" and "Behind a bus".
- Seen in Chromium, with a mouse and by touch, with 100 to 250 ms between the presses. It happens in
  "Write a fact" too, where the answer has no saved copy to go back to.

**2. A post's long name makes a marshal's screen wider than a chief's phone.** It's only cosmetic.
- **Input:** give Flo the post "Post 59 by the old mill lane crossing near the long brook", which is 57
  of the 60 characters allowed. As the chief, open her screen on a phone that's 390 pixels wide.
- **Right answer:** it fits, as the board and the list of marshals do with that name.
- **What it did:** the post's button ran off the edge, and the page grew to 408 pixels. That pushed the
  navigation's labels, and half of its icons, below the bottom of the screen.

### For the owner to decide
Each was seen, and no written rule forbids it.
1. **A fact can be added for no post by mistake, while its post stays "Ready".** Choose "Only some
   posts", type "Crossing" in the box without picking it from the list, and press "Add fact". The page
   says "The fact has been added", but nobody is asked about it. The only signs are "Nobody gets an
   extra question" in the preview, and "No posts yet" in the table of facts.
2. **Someone who is moved to "No post" isn't told, and can't be reminded.** Di was briefed at Start.
   She got no notice or email, and her briefing says "You don't have a post yet". If she goes by her
   printed card, she'll still turn up at Start.
3. **A fact that was read but not passed goes with no notice.** Diversion is added for Crossing, and is
   on Ann's card at once. She answers wrongly, and the chief withdraws it. She's briefed again, and
   nothing tells her that what she read, or printed, no longer applies.
4. **Disabling an invitee ends their link, and enabling them doesn't bring it back.** It then says
   "This link has been used or has expired."
5. **"Alphabetical order" puts accented letters last,** so "Église" is offered after "Zoo". That gives
   no answer away.

# Reviews

## 2027-01-08, at 5043f41

The walk below is the one in the pocket card's ticket, with Ann briefed at Crossing.

### What was tried
The built server by its calls, the page in Chromium, and scenes for bad networks.
- **The card:** changes while it's open, a hidden tab, hours with no signal, Back, a killed server,
  being disabled, signing out, and printing from dark mode, with a fact of 200 lines.
- **The check:** 14 odd answers, 14 small revisions and how they're marked, and slow or lost replies.
- **Chiefs:** two who edit one fact or post, two who demote each other at once, a draft through a
  sign-out and a removed post, odd numbers and addresses, and the main screens on a phone.
- **The server:** a visitor and a marshal at the chiefs' calls, a restart after `kill -9`, and a relay
  that refuses or defers some addresses among good ones.
- **Size:** 80 posts, 300 facts of 1,000 characters and 506 people, of whom 305 had posts and 5 had
  answered. No call that was timed took over 60 ms.

### Bugs
**1. A right answer is called wrong, if it follows a wrong one and its replies are lost.** It's minor,
since the pass is saved.
- **Input:** Flo is given Crossing, and opens Traffic. She answers "In any gap", reads it again, and
  answers "On the green man". That reaches the server, but for 45 seconds every reply to it is lost,
  while other requests get through. In a scene, that's `tab.set_network(:lost_reply(1000))` before the
  second "Check my answer", then `wait(45s)` and `:ok`.
- **Right answer:** "That's right", or no verdict. README.md says that the verdict a marshal sees is
  on the answer that they gave, and she used no other screen.
- **What it did:** it showed "Not quite, so read it once more. You've passed it on another screen, and
  that still counts.", with Stet's "This may or may not have been saved." Both were still there a
  minute after the network recovered. So she's left thinking that the right answer is wrong.
- Seen in a scene, and in Chromium with the built server. The verdict was right after 35 seconds of
  lost replies, and after two hours with no network at all.

### For the owner to decide
Each was seen, and each follows the rules as they're written.
1. **Someone can be briefed while the last thing that they were told about a fact is false.**
   - Ann moves to Start, Traffic is withdrawn, and she moves back. She confirms only the move, and is
     briefed. Nothing says that Traffic, which she had learned for this post, has gone.
   - Emergency is withdrawn, and Ann confirms "No longer applies". She moves to Start and confirms
     that, and Emergency is restored. She's briefed at once, with no notice that it applies again.
   - Traffic is withdrawn, and Ann confirms. It's reworded and restored. She passes the new words, but
     hasn't yet confirmed "Applies again" when it's withdrawn once more. That notice goes, none takes
     its place, and she's briefed.
2. **A printed card can go wrong while its marshal is shown as briefed.** Crossing's landmark becomes
   "Pub", and Ann prints her card without confirming. The chief changes it back, which removes her
   notice. She's briefed, gets no reminder, and has "Pub" on paper. The card does say that she has a
   notice, and asks her to check her briefing.
3. **A card has no answer for a question that its marshal hasn't passed,** though the ticket puts one
   under every fact. This is the open question in NOTES.md. So a card that's printed just after a
   revision lacks that fact's answer.
4. **Disabling someone doesn't warn that it leaves their post short,** as moving them does. Disabling
   Ed took Finish from "Ready" to "No marshal".
5. **A chief isn't told of mail that can't be delivered.** Of 8 reminders that were counted as sent,
   one went to an address that the relay refused, and one to an accented address that it couldn't
   take. Their invitations had failed too. Only the server's log says so.

### What's called proved
In a scratch copy, all 138 claims were still proved with two slips made: every post's landmark was
left out of what marshals are shown, and every marshal ranked as a chief. README.md now says that
those two things are only tested.

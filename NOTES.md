# Notes

"The switch" is a performer's "Have a facilitator read my notes first". An "answer" is a reply from a note's writer.

## Rules that always hold

### People
- Nobody gets in without a facilitator's invitation, and a visitor sees nothing but the forms for signing in.
- An invitation never changes or replaces one made under another name.
- Nobody writes in someone else's name. Only facilitators change names, and nobody is given one that another account has, even an invited or switched-off one.
- On their own scenes, a facilitator is a performer like any other. Notes stay sealed from them, and only another facilitator can read or remove those, or take the scene down. This is the one exception to the brief's "reads everything".

### Scenes
- Only its performer changes a scene, and not while it's down.
- Only a facilitator takes a scene down or puts it back. While it's down, only its performer and the facilitators see its words, its thread and the reason.
- A scene that's closed or down takes no new comments or notes.
- What stayed with someone appears at once, to the whole workshop, and uses no allowance.
- Back and Forward never show someone a note or a scene that was hidden from them while their page was connected, even for a moment.

### Notes and offers
- A note can be read only by its writer, the facilitators and, once they've opened it, its performer.
- Until they open it, a performer sees only a note's subject, and which scene it's about. Nothing that they're sent says who wrote it or when.
- Offers appear one per writer, in the order received. Opening one never makes another disappear.
- Only a performer says how many notes they can take. They never open more in a week, or see more offers than they have allowance left, and aren't told whether more are waiting.
- Only the performer opens a note, and only while it's on offer.
- Only its writer edits a note or takes it back. Once it's opened, nobody can, and it's never sealed again.
- Only a facilitator removes a note. A removed note is never offered, opened or shown to the performer, and nor is the reason.
- A facilitator never puts back a note that they wrote, or marks it as read, even if they're the only one.
- From me lists every note that someone wrote, and For me every one that they've opened and that isn't removed, once each.

### Replies
- Only the performer starts a conversation about a note, after opening it. Its writer can answer once each time that the performer asks them to, so replies are no way round the allowance.
- The count beside From me is exactly the number of notes that its owner could answer right now.

### The switch
- Only the performer changes their switch, and no other member can see it.
- While it's on, they never open a member's note, or receive a member's new answer, unless a facilitator has marked those very words as read.
- A note that a facilitator sees as "Held" is only marked as read once they confirm.
- Nothing that a performer is sent says whether anything is held, apart from reaching the limit on replies.
- Turning the switch on never hides an opened note, or an answer that had already reached the performer. Nor does a later reply.

## Other rules that someone would notice

### People
- Everyone is invited as a member, and can be made a facilitator afterwards. A facilitator who is added at start-up is called "Facilitator", or "Facilitator 2" and so on if that's taken.
- An invitation to an address that has one waiting under another name is refused, even if that one has expired. The refusal says whose it is, and that it can be withdrawn. Inviting again under the same name sends a new link and keeps the role.
- If an invitation's mail can't be delivered, only the server's log says so.
- Names are compared without letter case, spaces at either end or how an accent was typed, and a refusal suggests adding an initial. Any other difference counts, even if the names look alike: the spaces between words, an invisible character, an accent, a letter from another alphabet, or the case of a Turkish İ or ı ("Işık" and "IŞIK"). People who already share a name keep it, and can be invited again under it.
- Someone whose account is switched off can't sign in, and nothing changes for the others. What they wrote stays, their scenes still show their number and take notes, and a performer can still be waiting for their answer.

### Scenes
- A scene is never deleted, and nobody offers a note on their own. It has a link to its sealed notes just under its heading, on a screen of any size.
- A facilitator gives a reason for taking a scene down, and it's put back as it was. Meanwhile, for anyone who can't see it, it isn't listed or found, and their notes on it give its title as "A scene that was taken down".
- Notes that were offered before a scene was closed or taken down can still be opened and replied to.
- A comment can be deleted by its writer or a facilitator, so long as they can see the scene, even while it's down. A member can't delete someone else's, even on their own scene.

### Limits
- One person can share 20 scenes in a day (by UTC), and have 200 comments and 100 notes on one scene. The forms for those refuse only on sending.
- A note takes 50 replies in all, counting held answers. Its performer and its writer then see "This conversation has reached its limit." in place of Reply and "Ann would like an answer.", unless it's removed. A reply that's being written closes, and its words are quoted in a notice.

### Allowances
- An allowance is from 0 to 9, and can go up or down at any time. All of a performer's scenes share one allowance and one line of offers. The group sees the number, and only the performer and the facilitators see how much of it has been used.
- Each Monday it's none, until the performer chooses again. Scenes reminds them only if they have an open scene on the page that they're looking at.
- A week runs from Monday to Sunday, in the workshop's time zone. That's UTC until a facilitator sets it. Once anyone has chosen an allowance, the zone can't be changed during the hours when that would change the week.

### Offers
- A subject is picked from a list, so that a label can't carry an opinion.
- A writer may have several notes waiting, and only their oldest can appear. Its turn dates from the later of its being received, and that performer's last opening of a note from that writer, in any week. The earliest turns fill the allowance that's left.
- Turns go by the order of events, and not by the clock. An opening counts even if its note is then removed, but not if it was saved before there were turns.
- A performer can set an offer aside, which uses no allowance and lets the next one in. That may be the same writer's, so one writer's many notes can all come before another's.
- A note keeps its turn when it's edited, held, set aside or brought back.

### Replies
- A writer can answer while the last reply is the performer's and asks for an answer, unless the note is removed or at its limit. The count beside From me isn't shown at zero.
- Only a note's performer is told what has become of their question, under its replies. They see "Waiting for Bo to answer" from when they ask until his answer reaches them, they reply without asking, or the note is at its limit. They see "Bo has answered" from when an answer reaches them until they next reply, even if it was held and appears above a later reply of theirs. Where both apply, they see only "Waiting". An answer that an earlier version of the app released is only announced if it's the last reply.
- From me begins with the notes that the writer can answer. Each group is newest first, by a note's last reply, or by when it was offered if the writer sees no replies.
- For me is newest first, by the later of a note's opening and the sending of the last reply that the performer can see. So a held answer moves its note only once it's released, and maybe not to the top. In a tie, the note that was opened later comes first, and then the one that was received later.
- All of these change without a reload, and a new week changes none of them.

### The switch
- Everyone has the switch, wherever they pick their weekly number. It starts off, is saved as soon as it's pressed, covers all their scenes, and stays as they leave it from week to week. It doesn't cover a scene's thread, and nothing on the desk points to a comment.
- While it's on, a member's sealed note to them is held until it's marked as read, even one that was already waiting or set aside. Earlier marks count.
- A held note isn't offered, can't be opened or set aside, and takes no room. If it's its writer's oldest waiting note, they have no offer. Once it's read, it may take the place of an offer with a later turn.
- A member's answer that's sent while the switch is on is held until its note is marked as read, and then appears in the order sent. Its writer sees it as usual and has used up their answer, and the performer can still reply.
- Turning the switch off releases every held note and answer, even an answer whose note is removed just then. Turning it on again holds the sealed notes that are still unread, but not those answers.
- A facilitator's words aren't held, and the switch says so. Words are a facilitator's if their writer was one when they last wrote or edited them. A note that was saved before there was a switch counts as a member's.
- While it's on, the performer is told, beside it and above a note that they've opened, that notes and answers appear once they've been read.
- Week shows whether each other person's switch is on, and so also lists someone who has turned it on but hasn't shared a scene. A held note counts there as waiting behind.

### The desk
- A note is in "To read" for every facilitator but its writer and its performer, until it's marked as read or removed. A mark can't be undone, but an edit or a reply ends it. Putting back a removed note doesn't mark it.
- "To read" begins with the notes that are held or have a held answer, oldest note first. The rest follow, newest first. Those notes, and each held answer, are labeled "Held" wherever a facilitator who isn't their performer sees them, unless they're removed.
- On a note that's labeled "Held", "Mark as read" asks first. The question names the writer and the performer, and quotes just what would be released: the sealed note, or all its held answers, since one can't be stopped by itself. It can't be confirmed in its first second. If the note is edited, opened or replied to meanwhile, confirming marks nothing and says why. If it's taken back or removed, the question says that it has gone.
- Any other note is marked by one press, which is refused if the note has become held on its way.
- A facilitator can remove a note that they wrote, or one that's marked or opened. Removing an opened note hides its replies from both people, and it still counts for that week.
- The writer of a removed note sees the facilitator's reason, and can't edit or delete the note. A facilitator who didn't write it can put it back.
- If a note or a scene has changed since someone saw it, their decision about it isn't saved, and they can look and press again. Being opened counts as a change for a removal, but not for a one-press mark.

### When nobody can check a note
- Where the performer is the only facilitator who can sign in, the note and reply forms and the switch, on or off, say that no other facilitator is there. One who is switched off, or hasn't accepted their invitation, doesn't count. Anything that's held stays so until there is one, or the switch is turned off. The guide gives this exception too.
- There's no warning where the only facilitator who could check a note is its writer. If it's held, because they wrote it as a member, it holds up their later notes until they edit it or take it back, another facilitator marks it, or the switch is turned off. A held answer waits in the same way, though it can't be edited.

### What someone could work out
- A performer may guess an offer's writer from when it appears, since it isn't delayed: just after someone has commented, just as they open another of that writer's notes, or unread while their switch is on.
- A performer can tell that something is held if they reach the limit on replies while they see fewer than 50, or if an offer goes away when they turn the switch on or bring back an unread note.
- A writer gets no message when their note is set aside, but can tell if a later one of theirs is opened first. A facilitator sees how many are set aside, even if they wrote one. The page tells the performer both things.
- A facilitator could read the sealed notes on their own scene by inviting a second account and promoting it.

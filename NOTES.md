# Notes

## Open questions
There are none.

## Decided
The owner has settled these, which the brief left open.

1. **Is an allowance for a scene, or for a person?** For a person. All of a performer's scenes share one allowance and one line of offers, so a second scene never doubles the criticism.
2. **Does last week's number stand?** No. Each Monday it's none, until the performer chooses again.
3. **Does "one per writer" limit writing, or showing?** Showing. A writer may have several notes waiting, and only their oldest can appear. Writers take turns, as the rules below say.
4. **Does an offer say who wrote it?** No, since it's "labeled only with its subject". The name is inside.
5. **Who reads a note once it's open?** The performer, its writer and the facilitators. It never goes to the group.
6. **What if a facilitator performs?** On their own scenes they're a performer like any other, so notes stay sealed from them, and only another facilitator can read or remove those. This is the one exception to "reads everything". With only one facilitator, nobody checks those notes, and the guide and the note and reply forms say so. It rests on trust, since they could invite a second account of their own and promote it.
7. **What if a facilitator wrote the note?** They can read it and its replies, and remove it. Only another facilitator can mark it as read or put it back.
8. **Should an offer be held back, to hide when it was written?** No. The performer is sent no time, but one who has room and is watching sees the offer arrive, and might guess its writer from who has just commented.
9. **Should a writer be unable to work out that their note was set aside?** No. They can work it out if a later note of theirs is opened first. A facilitator sees how many are set aside, even if they wrote one. The page tells the performer both things. Hiding it would mean holding back that writer's later notes too, and dropping three columns from Week.
10. **Should a facilitator be able to take down a scene?** Yes, if it's someone else's. They give a reason, and can put it back as it was.
11. **May two people have the same name?** No, unless they already do.
12. **Are the limits below high enough?** Yes. They stop one member from making a screen too large to load.
13. **Does a facilitator who hasn't accepted their invitation count as there to check a note?** No, since they can't sign in yet. So the forms and the switch still give the warning.
14. **Should the forms also warn when the only facilitator who could check a note is its writer?** No. They say that the facilitator can read it, though it's in nobody's "To read" tray.
15. **Is the thread frozen while a scene is down?** It takes nothing new, but those who can see it can delete comments as usual. That includes its performer.
16. **Are a facilitator's own words held for a performer who has their notes read first?** No, or a sole facilitator's would never arrive. A watchful performer might guess a writer from that.
17. **Does turning the switch off release a held answer whose note is removed just then?** Yes, since it releases "every" one. So if the performer turns it on again and the note is then put back, they see that answer, though nobody marked it as read. Whoever puts the note back has the answer in front of them, with no "Held" label.
18. **What if the only facilitator who could read a held note is its writer?** That happens if they wrote it as a member, or before there was a switch. It stays held, and holds up their later notes, until they edit it or take it back, another facilitator marks it, or the switch is turned off. They see its "Held" label in From me and Sealed. The switch gives no warning, since that would say that something is held. A held answer waits in the same way, though it can't be edited.
19. **Should a held answer end "Waiting", and move its note up in For me, as soon as it's sent?** No, since that would tell the performer that an answer is held. They see "Waiting for Bo to answer" until it's released, although Bo has answered and his count has gone. Then the order goes by when he sent it, so the note may not come to the top.
20. **Do held answers count toward the 50 replies?** Yes. So a performer who reaches the limit while they can see fewer than 50 could work out that something is held, without trying to reply.
21. **Can a mark be undone?** No. A held note is asked about first, and any note can still be removed.
22. **Can a facilitator stop just one answer?** No. Marking releases all of a note's held answers, and removing takes away the whole note.
23. **Does the switch cover the thread?** No. A comment appears at once, its performer can't delete it, and nothing on the desk points to it.
24. **Does setting an offer aside send its writer to the back?** No. Their next note can take its place, so one writer's many notes may all come before another's.
25. **Does anything change for other people when an account is switched off?** No. A performer still sees "Waiting for Bo to answer", and the scenes of someone who has left still show their number and take notes, unless they're taken down.
26. **Are names that only look alike refused?** No. The rules below say which count as different.
27. **Should a performer be unable to guess a writer from when an offer appears?** No. That follows from "one per writer", as the rules below say.
28. **Is a facilitator told when an invitation's mail couldn't be sent?** No. Only the server's log says so.
29. **Is everyone who has no number for the week reminded?** No. Scenes reminds only someone who has an open scene on the page that they're looking at.

## Rules that always hold
A visitor sees nothing but the sign-in form. A member reads the scenes that aren't down and their threads, shares scenes, and writes to other performers. A facilitator also reads the notes, removes what's unkind, and invites people.

- Nobody gets in without a facilitator's invitation.
- An invitation never changes or replaces one made under another name.
- Nobody writes in someone else's name.
- Only facilitators change names, so that nobody can pass for someone else.
- Nobody is given a name that another account has, even an invited or switched-off one.
- A scene that's closed or down takes no new comments or notes.
- Only its performer changes a scene, and only they say how many notes they can take.
- Only a facilitator takes a scene down or puts it back, and never their own. While it's down, its performer can't change it.
- A scene that's down shows its words, its thread and the reason only to its performer and the facilitators.
- Back and Forward never show someone a note or a scene that was hidden from them while their page was connected, even for a moment.
- What stayed with someone appears at once, to the whole workshop, and uses no allowance.
- A sealed note can be read only by its writer and the facilitators.
- Until they open it, a performer sees only a note's subject, and which scene it's about. Nothing that they're sent says who wrote it or when.
- Offers appear one per writer, in the order received.
- Opening one offer never makes another disappear.
- A performer never sees more offers than they have allowance left this week, and isn't told whether more are waiting.
- Only the performer opens a note, and only while it's on offer.
- Nobody opens more notes in a week than they said they could take.
- Only its writer edits a note or takes it back. Once it's opened, nobody can, and it's never sealed again.
- Only the performer starts a conversation about a note, after opening it. Its writer can answer once each time that the performer asks them to, so replies are no way round the allowance.
- Only a facilitator removes a note. A removed note is never offered, opened or shown to the performer, and nor is the reason.
- A facilitator never puts back a note that they wrote, or marks it as read, even if they're the only one.
- While their switch, "Have a facilitator read my notes first", is on, a performer never opens a member's note, or receives a member's new answer, unless a facilitator has marked those very words as read.
- A note that a facilitator sees as "Held" is only marked as read once they confirm.
- Nothing that a performer is sent says whether anything is held, apart from reaching the limit on replies.
- Only the performer changes their switch, and no other member can see it.
- Turning the switch on never hides an opened note, or an answer that had already reached the performer. Nor does a later reply.
- The count beside From me is exactly the number of notes that its owner could answer right now.
- From me lists every note that someone wrote, and For me every one that they've opened and that isn't removed, once each.

## Other rules that someone would notice
- A week runs from Monday to Sunday, in the workshop's time zone. That's UTC until a facilitator sets it. Once anyone has chosen an allowance, the zone can't be changed during the hours when that would change the week.
- An allowance is from 0 to 9, and can go up or down at any time. The group sees the number. Only the performer and the facilitators see how much of it has been used.
- One person can share 20 scenes in a day (by UTC), and have 200 comments and 100 notes on one scene. A note takes 50 replies in all.
- A subject is picked from a list, so that a label can't carry an opinion.
- Nobody offers a note on their own scene.
- Each writer's oldest waiting note is their only candidate. Its turn dates from the later of its being received, and that performer's last opening of a note from that writer, in any week. The earliest turns fill the allowance that's left.
- Turns go by the order of events, and not by the clock. An opening counts even if its note is then removed, but not if it was saved before there were turns.
- A performer may guess an offer's writer when it appears just as they open another note. If they had room for it all along, it's likely to be from that note's writer.
- A performer can set an offer aside, which uses no allowance and lets the next one in. Its writer gets no message, but see decision 9. Setting it aside and bringing it back don't move its turn.
- An edited note keeps its place, and goes back on the facilitators' list to read.
- Everyone has the switch, wherever they pick their weekly number. It starts off, is saved as soon as it's pressed, covers all their scenes, and stays as they leave it from week to week.
- While it's on, a member's sealed note to them is held until it's marked as read, even one that was already waiting or set aside. Earlier marks count. Any edit holds it again, and putting back a removed note doesn't mark it.
- A held note isn't offered, can't be opened or set aside, and takes no room. If it's its writer's oldest waiting note, they have no offer. It keeps its turn, so once it's read it may take the place of an offer with a later one.
- A member's answer that's sent while the switch is on is kept from the performer until its note is marked as read, and then appears in the order sent. Its writer sees it as usual. It uses up the welcome and counts toward the 50 replies, and the performer can still reply.
- Turning the switch off releases every held note and answer. Turning it on again holds the sealed notes that are still unread, but not those answers.
- Words are a facilitator's if their writer was one when they last wrote or edited them. A note that was saved before there was a switch counts as a member's. A facilitator's words still go to the other facilitators' "To read" trays.
- The switch says that a facilitator's words aren't held. On or off, it also says if no other facilitator is there to read the performer's notes, which then stay held until there is one.
- While the switch is on, the performer is told, beside it and above a note that they've opened, that notes and answers appear once they've been read.
- "To read" begins with the notes that are held or have a held answer, oldest note first. The rest follow, newest first. Those notes are labeled "Held" wherever a facilitator who isn't their performer sees them, unless they're removed. So is each held answer, for just those people.
- On a note that's labeled "Held", "Mark as read" asks first. The question names the writer and the performer, and quotes just what would be released: the sealed note, or each held answer. It can't be confirmed in its first second, in case a second press lands on that button. If the note is edited, opened or replied to meanwhile, confirming marks nothing and says why. If it's taken back or removed, the question says that it has gone.
- Any other note is marked by one press, which is refused if the note has become held on its way.
- Week shows whether each other person's switch is on, and so also lists someone who has turned it on but hasn't shared a scene. A held note counts there as waiting behind.
- A writer can answer a note while the last reply is the performer's and asks for an answer, unless the note is removed or has 50 replies. The count beside From me isn't shown at zero.
- From me begins with the notes that the writer can answer. Each group is newest first, by a note's last reply, or by when it was offered if the writer sees no replies.
- Under a note's replies, its performer sees "Waiting for Bo to answer" from when they ask until his answer reaches them, they reply without asking, or the note has 50 replies. They see "Bo has answered" from when an answer reaches them until they next reply, even if it was held and appears above a later reply of theirs. Where both apply, they see only "Waiting". An answer that an earlier version of the app released only has its line if it's the last reply. Nobody else gets either line.
- At 50 replies, counting held answers, a note's performer and its writer see "This conversation has reached its limit." in place of Reply and "Ann would like an answer.", unless it's removed. A reply that's being written then closes, and its words are quoted in a notice.
- For me is newest first, by the later of a note's opening and the sending of the last reply that the performer can see. In a tie, the note that was opened later comes first, and then the one that was received later.
- That count, those lines and those orders change without a reload, and a new week changes none of them.
- Back and Forward wait for the server, as a link does. With no connection they say so, and the screen appears once it returns. A browser's tab calls a scene "Ann's scene", since its history would keep the title.
- A scene has a link to its sealed notes just under its heading, on a screen of any size.
- A facilitator can remove an opened note too, which hides its replies from both people. It still counts for that week.
- The writer of a removed note sees the facilitator's reason, and can't edit or delete the note. A facilitator who didn't write it can put it back.
- A facilitator can read and remove a note that they wrote, but it isn't in their own "To read" tray or count.
- If a note or a scene has changed since someone saw it, their decision about it isn't saved, and they can look and press again. For a removal, being opened counts as a change.
- A comment in a thread can be deleted by its writer or a facilitator, so long as they can see the scene.
- For anyone who can't see it, a scene that's down isn't listed or found, and their notes on it give its title as "A scene that was taken down". Notes that were already offered, and their replies, carry on as before.
- A note that was offered before its scene closed can still be opened. Scenes aren't deleted.
- Where the performer is the only facilitator whose account is on, the note and reply forms say that no other facilitator is there to check it.
- Someone whose account is switched off can't sign in, and what they wrote stays.
- Names are compared without letter case or spaces at either end, and a refusal suggests adding an initial. People who already share a name keep it, and can be invited again under it.
- Some names that look alike count as different: those that differ in the spaces between words ("Jo B" with one space or two), by an invisible character, by an accent, by a letter from another alphabet (a Cyrillic А for A), or in the case of a Turkish İ or ı ("Işık" and "IŞIK", or "İpek" and "ipek"). An accented letter is the same however it was typed.
- A facilitator who is added at start-up is called "Facilitator", or "Facilitator 2" and so on if that's taken.
- Everyone is invited as a member, and can be made a facilitator afterwards.
- An invitation to an address that has one waiting under another name is refused, even if that one has expired. The refusal says whose it is, and that it can be withdrawn. Inviting again under the same name sends a new link and keeps the role.

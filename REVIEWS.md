# Reviews

## 2027-01-08, of 050f3bb
Two small bugs. I found no lost data, no panic, and no way for a member to read a sealed note or pass an allowance.

I tried the built server by HTTP and in Chromium, at desktop and phone sizes: a stranger, repeats, double clicks, two callers at once, kills and restarts, odd names, zones and addresses, typing through a reload, Back and someone else's change, signing out on a shared device, and what a performer's page receives while something is held. In four runs of 700 random steps, the offers, the counts, the lines and both orders matched a model of my own. A scene with 1,000 notes and 2,000 comments, all of full length, was drawn in 3 seconds. A page left open into Monday was tried only in simulation.

Below, Fay is the only facilitator, Ann performs, and "the switch" is "Have a facilitator read my notes first".

### Bugs
1. **An answer can reach a performer with no "has answered".**
   - Input: Ann opens Bo's note, turns the switch on, and asks "Which part?". Bo answers, which is held. Seeing nothing, Ann replies "Hello?" without asking. Fay marks the note as read.
   - Right answer: "Bo has answered". NOTES.md says that she sees it "from when his answer reaches them until they reply again", and she hasn't replied since it reached her.
   - What it did: it put the answer above "Hello?", with no line, so it's easy to miss. A test in src/whose_turn.tests expects that, and the ticket's "from when he sends it" allows it, so the owner may prefer to change the rule.
2. **Two people can be given the same Turkish name.**
   - Input: under People, Fay invites "Işık" and then "IŞIK", or "İpek" and then "ipek".
   - Right answer: the second is refused, since NOTES.md says that "names are compared without letter case".
   - What it did: it invited both.

### For the owner to decide
I saw each of these. The rules allow them or don't say, but they could hurt someone.
1. **Should a mark be undoable?** With Bo's and Cy's notes held, two clicks on "Mark as read" 0.6 seconds apart marked both, since Cy's moved under the pointer. Ann was offered a note that nobody had read, and it left "To read". Clicks 0.3 seconds apart marked one.
2. **Should a facilitator be able to stop just an answer?** Bo's cruel answer is held, Ann asks again, and his kind one is held too. Marking releases both, and removing takes away the note that Ann opened. Doing neither leaves her at "Waiting for Bo to answer".
3. **Should the switch cover the thread?** With it on, Bo's comment "You were awful" reached Ann at once. She can't delete it, and nothing on Fay's desk points to it.
4. **Should setting an offer aside send its writer to the back?** Bo offered 100 notes and then Cy one. Ann, who takes 1, had to set aside all 100 before she saw Cy's.
5. **Should the page say that no answer can come?** At 50 replies Bo still sees Reply and "Ann would like an answer.", and is only refused once he has written it. If his account is switched off, Ann still sees "Waiting for Bo to answer".
6. **Should inviting an address again under another name ask first?** Fay invited Kim and then Lee at one shared address. Lee replaced Kim with no warning, and Kim's link stopped working. Where Kim had been made a facilitator, Lee was one.
7. **Should names that look the same be refused?** "Jo B" was accepted beside the same name with two spaces, and the page draws them alike. So was "Ann" with an invisible character after it.

These gaps are already in NOTES.md or README.md, and are as they say:
- A sole facilitator read a sealed note on her own scene by promoting a second account (decision 6). Her own note passed Ann's switch, and was in nobody's "To read" (14 and 16).
- An unread answer reached Ann with the switch on, after she turned it off and on while its note was removed (17). A held note whose writer became the only facilitator was in nobody's "To read" (18).
- Bo can tell that his note was set aside when a later one is opened (9). Ann can tell that something is held when an offer goes as she turns the switch on, or "Waiting" goes at 49 replies.
- A sealed note's words were readable in the data folder, as were those of one taken back, until a restart.

## 2027-01-08, of 2e69312
A second look at the same code, where the review above didn't go. One small bug. Again I found no lost data, no panic, and no way for a member to read a sealed note or pass an allowance.

- **On the built server:** upgrading data from three earlier releases and going back, data files cut short, a write that fails for lack of room, a second server on the same folder, restarts with other values of ADMIN_EMAIL, a mail relay that refuses, defers or is down through a crash, old invitation and reset links, and 1,200 reads just after a demotion. With 26,600 notes, no call that I timed took a second.
- **In Chromium:** marking, editing and removing notes that hold control characters or markup, a note or a person changing under an open dialog, a session ending over a draft or a dialog, a deploy during typing, a stalled server, a slow or lost connection, 134 people, and a dark screen 320 pixels wide.
- **Not tried:** the Dockerfile and out/backup, since `stet deploy docker` needs a tool that this toolchain lacks.

Fay, Ann and the switch are as above.

### Bugs
1. **Back shows a performer a note that has been removed.**
   - Input: Ann has opened Bo's note. She goes to For me, and then to Scenes. Fay removes the note. Five seconds later, Ann loses her connection, and then presses the browser's Back.
   - Right answer: the note isn't shown. NOTES.md says that a removed note is "never offered, opened or shown to the performer", and her page was connected when it was removed.
   - What it did: it showed the whole note, with its Reply button, and still did 20 seconds later, beside "This page couldn't be brought up to date". If she stays connected, it shows for about a tenth of a second. Back likewise showed Bo, for a moment, the thread of a scene that had been taken down. In each case they had seen those words before.

### For the owner to decide
I saw each of these. The rules allow them or don't say, but they could hurt someone.
1. **Should a performer be able to tell who wrote a sealed note from when it appears?** Bo offered Pacing and Voice, and Cy offered Staging. Ann, who takes 9, saw Pacing and Staging. She opened Pacing, which was Bo's, and Voice appeared at once. She had room for it all along, so it's Bo's too, unless it arrived in that instant. This follows from "one per writer", but decisions 4 and 8 don't mention it, and the form tells Bo that she "sees only the subject, until they open it".
2. **Should a facilitator be warned when the note that they're reading is replaced?** With the switch on, Fay had Bo's "That pause was the best bit" on her desk. He took it back and offered "That pause was the worst bit", which took its place. She pressed "Mark as read" 1.5 seconds later, and it was offered to Ann. When he made the same change by editing, her press was stopped and she was told why.
3. **Should a facilitator be told that an invitation couldn't be sent?** The relay refused one address as unknown, and couldn't take josé@example.com. Both invitations were accepted like any other, and only the server's log said that the mail had been given up.
4. **Should the scenes of someone who has left still take notes?** After Fay switched off Ann's account, her scene still said "Ann can take 3 notes this week", and Bo was told "It's up to Ann whether to open it". Fay can't close the scene, but only take it down.
5. **Should everyone who has no number for the week be reminded?** Di had a note waiting and no number. "You haven't said how many notes you can take this week" went from Scenes when she closed her thread, and also when 24 newer scenes pushed hers off the first page. Until she thinks to pick one, she's offered nothing, and has no count beside For me.

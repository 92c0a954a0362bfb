# May I Give a Note

A drama workshop's discussion space, where an opinion about someone's performance stays sealed until they ask to hear it. A performer shares a scene and says how many notes they can take this week. Others post what stayed with them, or offer a sealed note that shows only its subject. The performer opens the ones that they want, and can reply. If they ask for an answer, the writer gets a count beside From me, and the performer sees whether it has come. A facilitator reads the notes at their desk, and can remove an unkind one, or take down an unkind scene. A performer can turn on a switch to have a facilitator read their notes first, which holds members' notes and answers until the facilitator has confirmed what they're releasing. NOTES.md has the rules.

    ADMIN_EMAIL=you@example.com ADMIN_PASSWORD=… stet run --watch    # http://127.0.0.1:8081
    stet test
    stet prove

Those settings add the first facilitator. The server starts without them, but nobody can sign in, since the workshop is by invitation. Once you're in, choose People from your menu to give yourself a name and invite the others, and set the time zone under Week. Each person needs an email address. `stet run` prints the mail instead of sending it. It and the tests need Node 22.15 or later.

## What's proved
No call to the server can break these, and they're checked again on every save:
- An opened note is never edited, deleted or sealed again. A facilitator can still remove it, which hides it from the performer.
- Only its writer edits a note or takes it back, and not while it's removed. A note and its words are saved together and deleted together.
- Only the performer opens a note, and only one that's on offer. Only they set one aside, change their scene, choose their allowance or change their switch.
- Opening a note never takes a performer past that week's allowance.
- A writer replies only to an opened note, and only once each time that the performer allows it.
- While a performer's switch is on, they don't open a note or set it aside unless it's marked as read, or its writer was a facilitator when they last wrote or edited it.
- Only a facilitator marks a note as read, and new words, a new subject or a reply undo the mark. It's also proved that the mark is refused unless the subject, the words and the number of replies match those that the facilitator's page sent with it.
- A member's answer that's sent while the switch is on is held, and stays so until its note is marked as read or the switch is turned off. Either of those releases it. No other reply is ever held, and none is held later or twice.
- Releasing an answer is remembered until its performer next replies, and no longer.
- Only a facilitator removes a note or puts it back, and never on their own scene. Nobody puts back a note that they wrote, or marks it as read.
- Only a facilitator takes a scene down or puts it back, and never their own. That changes nothing else about the scene, and its performer can't change it while it's down.
- Nobody is given a name that someone else has, whatever its letter case or the spaces at its ends. NOTES.md says which look-alike names count as different.
- Only a facilitator changes anyone's name, or the time zone. A change of zone leaves everyone the allowance that they had, though it can move the hour when the week ends.
- A scene that's closed or down takes no new comments or notes.
- Nobody shares more than 20 scenes in a day, or has more than 200 comments or 100 notes on a scene. A note takes no more than 50 replies.
- Nobody shares a scene, comments, offers a note or replies in someone else's name.

These are proved of single calls:
- The call behind a one-press "Mark as read" never releases a held note or answer. The call behind confirming is refused if the note has been removed since the question was asked. That the page asks before making that call, and quotes just what's held, is only tested.
- An invitation never changes the name on an existing account, apart from its letter case, the spaces at its ends or how an accent was typed. That a refused one leaves the other's role and link alone, and sends no mail, is only tested.

These are proved of the offers that a performer is sent:
- They're each writer's oldest waiting note, in the order received, and no more of them than the allowance that's left. No offer is someone else's, held, opened, removed or set aside.
- A writer is only left out if that note is held, or there's no room and the others have waited longer. A wait dates from when the note was received, or from when the performer last opened one of that writer's notes, if that was later.
- What's left is this week's allowance, less every note that they've opened this week, even one that was then removed. The week begins on Monday in the workshop's time zone.
- An offer has only a subject, a scene and a code. That the code tells nothing of the note's time or writer is only tested.

Those proofs take the saved order of events as right. Three rules about that order aren't proved, but are checked on every save: a new note goes to the back of the queue, an opening sends its writer there, and opening one offer never makes another disappear.

These are proved of reading notes:
- A note's words can be read by just these people: its writer, a facilitator who isn't its performer, and the performer once it's opened and unless it's removed.
- The same people can read its replies, except that the performer can't read a held answer. Once the note is removed, only a facilitator who isn't its performer can.
- For anyone who may not read a note, its words make no difference to the notes, offers and desk trays that they're sent. Nor can they test a guess at those words by editing the note or taking it back, or by the check that comes before a facilitator's decision. src/privacy.stet lists those calls, and a new one isn't covered until it's added there.
- A note is only sent with the label "Held" to a facilitator who isn't its performer, and an answer only has that label if its note does. For a member, changing someone else's switch and nothing more makes no difference to the notes and offers that they're sent. That a writer can't tell from their held answer, or by another route, is only tested.

These are proved of which notes the server lists. That each comes with the right words and names, and all its replies, is only tested, as is that the page draws them.
- From me has every note that someone wrote, For me every one that they've opened and that isn't removed, and a scene every one on it that they may read. From me and For me have no others, and none twice.
- From me begins with the notes that its owner can answer. The rest of its order, and For me's, are only tested.
- Every note, apart from those on a facilitator's own scenes, is on a page of their Sealed, Opened or Removed tray. One that they didn't write is also in "To read" until it's marked as read or removed. Which of the three trays it's in, the order of "To read", which notes and answers are labeled "Held", and the count beside Desk are only tested.

These are proved of whose turn it is to reply:
- The count that's sent for From me is the number of its owner's notes on which the server would accept their answer.
- Only a note's performer is told "Waiting for Bo to answer" or "Bo has answered". They're never told the first at 50 replies, and are only told the second if the last reply is the writer's and isn't held, or an answer has been released since they last replied. After such a release they always get one of the two. Otherwise, that each appears just when it should is only tested.
- A note is sent as one that can be replied to just when the server would accept that reader's reply. It's sent as having reached its limit just when it has 50 replies and isn't removed, and only to its performer and its writer.
- A held answer doesn't change which of those the server picks, unless it's the 50th reply. That the performer is sent that pick unchanged, and that a held answer doesn't move its note in For me, are only tested.

For anyone but its performer and the facilitators, it's proved that a scene that's down isn't in the list, that it and its thread are refused, and that a note on it doesn't give its title. That no other route gives away its words or the reason is only tested.

And these requests are proved to be accepted: offering a note on someone else's scene that isn't closed or down, opening a note that's on offer, and replying in turn, all within the limits above. That the three checks on order never then refuse an offer or an opening is only tested.

The proofs trust Stet's store and its time zones, and that signing in finds the right person. They say nothing of how long a call takes, or of one that panics or meets a failing disk. The first list is about changes, so it doesn't vouch for rows that an earlier release saved.

## What's only tested
Everything else is, including the whole page, Back and Forward, the rest of invitations, signing in, who can become a facilitator, the warning that nobody is there to check a note, and that the other requests work. src/model.tests compares the offers with a plain model, src/conversation_model.tests does that for the count, the lines and the two orders, src/lists.tests reads every list of notes off the page, src/going_back.tests presses Back and Forward after each way of hiding something, and src/races.tests has people acting at once and a crash. test/flood.py, which needs Python 3, has one member post all that the built server will take.

src/secrets.tests searches the routes for leaks of the other secrets: who wrote a sealed note and when, whether more are waiting, what's been set aside or replied to, how much allowance has been used, a removed note and its reason, a scene that's down, a performer's switch, and whether a note or an answer is held. Where the secret is kept from a performer, it tries both a member and a facilitator. Where it's kept from a writer, it tries only a member with one or two notes. NOTES.md says what someone could still work out.

The store's files aren't encrypted, so whoever runs the server could read a sealed note, even for a while after it's taken back. Nothing stops a criticism being typed into the open thread, though a facilitator can delete it.

## What can stay on a screen that's offline
A page that has lost its connection, or is in a hidden tab, hears of no changes. So the screen that it was showing stays as it was, with any question that's open over it, even if a note on it is then removed or taken back, its scene is taken down, or its reader stops being a facilitator. That lasts until the page catches up, which it does by itself once it's connected and in view, or until they leave that screen. It says when it couldn't be brought up to date, though that can take about 40 seconds.

No other screen comes back. Back and Forward wait for the server as a link does, and say so if it can't be reached. The browser's history keeps each screen's address and the name on its tab, such as "Ann's scene" or "A note from Bo", but no scene's title and no note's subject or words. What someone has typed and not sent can stay on their device until they sign out.

## Reading the code
Start with src/state.stet for the data, src/rules.stet for how it may change, src/access.stet for who may see and do what, and src/offer_rule.stet for which notes are offered, which src/line.stet works out. The rest of src/ is what the screens in site/src/ call.

The page uses Stet's look, data tables, dialogs, menus, tabs and toasts. It leaves out the combobox, since a note's eleven subjects are easier to pick when they're all in view, and the time zone comes from the facilitator's device.

## Putting it online
Stet's pages are experimental.

For a hosting service, run `stet release --verify --target x86_64-linux-gnu` and then `stet deploy docker`, which adds a Dockerfile and out/backup. Ship everything in out/, and give it these settings. `stet doc DEPLOY BACKUPS` has the rest.
- HOST=0.0.0.0 serves other machines, and PORT is 8080 by default. HOSTS lists the names that people call it by, separated by commas, such as notes.example.com or a router's nas.lan or nas.fritz.box. The server refuses any other, apart from an address or a local name such as localhost.
- STET_BEHIND_PROXY=https says that a proxy in front of it handles TLS. With no proxy, as on a local network, set it to `none`. Passwords and cookies then travel unencrypted.
- DATA is the folder that it saves in, which has to be on a disk that lasts. After the first start, set DATA_THERE=1, so that it won't start empty if that disk is missing. Back it up with `out/backup --from FOLDER --to NEW_FOLDER`, and never with cp.
- ADMIN_EMAIL and ADMIN_PASSWORD add a facilitator. Use an address that's yours, since its mail can reset the password. If no facilitator can sign in, a new address adds another. Facilitators can demote each other, or switch off each other's accounts.
- SMTP is the mail relay's HOST:PORT, and SMTP_LOGIN is user:password@HOST if it needs a login. MAIL_FROM is the sender's address, and SITE_URL is where a mail's links lead.

Back up before you upgrade, since an older release won't start on data that it would lose. Forcing it to drop `takedown_reason` would put back every scene that's down, and dropping `read_first` or `held_answers` would release what's held. Dropping `has_released_answer` would only lose some "has answered" lines.

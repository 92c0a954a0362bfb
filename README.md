# May I Give a Note

This is a web app for a drama workshop, where an opinion about someone's performance stays sealed until they ask to hear it.

A performer shares a scene, and says how many notes they can take this week. Others post what stayed with them, which appears at once, or offer a sealed note that shows only its subject. The performer opens the notes that they want, and can reply. A facilitator reads the notes, and can remove an unkind one. A performer can also turn on a switch that holds members' notes and answers until a facilitator has read them.

SPEC.md is the owner's brief, and NOTES.md has the rest of the rules.

## Trying it
You need Stet, and Node 22.15 or later. Run this in the project's folder, and leave it running:

    ADMIN_EMAIL=fay@example.com ADMIN_PASSWORD=a-long-password stet run

Those settings add the first facilitator, Fay. Everyone else joins by invitation. Wait until the server has been built and prints `ready 8080`.

1. Open http://127.0.0.1:8080, and sign in as `fay@example.com` with the password `a-long-password`.
2. Choose **People** from the menu at the top right. Enter the name `Ann` and the email `ann@example.com`, and press **Invite**.
3. The server prints the invitation in your terminal instead of mailing it. Copy its link, which begins with `http://127.0.0.1:8080/reset#`, without the quotation marks around it. Open that in a private window, so that Fay stays signed in.
4. In that window, enter `another-long-password`, and press **Set password** and then **Sign in with it**. Sign in as `ann@example.com`.
5. As Ann, press **Share a scene**. Name it `The Visit`, pick **3** as the number of notes that she can take, and press **Share it**.
6. As Fay, go to **Scenes** and open **The Visit**. Pick **Pacing**, write `Slow down.` as your note, and press **Seal and offer**.
7. Under **Sealed notes**, Ann's window now has an envelope that says "Pacing", with no name and none of the words. Press **Open** and then **Yes, open it** to read the note.

The note is from "Facilitator" until Fay changes her name under **People**. She sets the workshop's time zone under **Week**. Ctrl-C stops the server, and what you entered stays in the folder data/.

## What's proved
Stet's prover shows that these hold, whatever the server is sent. The first four are the brief's rules.

- **A sealed note's words can be read only by its writer and the facilitators,** and never by its performer, even one who is a facilitator. They make no difference to the notes, offers and trays that anyone else is sent. That covers the calls in src/privacy.stet, so a new call has to be added there.
- **An opened note is never edited,** deleted or sealed again. Until then, only its writer can edit it or take it back.
- **Offers come one per writer, in the order received,** and there are never more than the allowance that's left this week. Each has only a subject, a scene and a code. Only the performer opens one, and never past their allowance.
- **Only a facilitator removes a note,** and never on their own scene. Its performer is then neither offered it nor able to read it.
- A writer can answer only once each time that the performer asks.
- While the switch is on, a performer can't open a member's note, or read a member's new answer, until a facilitator has marked it as read. New words undo the mark.
- Nobody writes in someone else's name, is given a name that's taken, or adds more than the limits in src/limits.stet allow.
- A scene that's closed or down takes no new comments or notes. One that's down is listed and shown only to its performer and the facilitators.
- The server does accept each note, opening and reply that the rules allow.
- No note goes missing. It's in its writer's From me, in the desk's trays for every facilitator but its performer, and in For me once it's opened and unless it's removed.

The proofs trust Stet's store, its time zones, and that signing in finds the right person. They say nothing of speed, of a call that panics or meets a failing disk, or of rows that an earlier release saved. src/rulebook.stet and the `claim` lines in src/ give the exact terms, and some smaller guarantees.

## What's only tested
Three rules about the order of events are checked on every save, but aren't proved: a new note goes to the back of the line, an opening sends its writer there, and opening one offer never makes another disappear. The proofs above take that order as right, and assume that those checks refuse nothing.

Everything else rests on tests, including:
- the whole page, with Back and Forward and the question before a held note is released;
- signing in, roles, and most of how invitations work;
- that a listed note comes with the right words, names and replies, and most of how lists are ordered and sorted into trays;
- that no other route gives away a secret, such as who wrote a sealed note, whether more are waiting, or whether anything is held;
- people acting at once, a crash, and one member posting all that the server will take.

NOTES.md says what someone could still work out. The store's files aren't encrypted, so whoever runs the server could read a sealed note, even for a while after it's taken back. Nothing stops a criticism being typed into the open thread, though a facilitator can delete it.

To check all of this, run the two commands below, which take about ten minutes. The scripts need Python 3, and use Chromium if it's there.

    stet prove --thorough
    stet test --thorough --scripts

## What can stay on a screen that's offline
A page that has lost its connection, or is in a hidden tab, hears of no changes. So the screen that it was showing stays as it was, with any question that's open over it, even if a note on it is then removed or taken back, its scene is taken down, or its reader stops being a facilitator. That lasts until the page catches up, which it does by itself once it's connected and in view, or until they leave that screen. It says when it couldn't be brought up to date, though that can take about 40 seconds.

No other screen comes back. Back and Forward wait for the server as a link does, and say so if it can't be reached. The browser's history keeps each screen's address and the name on its tab, such as "Ann's scene" or "A note from Bo", but no scene's title and no note's subject or words. What someone has typed and not sent can stay on their device until they sign out.

## Reading the code
The server is in src/, and the page is in site/src/. Start with these files:
- src/state.stet has the saved data.
- src/rulebook.stet lists the rules for changing it, and src/rules.stet works each one out.
- src/access.stet says who may see and do what.
- src/offer_rule.stet states which notes are offered, and src/line.stet chooses them.

Most of the rest of src/ is what the screens call. Each .tests file there is named for the code or the subject that it checks. src/model.tests and src/conversation_model.tests compare the server with plain models, and src/secrets.tests searches its routes for leaks.

The page uses Stet's look, data tables, dialogs, menus, tabs and toasts. It leaves out the combobox, since a note's eleven subjects are easier to pick when they're all in view, and the time zone comes from the facilitator's device.

## Putting it online
Stet's pages are experimental.

For a hosting service, run `stet release --verify --target x86_64-linux-gnu` and then `stet deploy docker`, which adds a Dockerfile and out/backup. Ship everything in out/, and give it these settings. `stet doc DEPLOY BACKUPS` has the rest.
- HOST=0.0.0.0 serves other machines, and PORT is 8080 by default. HOSTS lists the names that people call it by, separated by commas, such as notes.example.com or a router's nas.lan or nas.fritz.box. The server refuses any other, apart from an address or a local name such as localhost.
- STET_BEHIND_PROXY=https says that a proxy in front of it handles TLS. With no proxy, as on a local network, set it to `none`. Passwords and cookies then travel unencrypted.
- DATA is the folder that it saves in, which has to be on a disk that lasts. After the first start, set DATA_THERE=1, so that it won't start empty if that disk is missing. Back it up with `out/backup --from FOLDER --to NEW_FOLDER`, and never with cp.
- ADMIN_EMAIL and ADMIN_PASSWORD add a facilitator. Use an address that's yours, since its mail can reset the password. If no facilitator can sign in, a new address adds another. Facilitators can demote each other, or switch off each other's accounts.
- SMTP is the mail relay's HOST:PORT, and SMTP_LOGIN is user:password@HOST if it needs a login. MAIL_FROM is the sender's address, and SITE_URL is where a mail's links lead.

Back up before you upgrade, since an older release won't start on data that it would lose. Forcing it to drop `takedown_reason` would put back every scene that's down, and dropping `read_first` or `held_answers` would release what's held. Dropping `has_released_answer` would only lose some "has answered" lines.

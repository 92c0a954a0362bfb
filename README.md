# May I Give a Note

A drama workshop's discussion space, where an opinion about someone's performance stays sealed until they ask to hear it. A performer shares a scene and says how many notes they can take this week. Others post what stayed with them, or offer a sealed note that shows only its subject. The performer opens the ones that they want, and can reply. A facilitator reads the notes at their desk, and can remove an unkind one. NOTES.md has the rules, and the questions that the brief left open.

    ADMIN_EMAIL=you@example.com ADMIN_PASSWORD=… stet run --watch    # http://127.0.0.1:8081
    stet test
    stet prove

Those settings add the first facilitator. The server starts without them, but nobody can sign in, since the workshop is by invitation. Once you're in, choose People from your menu to give yourself a name and invite the others, and set the time zone under Week. Each person needs an email address. `stet run` prints the mail instead of sending it. It and the tests need Node 22.15 or later.

## What's proved
No call to the server can break these, and they're checked again on every save:
- An opened note is never edited, deleted or sealed again.
- Only its writer edits a note or takes it back, and not once it's removed.
- Only the performer opens a note, and only one that's on offer. Only they set one aside, change their scene or choose their allowance.
- Opening a note never takes a performer past that week's allowance. Finding the week, and counting the notes that were opened in it, are only tested.
- A writer replies only to an opened note, and only once each time that the performer allows it.
- Only a facilitator removes a note or puts it back, and never on their own scene.
- Nobody shares a scene, comments, offers a note or replies in someone else's name.

These are proved of what people are shown:
- The function that reads a note's words gives them only to its writer, to a facilitator who isn't its performer, or to the performer once it's opened and unless it's removed. One other function can look inside private rows, and gives replies to nobody but the two people and facilitators. That no route passes on a copy is only tested.
- A performer is never offered more notes than they have allowance left, by that same count. Every offer is theirs, unopened and not removed, and no two are from one writer.
- From a line of waiting notes, the offers are each writer's oldest, in the line's order, with nobody skipped while there's room. That the line has every waiting note, in the order received, is only tested.

## What's only tested
Everything else is, including the whole page, invitations and signing in, and that what's allowed does work. src/secrets.tests searches the routes for leaks, src/model.tests compares the offers with a plain model, and src/races.tests has people acting at once and a crash.

The store's files aren't encrypted, so whoever runs the server could read a sealed note. Nothing stops a criticism being typed into the open thread, though a facilitator can delete it.

## Reading the code
Start with src/state.stet for the data, src/rules.stet for how it may change, src/access.stet for who may see and do what, and src/line.stet for which notes are offered. The rest of src/ is what the screens in site/src/ call.

The page uses Stet's look, data tables, dialogs, menus, tabs and toasts. It leaves out the combobox, since a note's eleven subjects are easier to pick when they're all in view, and the time zone comes from the facilitator's device.

## Putting it online
Stet's pages are experimental.

For a hosting service, run `stet release --verify --target x86_64-linux-gnu` and then `stet deploy docker`, which adds a Dockerfile and out/backup. Ship everything in out/, and give it these settings. `stet doc DEPLOY BACKUPS` has the rest.
- HOST=0.0.0.0 serves other machines, and PORT is 8080 by default. HOSTS lists the names that people call it by, separated by commas, such as notes.example.com or a router's nas.lan or nas.fritz.box. The server refuses any other, apart from an address or a local name such as localhost.
- STET_BEHIND_PROXY=https says that a proxy in front of it handles TLS. With no proxy, as on a local network, set it to `none`. Passwords and cookies then travel unencrypted.
- DATA is the folder that it saves in, which has to be on a disk that lasts. After the first start, set DATA_THERE=1, so that it won't start empty if that disk is missing. Back it up with `out/backup --from FOLDER --to NEW_FOLDER`, and never with cp.
- ADMIN_EMAIL and ADMIN_PASSWORD add a facilitator. Use an address that's yours, since its mail can reset the password. If no facilitator can sign in, a new address adds another. Facilitators can demote each other, or switch off each other's accounts.
- SMTP is the mail relay's HOST:PORT, and SMTP_LOGIN is user:password@HOST if it needs a login. MAIL_FROM is the sender's address, and SITE_URL is where a mail's links lead.

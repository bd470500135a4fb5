# Pick Up Where We Stopped

A lone recruiter's book of past finalists. Each opening lists the assessments that it needs, and interviewers record passes and failures. For a new opening, the book ranks earlier candidates by what they have left, and shows which assessments each can skip and how much time that saves. The recruiter also keeps contact details, offers, and who has agreed to be contacted again.

[NOTES.md](NOTES.md) has the rules, and the questions that the brief left open.

## Starting it
It's written in Stet. `stet run` and the tests need Node 22.15 or later, and some tests need Chromium.

    ADMIN_EMAIL=you@example.com ADMIN_PASSWORD='a long password' stet run --watch

Sign in at http://127.0.0.1:8081 with those, and you're the recruiter. Invite interviewers from Team, in the menu under your name. With no mail settings, `stet run` prints their links. A recruiter can give that role to someone else, and either can then demote or disable the other.

To check a change, run `stet prove --thorough` and `stet test --thorough --scripts`.

## What's proved
For any list of results (src/counting.stet, src/ranking.stet):
- An assessment can be skipped exactly when its latest result is a pass within the age limit. Nobody skips one that they failed on a later day, or on a pass that's dated in the future.
- Of the people given to the ranking, everyone who hasn't declined is in it, and nobody is below a person who has more left.

For the saved book (src/suggestions.stet, src/state.stet):
- A list of suggestions never has someone whose saved answer is "declined", and no change brings such a person into an opening.
- A result is entered or edited only by its author, and deleted only by its author or the recruiter.
- No result is given a date after today.
- Only the recruiter changes assessments, openings, candidates, who is in an opening, answers about contact, offers or the age limit.

The compiler also checks that contact details, answers and offers are opened only for the recruiter, or by the store's own rules.

## What's only tested
- Fetching the results and the limit for a ranking, finding today's date in São Paulo, leaving out people who were hired or are in the opening already, breaking ties, and paging. The ranking is also compared with a plain model, and run on 2,000 candidates.
- That the changes which should be allowed are saved, and just once, through lost replies, races and crashes.
- That no reply tells an interviewer or a visitor anything about contact details, answers or offers, and that only the recruiter manages the team.
- That no row refers to something that's gone. This is checked on every change too.
- Everything on the page.

## Reading the code
In src/, start with rows.stet and state.stet for what's saved, access.stet for who may see it, and counting.stet and ranking.stet for the idea. Most other files there export what the screens in site/src/ call.

The page uses Stet's look, data table, pagination, sortable list, combobox, dialogs, menus, toasts, tooltips, avatars and icons. It leaves out these parts:
- The data table, for the ranking, whose order is fixed and whose tiles have to wrap for any number of assessments.
- MultiSelect, for an opening's assessments, since its chips can't be reordered.
- Tabs, since the recruiter compares the people in an opening with the suggestions, and shortcuts, since there are only five main screens.

## Putting it online
Stet's pages are experimental.

For a hosting service, run `stet release --verify --target x86_64-linux-gnu` and then `stet deploy docker`, which adds a Dockerfile and out/backup. Ship everything in out/, and give it these settings. `stet doc DEPLOY BACKUPS` has the rest.
- HOST=0.0.0.0 serves other machines, and PORT is 8080 by default. HOSTS lists the names that people call it by, separated by commas, such as notes.example.com or a router's nas.lan or nas.fritz.box. The server refuses any other, apart from an address or a local name such as localhost.
- STET_BEHIND_PROXY=https says that a proxy in front of it handles TLS. With no proxy, as on a local network, set it to `none`. Passwords and cookies then travel unencrypted.
- DATA is the folder that it saves in, which has to be on a disk that lasts. After the first start, set DATA_THERE=1, so that it won't start empty if that disk is missing. Back it up with `out/backup --from FOLDER --to NEW_FOLDER`, and never with cp.
- ADMIN_EMAIL and ADMIN_PASSWORD add the recruiter. Use an address that's yours, since its mail can reset the password. If no recruiter can sign in, a new address adds another.
- SMTP is the mail relay's HOST:PORT, and SMTP_LOGIN is user:password@HOST if it needs a login. MAIL_FROM is the sender's address, and SITE_URL is where a mail's links lead.

# Pick Up Where We Stopped

A lone recruiter's book of past finalists. Each opening lists the assessments that it needs, and interviewers record passes and failures. For a new opening, the book ranks earlier candidates by what they have left, and shows which assessments each can skip and how much time that saves. The recruiter also keeps contact details, offers, and who has agreed to be contacted again.

[NOTES.md](NOTES.md) has the rules.

Someone who declined is recognized by their email address, even after they're erased or it's edited off their entry. **With no address, or a different one, they can't be recognized,** and a new entry for them is suggested, though an import also stops at the name of an entry that's Declined. The address is kept as a SHA-256 hash, which can't be read back, though the recruiter or anyone with the data folder can test a guess.

A result or an offer that's dated before 1 January 2000 is refused, as a mistyped year. **A slip to a later year isn't noticed,** such as 2007 for 2027, so a failure with that date would still give way to an earlier pass.

## Importing a spreadsheet
The recruiter can import past finalists and their results from a CSV file of up to 5 MB and 20,000 rows, by Import on Candidates. That screen explains the columns, and previews the file before anything is saved. An import has these limits:
- **People are matched by address alone.** Someone who is in the book with another address, or none, is added again. If just one of the two has declined, that's a problem instead, and the file can't be imported. **A name that's spelled differently isn't noticed,** even if it only lacks an accent.
- **Offers aren't imported,** so someone who was hired is suggested until the recruiter records theirs.
- **An old file brings back an erased person who hadn't declined,** since the book keeps nothing about them.
- **A correction only holds against a sheet if an import added that result.** An import skips what an earlier one added to the same entry, even if it has since been corrected or deleted. That doesn't cover results that were typed in, or imported before the book began to remember them, in January 2027. Nor does it follow a person to a second entry, as when their address has changed in the book and not in the sheet, or outlast an assessment that's deleted and added again.
- **A date is never read month first,** so 03/02/2027 is 3 February, whatever the spreadsheet meant.

## Downloading an opening's list
Download, on an opening's page, saves everyone that the page lists as a CSV file for Excel in Brazil. The recruiter's has the suggestions from all of their pages, and each person's address, phone and answer. An interviewer's has just the people in the opening, with those three columns blank.

**This file is for reading. It isn't a backup, and Import doesn't take it.** It doesn't follow the book either, so someone who declines or is erased afterwards is still in it. Excel shows the apostrophe that keeps a phone number or a formula as text.

## Starting it
It's written in Stet. `stet run` and the tests need Node 22.15 or later, and some tests need Chromium.

    ADMIN_EMAIL=you@example.com ADMIN_PASSWORD='a long password' stet run --watch

Sign in at http://127.0.0.1:8081 with those, and you're the recruiter. Invite interviewers from Team, in the menu under your name. With no mail settings, `stet run` prints their links. A recruiter can give that role to someone else, and either can then demote or disable the other.

To check a change, run `stet prove --thorough` and `stet test --thorough --scripts`.

## What's proved
These are proved of the server. What the page draws is only tested.

**What counts** (src/counting.stet, src/results.stet)
- Only an assessment's latest day counts, and only within the age limit. Each author's last entry for that day stands. If one of those is a failure, it counts, and the passes among them are marked as outweighed. Otherwise the last pass counts.
- Nobody skips an assessment that they failed on a later day, or while anyone's last entry for its latest day is a failure, or on a pass that's dated in the future.
- "Counts through" is the last day that a result is within the limit, and a pass's days left run to that day.
- A candidate's list has each of their saved results once, under its author's name, with whether it counts today. The assessment's name beside it is only tested.
- A new result is saved after all of the candidate's others, whatever the clock says, and a correction keeps its place.

**Who is suggested, and who is in an opening** (src/suggestions.stet, src/pipeline.stet, src/ranking.stet)
- An opening's ranking has everyone who hasn't declined, wasn't hired and hasn't been in that opening, once each, and nobody else. Nobody is below a person who has more left, and ties are broken as NOTES.md says.
- Each page of suggestions, and the top three on an opening's card, is the right part of that ranking, with the right places and totals. It marks someone as having agreed exactly when that's their saved answer.
- An opening lists just the people who were brought into it, closest first, with those who were stopped last.
- In both lists, what each person can skip, how many they have left and the time that's saved follow from the saved results, assessments and age limit.

**What every change keeps to** (src/state.stet)
- A result is entered or edited only by its author, and deleted only by its author or the recruiter. None is given a date after today, or added to 100 that its author has for that candidate.
- No result or offer is added or edited with a day before 2000.
- Only the recruiter changes assessments, openings, candidates, who is in an opening, answers about contact, offers, what imports have added, the age limit or a colleague's name.
- Nobody is given a name that someone else on the team has.
- What an import added to an entry is forgotten only when that entry is erased, or its assessment is deleted.
- Nobody whose saved answer is "declined" is brought into an opening.
- A refusal is deleted only with its candidate, and is never replaced as a side effect of another change. Noting an answer saves the one that was given.
- When a declined entry loses its address, by an edit or by being erased, that address is remembered. Erasing anyone else adds none.
- An entry that's given a remembered address is declined in the same change, and stays so until the address is changed or forgotten. An address is forgotten only when another answer replaces the refusal of an entry that has it, or of the entry that it was edited off.

**What's accepted** (src/results.stet, src/pipeline.stet, src/consent.stet, src/age_limit.stet)
- A result is accepted exactly when its candidate and assessment are in the book, its day has come and isn't before 2000, and its author has fewer than 100 for that candidate. The recruiter can pick up anyone who hasn't declined, for any open opening.
- The recruiter can note that any candidate declined, whatever their screen showed. Agreed or Not asked is saved only if the screen showed the current answer.
- A result, a correction or an age limit that's accepted is saved as it was given.

**What an import does** (src/imports.stet, src/import_plan.stet)
- It leaves every saved result, every saved refusal and the details of everyone in the book as they were, and adds nobody under a remembered address.
- Someone whom it adds is Declined if an entry with their name already was, and isn't made Declined beside one that wasn't. That the problem is listed at the right row, and for nobody else, is only tested.
- It remembers each result that it adds, and adds none to an entry for which that assessment, day and outcome are remembered. That it remembers no others is only tested.
- It adds no pass for which that candidate has a failure on the same assessment and day, whether that was in the book or is added with it.
- It's saved only if a fresh preview finds no problem, and has the same hash as the one that was confirmed. It then adds as many results as that preview shows, and as many people and results as it reports. That a different file or preview has a different hash is only tested.
- The rule for skipping a result is the one in NOTES.md. Applying it to the right rows, saving all the others, and the reason that's shown are only tested.

Reading the file and saving its answers are only tested. That includes that a `declined` row makes its person Declined, and that nobody becomes Agreed unless the file says so.

**What a download has** (src/downloads.stet)

The first three are proved of the list that the file is written from. Turning that list into rows and cells is only tested.
- It has the people that the user's page shows in the opening, and then the suggestions from every page. Each is there once, in the page's order, with the same name, status and number left.
- What each person has passed, failed or not taken follows from the saved results.
- The recruiter's has each person's own address, phone and answer, and suggests nobody who declined. Someone who declined but is in the opening is still listed, with their address.
- No cell of the file starts a formula, whatever was typed, and whether it's split at semicolons, commas or tabs. That goes by what Stet's CSV library counts as a formula, which leaves some cells out. A sign before an amount, as in `+1`, gets an apostrophe, but that's only tested. A formula after a space gets none. No test opens the file in a spreadsheet.
- The compiler checks that a download can't change the book, since it's only given it to read.

**What an interviewer can learn** (src/privacy.stet)
- Nothing that the server answers an interviewer, even an error, depends on contact details, private notes, answers, remembered addresses or offers. That covers every call that reads the book, apart from those for managing the team. A new call has to be added to the proof by hand.
- An interviewer can't preview or import a file, and learns none of those by trying. For a preview, the one line that passes the book to the proved code is only tested.
- Noting an answer, or recording, editing or deleting an offer, changes nothing in the book that the team reads.
- The compiler also checks that contact details, answers and offers are opened only for the recruiter, or by the store's own rules.

### Where the proofs stop
- They say that a list or a file is right if it's sent, and not that it will be sent. A call can still be refused, panic or run out of memory. A candidate's own page is sent all of their notes at once, and is refused if those alone come to about 130 MB, which takes over 80 accounts with 100 of the longest each.
- They trust Stet's store and its sign-in, and take today's date from `office.today`, which is only tested.
- The rules about changes don't cover rows that an earlier release saved. Nor can they tell who meant what: a new route that did nothing but replace one refusal would pass.
- They go by entries, addresses and accounts, and not by people. Two names can look the same and count as different, as when one has a doubled space or an invisible character.
- The rules about remembered addresses rely on no two entries sharing an address, which is only tested. So are hashing an address, looking up a former one, and counting an author's results towards their 100.
- Privacy doesn't cover timing, or what the recruiter chooses to do. An interviewer who sees someone picked up knows that they hadn't declined.

## What's checked at run time
- That no row refers to something that's gone, and so that erasing a candidate leaves no row under their id. A change that would break this isn't saved.
- That each value from a form is within its limits, as that an opening has at least one assessment, and none twice.

## What's only tested
- That the other changes which should be allowed are saved, and that each is saved just once, through lost replies, races and crashes. src/model.tests and src/refusals.tests compare the server with plain models, and a script times the reads on 2,000 candidates, and on one who has 100 results from each of 40 interviewers.
- That a file is read as NOTES.md says, with each of its problems, and that a sound one is accepted. That a preview saves nothing, that an import saves just the people, answers and results that it showed, and that importing the file again changes nothing. src/import_model.tests and src/import_namesakes.tests compare those with plain models, and the script checks that the largest files take under five seconds.
- That a download's name, columns, wording and apostrophes on phone numbers are as NOTES.md says, and that everyone on the team gets one. src/model.tests compares its rows with the plain model, and the script checks that 20,000 people take under five seconds.
- That notes on results take none of a request's memory unless it shows them. src/long_notes.tests tries each read that works from results, and the script ranks and downloads a book with 272 MB of notes. The server still keeps every note in its own memory.
- Which results are listed as the ones you entered last, the passes in the list of candidates, the count of passes beside the age limit, the offers and warnings beside a person, and the order of the other lists.
- That a visitor, or someone who has signed out or left, is refused even with their old ids, that a demoted recruiter loses that role's routes, and that only the recruiter manages the team.
- That an address isn't remembered by mistake, and that adding or editing a candidate declines them only for one that's remembered.
- That disabling or demoting a recruiter withdraws their invitations, and no others. src/team.tests compares that with a plain model.
- That assessments' names and candidates' addresses are unique, that a repeated answer keeps its date, that an offer isn't dated in the future, and that closing an opening stops its interviews.
- Everything on the page, including the question that it asks before a refusal is replaced, and that a form outlasts its row.

## Reading the code
In src/, start with rows.stet and state.stet for what's saved, access.stet for who may see it, and counting.stet and ranking.stet for the idea. An import goes through sheet.stet, finalists.stet, import_plan.stet and imports.stet, in that order, and downloads.stet writes an opening's file. on_record.stet and privacy.stet are only for proofs. Most other files there export what the screens in site/src/ call.

The page uses Stet's look, data table, pagination, sortable list, combobox, uploads, dialogs, menus, toasts, tooltips, avatars and icons. It leaves out these parts:
- The data table, for the ranking, whose order is fixed and whose tiles have to wrap for any number of assessments, and for an import's problems and columns, which are sentences to read in order.
- MultiSelect, for an opening's assessments, since its chips can't be reordered.
- Tabs, since the recruiter compares the people in an opening with the suggestions, and should see all of a preview before confirming it, and shortcuts, since there are only five main screens.

## Putting it online
Stet's pages are experimental.

For a hosting service, run `stet release --verify --target x86_64-linux-gnu` and then `stet deploy docker`, which adds a Dockerfile and out/backup. Ship everything in out/, and give it these settings. `stet doc DEPLOY BACKUPS` has the rest.
- HOST=0.0.0.0 serves other machines, and PORT is 8080 by default. HOSTS lists the names that people call it by, separated by commas, such as notes.example.com or a router's nas.lan or nas.fritz.box. The server refuses any other, apart from an address or a local name such as localhost.
- STET_BEHIND_PROXY=https says that a proxy in front of it handles TLS. With no proxy, as on a local network, set it to `none`. Passwords and cookies then travel unencrypted.
- DATA is the folder that it saves in, which has to be on a disk that lasts. After the first start, set DATA_THERE=1, so that it won't start empty if that disk is missing. Back it up with `out/backup --from FOLDER --to NEW_FOLDER`, and never with cp.
- ADMIN_EMAIL and ADMIN_PASSWORD add the recruiter. Use an address that's yours, since its mail can reset the password. If no recruiter can sign in, a new address adds another.
- SMTP is the mail relay's HOST:PORT, and SMTP_LOGIN is user:password@HOST if it needs a login. MAIL_FROM is the sender's address, and SITE_URL is where a mail's links lead.

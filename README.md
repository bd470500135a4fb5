# Pick Up Where We Stopped

This web app is a lone recruiter's book of past finalists, so that no search has to start from nothing. Each opening lists the assessments that it needs, and interviewers record passes and failures. For a new opening, the book ranks earlier candidates by what they have left, and shows which assessments each can skip and how much time that saves. The recruiter also keeps contact details, offers, and who has agreed to be contacted again.

[NOTES.md](NOTES.md) has the rules in full.

## Trying it
It's written in Stet. `stet run` and the tests need Node 22.15 or later, and some tests need Chromium.

First write a small spreadsheet of past finalists, and start the server. The file takes today's date in São Paulo, which is the date that the book goes by.

```sh
today=$(TZ=America/Sao_Paulo date +%F)
cat > finalists.csv <<END
name,email,answer,assessment,outcome,date
Maria Souza,maria@example.com,agreed,Screening,passed,$today
Maria Souza,maria@example.com,agreed,Coding,passed,$today
João Lima,joao@example.com,,Screening,passed,$today
João Lima,joao@example.com,,Coding,passed,2020-03-31
Davi Rocha,davi@example.com,declined,Coding,passed,$today
END
ADMIN_EMAIL=you@example.com ADMIN_PASSWORD='a long password' stet run --watch
```

1. Open http://127.0.0.1:8081, and sign in with that address and password. You're the recruiter.
2. On Assessments, use New assessment to add Screening, Coding and Design, which take 30, 90 and 60 minutes.
3. On Openings, use New opening to add Backend, and pick all three assessments.
4. On Candidates, press Import and choose finalists.csv. Nothing is saved until you've seen the preview and pressed Confirm import.
5. Go back to Openings, and open Backend.

It suggests these two, with a tile for each assessment that shows whether they can skip it.

| Who | What's left | What they skip |
|-|-|-|
| Maria Souza | 1 left | She skips Screening and Coding, which saves 2 h. |
| João Lima | 2 left | He skips Screening, which saves 30 min. His Coding pass is too old, since a result counts for 12 months until you change that. |

João is marked "Ask first", since he hasn't said whether you may contact him. Davi declined, so he isn't suggested.

From there, Pick up brings someone into the opening, where anyone on the team can record their remaining results. Download saves everyone on that page as a CSV file for Excel in Brazil. Invite interviewers from Team, in the menu under your name. With no mail settings, `stet run` prints their links. A recruiter can give that role to someone else, and either can then demote or disable the other.

## What's proved, and what's only tested
To check a change, run `stet prove --thorough` and `stet test --thorough --scripts`. The proofs are all about the server. Everything on the page is only tested.

### The brief's three rules
1. **Only the latest result counts, and only within the age limit.** That's proved, with the rule in NOTES.md for several results on one day. Nobody skips an assessment that they failed on a later day, or while anyone's last entry for its latest day is a failure, or on a pass that's dated in the future.
2. **People who declined are never suggested.** It's proved that no ranking suggests an entry whose saved answer is Declined, and that no change brings one into an opening. A refusal is deleted only with its candidate, and is never replaced as a side effect of another change.
3. **Interviewers change only their own results.** It's proved of every route that a result is entered or edited only by its author, and deleted only by its author or the recruiter.

### What else is proved
- **Rankings.** An opening's ranking has everyone who hasn't declined, wasn't hired and hasn't been in it, once each, with the fewest left first and ties broken as NOTES.md says. Each page, and the top three on an opening's card, is the right part of that ranking, and marks just those who agreed. An opening lists just the people who were brought into it, closest first, with those who were stopped last. In both lists, what each person skips, has left and saves follows from the saved book.
- **Results.** A result is accepted exactly when its candidate and assessment are in the book, its day has come and isn't before 2000, and its author has fewer than 100 for that candidate. It's saved as it was given, after the candidate's others, and a correction keeps its place. A candidate's list has each result once, with its author, whether it counts and until when.
- **Changes.** Only the recruiter changes anything in the book but results and one's own name, and nobody is given a colleague's name. No change dates a result in the future, or a result or an offer before 2000. An age limit is saved as it was given, and the recruiter can pick up anyone who hasn't declined for any open opening.
- **Refusals.** The recruiter can always note one, and can note another answer only from a screen that showed the current one. An address that leaves a Declined entry is remembered, and an entry that's given it is Declined. It's forgotten only for another answer, and erasing someone who isn't Declined remembers nothing new.
- **Imports.** An interviewer can't preview or import a file. An import is saved only if a fresh preview has no problem and the same hash as the one that was confirmed. It adds as many results as that shows, and as many people and results as it reports. It changes no saved result, refusal or details, and adds nobody under a remembered address. Someone whom it adds is Declined if a namesake already was, and isn't made Declined beside one who wasn't. It adds no pass for which that candidate has a failure on the same assessment and day. It remembers each result that it adds, until the entry or the assessment goes, and adds none that's remembered for that entry.
- **Downloads.** The list that a file is written from has the people whom the user sees in the opening, and then the suggestions from every page, once each and in the same order. Their standings follow from the saved book, as do the addresses, phones and answers in the recruiter's. No cell starts what Stet's CSV library counts as a formula, whether it's split at semicolons, commas or tabs.
- **Privacy.** Nothing that the server answers an interviewer, even an error, depends on contact details, private notes, answers, remembered addresses or offers. That covers every call that reads the book, apart from those for managing the team, but a new call has to be added to src/privacy.stet by hand. Noting an answer or changing an offer changes nothing that the team reads.

The compiler also checks that a download can't change the book, and that private rows are opened only for the recruiter or by the store's rules. Two things are checked on every call, and not proved: that no row refers to something that's gone, and that each value from a form is within its limits.

### Where the proofs stop
- They say that a list or a file is right if it's sent, and not that it will be sent. A call can still be refused, panic or run out of memory.
- They trust Stet's store and its sign-in.
- The rules about changes don't cover rows that an earlier release saved. Nor can they tell who meant what, so a new route that did nothing but replace one refusal would pass.
- They go by entries, addresses and accounts, and not by people.
- Privacy doesn't cover timing, or what the recruiter chooses to do. An interviewer who sees someone picked up knows that they hadn't declined.

### What's only tested
Any rule in NOTES.md that isn't named above is only tested. These are the ones that could be taken for proved.
- The proofs rely on tested code to find today's date, to hash an address, to look up a former one, to count an author's results, and to keep two entries from sharing an address.
- It's only tested that other changes which should be allowed are saved, just once, through lost replies, races and crashes. So is it that an address isn't remembered by mistake, and that visitors and people who have left are refused.
- For an import, reading the file, listing its problems and saving its answers are only tested. That includes that a `declined` row makes its person Declined. The rule for skipping a result is proved, but applying it to the right rows and saving all the others isn't. Nor is it proved that an import remembers only what it added, that a different file or preview has a different hash, or that the preview's route passes the saved book to the proved code.
- For a download, turning the list into rows and cells is only tested, as are the apostrophes on phone numbers and amounts. No test opens the file in a spreadsheet.
- The assessment's name beside a result, the passes in the list of candidates, and the offers and warnings beside a person are only tested.

Several tests compare the server with plain models, as src/model.tests does. test/large_book.sh checks that the largest import and a download of 20,000 people each take under five seconds, and that a book with 272 MB of notes can be ranked.

## Limits
### Recognizing people
- **Someone who declined is recognized only by their email address.** With no address, or a different one, a new entry for them is suggested, though an import also stops at the name of an entry that's Declined.
- **A mistyped address can wipe out another person's refusal.** If Lia is added with the address of Kim, who declined and was erased, Lia is marked Declined. Noting another answer for Lia before correcting her address makes the book forget Kim's refusal.
- **Erasing doesn't remove every trace.** The details stay in backups, in the store's log on disk, and for a day in the replies that are kept for repeated requests. A remembered address is a SHA-256 hash, which can't be read back, but the recruiter or anyone with the data folder can test a guess.
- **Two names can look the same and count as different,** as when one has a doubled space or an invisible character. An interviewer could pass for a colleague that way, or an assessment could be added twice.

### Results and the team
- **A mistyped year is only noticed if it's before 2000 or in the future.** A failure that's dated 2007 for 2027 gives way to an earlier pass.
- **Two verdicts that one person types in count as one author's.** If the recruiter enters Ann's failure and then Bo's pass for the same day, the pass replaces the failure. Importing that failure afterwards is skipped, since the book already has it.
- **A role outlasts the recruiter who gave it.** If Di makes someone else's invitee a recruiter and is then disabled, the invitee still joins as a recruiter. Team does show their role.
- **What an earlier release saved may not follow today's rules.** A book can still have colleagues who share a name, days before 2000, more than 100 results by one author, and invitations that have no recorded sender and so aren't withdrawn with one.

### Importing
- **A file has at most 5 MB, which is 5,000,000 bytes, and 20,000 rows after its header.**
- **People are matched by address alone.** Someone who is in the book with another address, or none, is added again, unless just one of the two has declined. That test misses a name that's spelled differently, even if it only lacks an accent.
- **A wrong address gives one person's results and answer to another.** The preview shows both names, but doesn't warn.
- **An old file brings back an erased person who hadn't declined,** since the book keeps nothing about them.
- **Offers aren't imported,** so someone who was hired is suggested until the recruiter records theirs.
- **A result that was corrected or deleted can come back.** An import only skips what an earlier one added to the same entry, for the same assessment. So it comes back on a second entry, as when an address has changed in the book and not in the sheet, and for an assessment that was deleted and added again. It also does if it was first typed in, or was imported before the book began to remember imports, in January 2027.
- **Of two rows with the same person, assessment, day and outcome, only the first one's notes are saved.** The preview doesn't say that the notes differ.
- **A date is never read month first,** so 03/02/2027 is 3 February, whatever the spreadsheet meant. The preview shows no dates.
- **One Windows-1252 letter in a UTF-8 file garbles every other accent,** so João is read as `JoÃ£o`. The preview shows that but reports no problem, and a later import can't correct the names.
- **A name, a headline or a phone with two lines runs together in the edit form,** and is saved that way if the field is edited.

### Downloading
- **The file is for reading.** It isn't a backup, and Import doesn't take it. Someone who declines or is erased afterwards is still in it.
- **The recruiter's file has the address of someone who declined while in the opening,** so writing to the whole `email` column would reach them.
- **A formula after a space gets no apostrophe,** which would matter in a spreadsheet that trims spaces. Excel shows the apostrophe that keeps any other formula, or a phone number, as text.
- **A browser may not save a file with a very long name,** such as that of an opening whose title is 100 Chinese characters.

### Size and outages
- **A request has 256 MiB of memory.** A candidate's page is refused if their notes come to about 130 MB, which takes over 80 accounts with 100 of the longest each. A download is refused at about 200 assessments for 20,000 people. The server also keeps the whole book in its own memory.
- **Each open opening adds about 0.15 s to the recruiter's first screen** in a book of 20,000 people.
- **A save is given up if the server is down for over 30 seconds,** even a press of Declined, and the page says so.
- **A name of 100 letters with no space overflows a phone's screen.**
- **Stet's pages are experimental,** and the backup and Docker steps below haven't been tried on this app.

## Reading the code
In src/, start with rows.stet and state.stet for what's saved and its rules, access.stet for who may see it, and counting.stet and ranking.stet for the idea. An import goes through sheet.stet, finalists.stet, import_plan.stet and imports.stet, in that order, and downloads.stet writes an opening's file. on_record.stet, import_claims.stet and privacy.stet are only for proofs. Most other files there export what the screens in site/src/ call. [AGENTS.md](AGENTS.md) says what to keep in mind when you change them.

The page uses Stet's look, data table, pagination, sortable list, combobox, uploads, dialogs, menus, toasts, tooltips, avatars and icons. It leaves out these parts:
- The data table, for the ranking, whose order is fixed and whose tiles have to wrap for any number of assessments, and for an import's problems and columns, which are sentences to read in order.
- MultiSelect, for an opening's assessments, since its chips can't be reordered.
- Tabs, since the recruiter compares the people in an opening with the suggestions, and should see all of a preview before confirming it, and shortcuts, since there are only five main screens.

## Putting it online
For a hosting service, run `stet release --verify --target x86_64-linux-gnu` and then `stet deploy docker`, which adds a Dockerfile and out/backup. Ship everything in out/, and give it these settings. `stet doc DEPLOY BACKUPS` has the rest.
- HOST=0.0.0.0 serves other machines, and PORT is 8080 by default. HOSTS lists the names that people call it by, separated by commas, such as notes.example.com or a router's nas.lan or nas.fritz.box. The server refuses any other, apart from an address or a local name such as localhost.
- STET_BEHIND_PROXY=https says that a proxy in front of it handles TLS. With no proxy, as on a local network, set it to `none`. Passwords and cookies then travel unencrypted.
- DATA is the folder that it saves in, which has to be on a disk that lasts. After the first start, set DATA_THERE=1, so that it won't start empty if that disk is missing. Back it up with `out/backup --from FOLDER --to NEW_FOLDER`, and never with cp.
- ADMIN_EMAIL and ADMIN_PASSWORD add the recruiter. Use an address that's yours, since its mail can reset the password. If no recruiter can sign in, a new address adds another.
- SMTP is the mail relay's HOST:PORT, and SMTP_LOGIN is user:password@HOST if it needs a login. MAIL_FROM is the sender's address, and SITE_URL is where a mail's links lead.

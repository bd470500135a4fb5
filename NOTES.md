# Notes

## Rules that always hold

### Who sees and does what
- A visitor sees nothing but the sign-in form. Nobody joins without the recruiter's invitation.
- Someone who has been disabled can do no more than a visitor. Their results still count.
- Disabling or demoting a recruiter withdraws each unaccepted invitation that they were the last to send, and restoring them brings none back. People who have joined stay, and so do invitations from before senders were recorded.
- An interviewer sees the assessments, the openings and who is in them, and each candidate's name, headline and results, with their notes.
- Only the recruiter sees contact details, private notes, answers about further contact, offers and suggestions. An interviewer learns nothing about refusals, including remembered ones.
- Only the recruiter changes assessments, openings, candidates, who is in an opening, offers, the age limit and the team.
- Anyone on the team can record a result, and only under their own account.
- An account that has 100 or more results for a candidate is refused another for them. It can still correct and delete its own.
- Nobody is renamed or invited with a name that someone else on the team has, even someone invited or disabled. Names that were already shared stay.
- Nobody edits a result that someone else entered. Only its author or the recruiter deletes it, since its author may have left.

### What counts
- Only one of a candidate's results for an assessment counts, and it's from the latest day that has any. An older pass never makes up for a newer failure.
- On that day, each author's last entry stands. If any that stands is a failure, the last entered of those failures counts, and otherwise the last entered pass. A correction keeps its place in the order of entry.
- Nobody skips an assessment while any interviewer's last entry for its latest day is a failure, whichever colleague typed first.
- A result counts only while it's within the recruiter's age limit.
- An assessment can be skipped exactly when the result that counts is a pass.
- No result is dated in the future.
- No result or offer is recorded, corrected or imported with a day before 1 January 2000, and the refusal gives that day. One that was saved earlier stays and can be deleted, and any correction has to mend its day.

### Who is suggested
- Anyone in the book is a past finalist, however far they got, unless they've accepted an offer and still work here.
- Someone who was never asked about further contact is suggested, marked "Ask first".
- A failure rules nobody out. It's shown, and that assessment is left for them to take again.
- Someone who declined further contact is never suggested, and can't be brought into an opening.
- A refusal is always saved, however out of date the recruiter's screen is.
- Before either other answer replaces Declined, the page asks the recruiter to confirm, naming the person and the day that the refusal was noted. Pressing Declined never asks.
- A refusal stays until the recruiter notes another answer. Someone who declined is never suggested under the same address meanwhile, even after being erased.
- When someone is erased while Declined, the book remembers their address, in a form that can be matched but not read back. An entry that's given that address becomes Declined in the same change.
- That address is forgotten only when the recruiter notes another answer for an entry that has it.
- An address that's edited off a Declined entry is remembered in the same way. It's also forgotten when that entry gets another answer, so erasing someone who isn't Declined leaves nothing.
- Nobody is suggested twice, or shown as having agreed unless they did.
- Nobody is ranked below a person who has more assessments left.
- Long notes on results never cost the recruiter a ranking or a download.

### Importing a spreadsheet
- Only the recruiter can preview or import, and an interviewer learns nothing by trying.
- A preview saves nothing. An import saves exactly what its preview showed, or nothing, and a file with any problem can't be imported.
- Importing the same file straight afterwards changes nothing.
- No import undoes a refusal, edits or deletes a saved result, or lets a pass hide a failure of the same day.
- No import brings back to an entry an imported result that was corrected or deleted. The book remembers the assessment, day and outcome of each result that an import adds to an entry, until that entry is erased or that assessment is deleted.
- No import adds someone who can be suggested under the name of an entry that was already Declined.
- Someone whose address is already in the book keeps their details. Rows for a remembered address that no entry has are skipped.

### Downloading an opening's list
- The file agrees with the opening's page, as it is at that moment for the person who downloads it: the same people, once each, in the same order, with the same assessments left.
- An interviewer's file has no contact details, answers or suggestions.
- Downloading changes nothing in the book.
- Nothing that was typed into the book runs as a formula when the file is opened.

### The book stays whole
- An opening needs at least one assessment, and lists none twice.
- Nothing refers to a candidate, an assessment or an opening that's gone. So erasing a candidate leaves nothing about them in the book, but for the addresses of one who is Declined.

## Other rules
- "Today" is the date in São Paulo, wherever the reader is.
- Two assessments can't share a name, and two candidates can't share an email address. Names, including the team's, are compared without case or the spaces around them, and addresses without case.
- Someone whom ADMIN_EMAIL adds starts as "Recruiter", or if that's taken, as "Recruiter 2", "Recruiter 3" and so on.
- The age limit is in calendar months, from 1 to 120, and starts at 12. With 12, a result from 1 March counts through the next 1 March. If the month is too short, it counts through that month's last day.
- A pass that stands and loses to a failure is listed as "Outweighed by a failure that day", even outside the age limit. Any other result that loses is "Replaced by a later result".
- Among people with as many assessments left, those with fewer failures that count come first, then those who agreed to contact, and then those whose passes will last longest.
- Someone who is in an opening, or was stopped there, isn't suggested for it again. A closed opening has no suggestions, and takes nobody new.
- "Agreed" and "Not asked" are turned away, with a message, if the answer has changed since the screen was drawn. Noting the same answer again keeps its date.
- An entry's page says that its address declined before while that address is remembered. Its refusal is dated the day that it was given the address, and stays if the address is changed again.
- Declining doesn't stop interviews that are under way. The recruiter is shown a warning there, and decides. Interviewers aren't told, and still see the person on their list.
- Someone who is erased leaves the book at once. Their details stay in backups, in the store's log on disk, and for a day in the replies that are kept for repeated requests.
- An offer is a record of what happened, so it can be for a closed opening, or for someone with assessments left. A candidate has at most one for each opening, and it can't be dated in the future.
- Closing an opening stops everyone's interviews for it, even those of someone who was picked up since the screen was drawn, and reopening it resumes none.
- An assessment can't be deleted while an opening needs it or it has results, nor an opening once anyone has been in it or had an offer for it.
- Escape, or a click outside a dialog, asks before it drops what was typed there. Cancel doesn't ask.
- A form stays open with all that was entered when its row leaves the list behind it, and Save still records it. If what it's about has been erased or deleted, it stays open and says that it can't be saved.
- A recruiter who is demoted loses any open form for an offer, or for editing a candidate, an opening or an assessment, and is told so.

### An import's file
- It's CSV with commas or semicolons, in UTF-8 or else Windows-1252. It has at most 5 MB, which is 5,000,000 bytes, and 20,000 rows after its header.
- Empty rows and the spaces around a cell are ignored. Empty rows don't count towards the limit, but rows keep the numbers that the spreadsheet gives them.
- The header names the columns, in any order and case. `name` and `email` are required, and the others are `headline`, `phone`, `private notes`, `answer`, `assessment`, `outcome`, `date` and `result notes`. Any other column, or a repeated one, is a problem. So is a cell that's filled in under no heading.
- Every row needs a name and an address. Rows with one address are one person, and must have one name. A new person gets the first nonblank cell for each detail.
- An answer is `agreed`, `declined` or blank. Any `declined` row makes that person Declined, and otherwise `agreed` replaces only Not asked. An answer that changes is dated the day of the import, and any other isn't touched.
- A row has a result if any of its four cells for one is filled in, even just the notes. It then needs an assessment that's in the book, `passed` or `failed`, and a date. Names and words are matched without case.
- A date is 2026-03-31 or 31/03/2026, with all of its digits. So 3/2/2026, which is how a month-first spreadsheet writes it, is a problem. So is a day before 1 January 2000.
- Results are saved as the recruiter's, in the file's order. One is skipped if the book or an earlier row has that person, assessment, day and outcome, whoever entered it, or if it's a pass and the book or any row has a failure for that person, assessment and day.
- A result is also skipped if an earlier import added it to that entry. If it's no longer in the book, the preview says that it was imported before, and then corrected or deleted. It can still be recorded by hand.
- Whatever a form would refuse is a problem, even in a row that would be skipped or a detail that wouldn't be used. So is each result that would go over the recruiter's 100 for a candidate, towards which skipped results don't count.
- A new person is a problem if someone in the book has their name, and one of the two has declined while the other hasn't. That goes by the book before the import, and is listed once, at the person's first row, under `name`. The message says to make the addresses agree, or to add the person by hand first.
- Problems are listed by row, each with its column. After 100, the page only says how many more there are. Rows aren't checked without a `name` and an `email` column, or past a broken quote or a row that's wider than any spreadsheet.
- The preview shows who is new, who is in the book and under what name, whose answer will change, how many results will be added, and what's skipped and why. If it would differ by the time it's confirmed, nothing is saved, and the page says so and shows the new one. Other changes don't stop an import.

### An opening's file
- Everyone on the team can download it, whether the opening is open or closed. It's named for the opening and today, as in `Backend 2027-03-01.csv`, and the browser replaces what a file's name can't have.
- It's CSV with semicolons and CR LF, in UTF-8 with a byte-order mark.
- After the header come the people in the opening, and then the suggestions from all of their pages.
- The columns are `name`, `email`, `phone`, `answer`, `status` and `left`, and then the opening's assessments, in its order and under their names. An interviewer's file has the same columns, with `email`, `phone` and `answer` always blank.
- `answer` is Agreed, Not asked or Declined, and `status` is Interviewing, Stopped, Opening closed or Suggested.
- An assessment's cell is `Passed 05/11/2026`, `Failed 20/01/2027`, `Too old 28/02/2026` or `Not taken`, with the day first. Every row has them, even where the page draws no tiles.
- A cell that starts with `=`, `+`, `-`, `@`, a tab or a line break could run as a formula, and gets an apostrophe in front. So does a formula after a comma, a semicolon, a tab or a line break inside a cell, in case the spreadsheet splits it there.
- A phone number or a name that a spreadsheet might read as some other number or a date gets one too, as `011912345678` and `(11) 91234-5678` do. Up to 11 plain digits with no zero in front don't.
- With 20,000 people, a download takes under five seconds.

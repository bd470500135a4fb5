# Notes

## Open questions
None.

## Rules that always hold

### Who sees and does what
- A visitor sees nothing but the sign-in form. Nobody joins without the recruiter's invitation.
- Someone who has been disabled can do no more than a visitor. Their results still count.
- Disabling or demoting a recruiter withdraws each unaccepted invitation that they were the last to send, and restoring them brings none back. People who have joined stay, and so do invitations from before senders were recorded.
- An interviewer sees the assessments, the openings and who is in them, and each candidate's name, headline and results, with their notes.
- Only the recruiter sees contact details, private notes, answers about further contact, offers and suggestions. An interviewer learns nothing about refusals, including remembered ones.
- Only the recruiter changes assessments, openings, candidates, who is in an opening, offers, the age limit and the team.
- Anyone on the team can record a result, and only under their own account.
- An account that has 100 or more results for a candidate is refused another for them. It can still correct and delete its own.
- Nobody is renamed or invited with a name that someone else on the team has, even someone invited or disabled. Names that were already shared stay.
- Nobody edits a result that someone else entered. Only its author or the recruiter deletes it, since its author may have left.

### What counts
- Only one of a candidate's results for an assessment counts, and it's from the latest day that has any. An older pass never makes up for a newer failure.
- On that day, each author's last entry stands. If any that stands is a failure, the last entered of those failures counts, and otherwise the last entered pass. A correction keeps its place in the order of entry.
- Nobody skips an assessment while any interviewer's last entry for its latest day is a failure, whichever colleague typed first.
- A result counts only while it's within the recruiter's age limit.
- An assessment can be skipped exactly when the result that counts is a pass.
- No result is dated in the future.

### Who is suggested
- Anyone in the book is a past finalist, however far they got, unless they've accepted an offer and still work here.
- Someone who was never asked about further contact is suggested, marked "Ask first".
- A failure rules nobody out. It's shown, and that assessment is left for them to take again.
- Someone who declined further contact is never suggested, and can't be brought into an opening.
- A refusal is always saved, however out of date the recruiter's screen is.
- Before either other answer replaces Declined, the page asks the recruiter to confirm, naming the person and the day that the refusal was noted. Pressing Declined never asks.
- A refusal stays until the recruiter notes another answer. Someone who declined is never suggested under the same address meanwhile, even after being erased.
- When someone is erased while Declined, the book remembers their address, in a form that can be matched but not read back. An entry that's given that address becomes Declined in the same change.
- That address is forgotten only when the recruiter notes another answer for an entry that has it.
- An address that's edited off a Declined entry is remembered in the same way. It's also forgotten when that entry gets another answer, so erasing someone who isn't Declined leaves nothing.
- Nobody is suggested twice, or shown as having agreed unless they did.
- Nobody is ranked below a person who has more assessments left.

### The book stays whole
- An opening needs at least one assessment, and lists none twice.
- Nothing refers to a candidate, an assessment or an opening that's gone. So erasing a candidate leaves nothing about them in the book, but for the addresses of one who is Declined.

## Other rules
- "Today" is the date in São Paulo, wherever the reader is.
- Two assessments can't share a name, and two candidates can't share an email address. Names, including the team's, are compared without case or the spaces around them, and addresses without case.
- Someone whom ADMIN_EMAIL adds starts as "Recruiter", or if that's taken, as "Recruiter 2", "Recruiter 3" and so on.
- The age limit is in calendar months, from 1 to 120, and starts at 12. With 12, a result from 1 March counts through the next 1 March. If the month is too short, it counts through that month's last day.
- A pass that stands and loses to a failure is listed as "Outweighed by a failure that day", even outside the age limit. Any other result that loses is "Replaced by a later result".
- Among people with as many assessments left, those with fewer failures that count come first, then those who agreed to contact, and then those whose passes will last longest.
- Someone who is in an opening, or was stopped there, isn't suggested for it again. A closed opening has no suggestions, and takes nobody new.
- "Agreed" and "Not asked" are turned away, with a message, if the answer has changed since the screen was drawn. Noting the same answer again keeps its date.
- An entry's page says that its address declined before while that address is remembered. Its refusal is dated the day that it was given the address, and stays if the address is changed again.
- Declining doesn't stop interviews that are under way. The recruiter is shown a warning there, and decides. Interviewers aren't told, and still see the person on their list.
- Someone who is erased leaves the book at once. Their details stay in backups, in the store's log on disk, and for a day in the replies that are kept for repeated requests.
- An offer is a record of what happened, so it can be for a closed opening, or for someone with assessments left. A candidate has at most one for each opening, and it can't be dated in the future.
- Closing an opening stops everyone's interviews for it, even those of someone who was picked up since the screen was drawn, and reopening it resumes none.
- An assessment can't be deleted while an opening needs it or it has results, nor an opening once anyone has been in it or had an offer for it.
- Escape, or a click outside a dialog, asks before it drops what was typed there. Cancel doesn't ask.

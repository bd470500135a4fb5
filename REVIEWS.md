# Reviews

## 8 January 2027, of aa97e80
I found one bug, which takes deliberate misuse or a very large book. I saw no wrong ranking, leak or lost change.

### Bug: long notes on results can shut the recruiter out of every open opening
- **Input:** a book with one assessment, an open opening that needs it, and 200 candidates. One interviewer records 100 results for each of 170 of them, each with a note of 4,000 `😀`. Every call is within the limits and is accepted, and a script makes them all in 10 seconds. The recruiter's own imports do the same, at 17,500 people with four results each and notes of 4,000 plain letters. 15,000 such people still work.
- **Right answer:** the openings, the ranking and the file, none of which shows a note. NOTES.md says that a download of 20,000 people takes under five seconds, and an interviewer shouldn't be able to stop the recruiter's work.
- **What it did:** the recruiter's first screen and the opening's page say only "Something went wrong." `suggestions/previews`, `suggestions/for_opening` and `downloads/of_opening` answer 507, "this needs more than a request's memory limit of 268435456 bytes". It's the same after disabling the interviewer and restarting. Candidates still opens.

### For the owner to decide
The rules allow each of these, and I saw each happen.
1. **An old spreadsheet can bring back someone who declined, as Agreed.** Import Maria as `agreed`, change her address, and then note that she declined. Importing that file again adds a second Maria under the old address, who is Agreed and suggested. The preview lists her as new. Should it warn when a new person has the name of someone in the book?
2. **An imported refusal can miss its person.** Bia is in the book with no address, and the file has `Bia,bia@x.com,declined`. That adds a second, declined Bia, and the first is still suggested.
3. **Someone who asked to be erased comes back with an old file,** as Agreed and suggested, unless they had also declined.
4. **A mistyped address can wipe out another person's refusal.** Kim declines and is erased. Lia is added with Kim's address by mistake, and so is Declined. If the recruiter confirms Agreed before correcting the address, Kim's refusal is forgotten, and a new entry for Kim is suggested.
5. **A mistyped year hides a failure.** João passed on 1 October 2026. A failure dated `0027-01-05` is accepted, and he still skips the assessment. Import takes `01/01/0026` too. Should there be an earliest day?
6. **A month-first sheet with all its digits can turn a failure into a pass.** A pass on `02/10/2026` and a failure on `10/01/2026`, meant as February and October, import with no problem, and the pass counts. The preview shows no dates.
7. **An interviewer can pass for a colleague.** Bo can rename himself `Ann` followed by a zero-width space, and his results then look like hers. Likewise, "System design" with two spaces or a no-break space is a second assessment, which splits the results.
8. **The recruiter's download has the address of someone who declined while in the opening,** as the ticket's second case asks. Writing to the whole `email` column would reach them.
9. **A formula after a space gets no apostrophe,** as in ` =1+1` or `a, =1+1`. That would matter in a spreadsheet that trims spaces as it reads. There's none here to try it in.
10. **One Windows-1252 letter in a UTF-8 file garbles every other accent,** so João is read as `JoÃ£o`. The preview shows it, but reports no problem, and a later import can't correct the names.

### What I tried
I used the built server, by its calls and in Chromium. These worked, apart from what's noted:
- **Downloads:** about 40 odd names and phones, a title with a slash, and the page and the file across midnight in São Paulo. 20,000 people with eight results each take 0.3 s. Two cases that no real opening reaches give no file: 200 assessments with 20,000 people (150 work), and a title of 100 Chinese characters.
- **Imports:** encodings, line ends, blank and short rows, stray quotes, odd dates and addresses, a file that's replaced after its preview, three confirmations at once, 20,000 rows, and killing the server partway.
- **Access:** visitors, interviewers, a demoted recruiter, another person's result, a replayed request, withdrawn invitations, two recruiters who disable each other, 120 results at once, and restarts.
- **The page:** stale edits and confirmations, double presses, a slow network, lists that move under an open dialog, and salaries in Brazilian notation.
- **Size:** with 20,000 people, each open opening adds about 0.15 s to the recruiter's first screen.

## 8 January 2027, of afff011
This second review looked where the first didn't, and found no new bug. The code is unchanged, so the bug and the ten questions above are still open.

### For the owner to decide
The rules allow each of these, and I saw each happen.

11. **Importing a sheet again brings back a pass that was corrected or deleted.** Import Maria's Coding pass of `01/12/2026`, and correct its year to 2025, which makes it too old. Importing that file again adds the wrong pass, and she skips Coding. A deleted pass comes back too. Anyone who adds rows to one sheet and imports it again would meet this, and the preview only counts the results to add. Should it list those for people who are already in the book?
12. **A wrong address gives one person's pass and answer to another.** Bia is in the book as Not asked, with `bia@x.com`. A row for Pedro Alves with that address, `agreed` and a pass makes Bia Agreed, gives her the pass, and adds no Pedro. The preview has both names in its list of those already in the book, but marks nothing. Two names for one address inside a file are a problem. Should this be a warning?
13. **The recruiter can hide a failure by typing in two interviewers' verdicts.** She records Ann's failure and then Bo's pass for the same day. Both are under her account, so the pass replaces the failure, and he skips the assessment. Importing that failure afterwards is skipped, since "the book already has it". Should the form warn when a pass replaces its author's failure of that day?
14. **Stopping someone closes the form in which an interviewer is recording their result.** Ann has chosen Fail on Interviews when the recruiter stops João or closes the opening, and the form vanishes unsaved. Any notes are quoted in a notice until she reloads, and with no notes there's no message. Unless she enters it again from his page, the book never has the failure.
15. **An import drops a second interviewer's notes.** Two rows have the same person, assessment, day and outcome, with the notes `Ann: good` and `Bo: junior only`. Only the first is saved. The preview says that an earlier row has the result, and not that its notes differ.
16. **A role outlasts the recruiter who gave it to an invitee.** Rita invites Ed as an interviewer, and Di, another recruiter, makes him a recruiter before he accepts. Rita disables Di. Ed's link still works, and he joins as a recruiter and sees contact details. Team does show his role.
17. **An imported cell with two lines runs together in the edit form.** Two phone numbers on separate lines show there as `11 91234-567811 3456-7890`, and are saved so if that field is edited. A name or a headline shows in the same way.

### What I tried
I used the built server, by its calls and in Chromium, and a scene to pass a night. These worked, apart from what's noted:
- **Saved data:** upgrading a book from 6b04dde, with shared names and 120 results by one author. Going back to that release, or starting on a log that's cut short, damaged or missing, is refused with a reason. I also tried a linked folder, two servers on one folder, and `DATA_THERE`.
- **Accounts:** old links and sessions after a new password or being disabled, disabled and promoted invitees, restarts with other values of `ADMIN_EMAIL`, a mail relay that's down, and forms posted from another site.
- **A shared browser:** a session that ends under an open form, signing out in another tab, and an interviewer signing in next. None showed the recruiter's typing, and a demoted recruiter's open screens lose their private parts.
- **The page:** reloading with a form open, repeated Escapes, a tab left overnight, far time zones, the year 0, huge salaries, searching and sorting with accents, and saving while the server is down. After 40 seconds of that, a press of Declined isn't saved, and the page says so. A name of 100 letters with no space overflows a phone's screen.
- **Size:** 20,000 people with 120,000 results, 30 assessments and 15 open openings. The first screen takes 1.4 s in Chromium, and Candidates 0.5 s.

I couldn't try `out/backup` or the Docker files, since this toolchain lacks the tool that writes them.

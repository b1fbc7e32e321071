# Reviews

## 2027-01-09, of commit 36c100a
One bug, in the form that edits an entry. None was found in suggesting each deadline once. Ann, Cy and Di are as in TICKET.md's cases, on 2027-03-01.

### Bug: words typed into a private entry are published without the refusal, if they come back as a draft
- **Input:** Ann keeps an entry "P" private. She opens Edit, which says "Only you can see this entry", and types "My manager is why I left" as its text. She doesn't save. She shares P, with its old words, from another device. She reloads the Edit screen, which brings her typing back, and presses Save once.
- **Right answer:** that Save is refused, and Cy still reads the old words. NOTES.md says: "An edit to a private entry is refused if the entry has been shared meanwhile. Saving again shares the new words." That's what happens without the reload.
- **What it did:** it saved at the first press, and Cy was sent "My manager is why I left". The line under the heading had changed to "This entry is shared", but the draft's notice only said "You typed this earlier, and it hasn't been saved".
- **One device is enough:** type the words, then press My diary, Share P, Edit P and Save. The result is the same.

### For the owner to decide
Each of these was seen, and each follows README.md or NOTES.md.
1. **On a milestone's planned day, its to-dos are a day late.** Cy plans to arrive on March 1, and has a to-do for the day of arrival. On March 1, Today says that the milestone "should come today", and that the to-do is "Due Mar 2, 2027 (estimated)". One for the day before arrival is due on March 1, and isn't overdue. So something to do at the airport is shown for tomorrow until Cy says "I've arrived". Should a plan for today count as today, for due dates?
2. **A tick carries over to a task that was never done.** Cy adds Ann's "Give biometrics" and ticks it. Ann changes its task to "Book the medical". Cy's list now has "Book the medical" under Done, with no notice, and another entry's "Book the medical" for the same day isn't suggested. Should a to-do say that its task has changed?
3. **Marking advice as outdated can get it suggested again.** Ann and Di have the same deadline. Cy dismisses Ann's, or adds and ticks it. The admin marks Ann's as outdated, and Di's is now suggested to Cy, with no warning. This is the open question in NOTES.md.
4. **Someone who has left can't take their diary back.** Once Ann is disabled, Movers still lists her and her entry, and she can't sign in to withdraw it. Staff would have to mark each entry as outdated. Should disabling offer to hide them?
5. **Fewer accounts can stop the app than the 70 that README.md gave.** Each writer shared 2,000 entries, with names, places, titles and tasks at or near their longest, in emoji. At 26 writers, sorting Review by title failed with a 507. At 46 so did suggestions, which Today and To do wait for, and at 48 so did Review itself. With short words, all of those still worked at 90 writers. Should a new server start as "Invitation only"?

### What was tried, and was right
- **The built server against a separate model:** 4,500 random steps in three runs, with writers, readers and an admin, tied and overdue milestones, other people's ids, and nine kills and restarts. After each step, one reader's timeline, to-dos, suggestions and "more" were compared.
- **Tasks** with composed and decomposed accents, no-break spaces and curly apostrophes, and in Japanese, Hindi, Thai, Arabic, Greek and Turkish. Different words such as ビザ and ピザ stay apart.
- **Edges:** dates in 2000 and 2099, odd ways to type days, extreme page numbers and counts, 1,990 entries of nearly 5,000 characters in one diary, and data saved by the version before deadlines.
- **Accounts:** a stranger, inviting an existing member or a higher rank, joining while invited, and being disabled or demoted with a screen open.
- **The page:** double presses, lost and late replies, going offline, a full list, an entry or a to-do that changes under an open form, and 600 random steps. Pictures at 360 pixels have Today's six labels apart.

### What's called proved
In a copy, four slips left the claims in their files proved: a rename that keeps the old name, an edit that leaves a to-do as it was, a removal that forgets that the deadline was ever added, and a My diary that calls every entry private. The program has none of them, and README.md now says that those parts are only tested.

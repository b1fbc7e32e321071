# Reviews

## 2027-01-09, of commit 36c100a
One bug, in the form that edits an entry. None was found in suggesting each deadline once. Ann, Cy and Di are as in TICKET.md's cases, on 2027-03-01.

### Bug: words typed into a private entry are published without the refusal, if they come back as a draft
- **Input:** Ann keeps an entry "P" private. She opens Edit, which says "Only you can see this entry", and types "My manager is why I left" as its text. She doesn't save. She shares P, with its old words, from another device. She reloads the Edit screen, which brings her typing back, and presses Save once.
- **Right answer:** that Save is refused, and Cy still reads the old words. NOTES.md says: "An edit to a private entry is refused if the entry has been shared meanwhile. Saving again shares the new words." That's what happens without the reload.
- **What it did:** it saved at the first press, and Cy was sent "My manager is why I left". The line under the heading had changed to "This entry is shared", but the draft's notice only said "You typed this earlier, and it hasn't been saved".
- **One device is enough:** type the words, then press My diary, Share P, Edit P and Save. The result is the same.

### For the owner to decide
Each of these was seen, and each follows README.md or NOTES.md.
1. **On a milestone's planned day, its to-dos are a day late.** Cy plans to arrive on March 1, and has a to-do for the day of arrival. On March 1, Today says that the milestone "should come today", and that the to-do is "Due Mar 2, 2027 (estimated)". One for the day before arrival is due on March 1, and isn't overdue. So something to do at the airport is shown for tomorrow until Cy says "I've arrived". Should a plan for today count as today, for due dates?
2. **A tick carries over to a task that was never done.** Cy adds Ann's "Give biometrics" and ticks it. Ann changes its task to "Book the medical". Cy's list now has "Book the medical" under Done, with no notice, and another entry's "Book the medical" for the same day isn't suggested. Should a to-do say that its task has changed?
3. **Marking advice as outdated can get it suggested again.** Ann and Di have the same deadline. Cy dismisses Ann's, or adds and ticks it. The admin marks Ann's as outdated, and Di's is now suggested to Cy, with no warning. This is the open question in NOTES.md.
4. **Someone who has left can't take their diary back.** Once Ann is disabled, Movers still lists her and her entry, and she can't sign in to withdraw it. Staff would have to mark each entry as outdated. Should disabling offer to hide them?
5. **Fewer accounts can stop the app than the 70 that README.md gave.** Each writer shared 2,000 entries, with names, places, titles and tasks at or near their longest, in emoji. At 26 writers, sorting Review by title failed with a 507. At 46 so did suggestions, which Today and To do wait for, and at 48 so did Review itself. With short words, all of those still worked at 90 writers. Should a new server start as "Invitation only"?

### What was tried, and was right
- **The built server against a separate model:** 4,500 random steps in three runs, with writers, readers and an admin, tied and overdue milestones, other people's ids, and nine kills and restarts. After each step, one reader's timeline, to-dos, suggestions and "more" were compared.
- **Tasks** with composed and decomposed accents, no-break spaces and curly apostrophes, and in Japanese, Hindi, Thai, Arabic, Greek and Turkish. Different words such as ビザ and ピザ stay apart.
- **Edges:** dates in 2000 and 2099, odd ways to type days, extreme page numbers and counts, 1,990 entries of nearly 5,000 characters in one diary, and data saved by the version before deadlines.
- **Accounts:** a stranger, inviting an existing member or a higher rank, joining while invited, and being disabled or demoted with a screen open.
- **The page:** double presses, lost and late replies, going offline, a full list, an entry or a to-do that changes under an open form, and 600 random steps. Pictures at 360 pixels have Today's six labels apart.

### What's called proved
In a copy, four slips left the claims in their files proved: a rename that keeps the old name, an edit that leaves a to-do as it was, a removal that forgets that the deadline was ever added, and a My diary that calls every entry private. The program has none of them, and README.md now says that those parts are only tested.

## 2027-01-09, a second review, of commit 7019b7f
One small bug, in how right-to-left text is shown. This review looked where the first didn't: the built page in a real Chromium, mail, invitations and the data folder. The first review's bug wasn't tried again, and the code hasn't changed since. Dates here are by the real clock, on 2027-01-09.

### Bug: in Arabic or Hebrew, a move is shown backward, and an entry's words are out of order
- **Input:** Ann is moving from "دبي" (Dubai) to "تورونتو" (Toronto). She shares an entry whose text is the line below, which means "First book a VFS appointment, then send the passport". Cy opens Timeline and Movers in Chromium.

      أولا احجز موعد VFS ثم أرسل جواز السفر

- **Right answer:** the arrow points from Dubai to Toronto, and the sentence starts at its right end, with "First". The app takes places and entries in any script, for people who are moving from anywhere, and advice about Canada will often have a Latin name in it.
- **What it did:** on her card and on Movers, the arrow points from Toronto to Dubai. Tel Aviv and Toronto in Hebrew are reversed too. Her sentence's halves change places around "VFS", so from the right it reads "then send the passport VFS first book an appointment". On Movers, "1 entry" is split, with the whole route between "1" and "entry".

### For the owner to decide
Each of these was seen.
1. **A private entry's words can stay in the browser after signing out.** Ann opens a private entry, adds to its text, and signs out without saving. The browser's local storage still has the whole saved text and the new one, in plain words. An unsent new entry was still there after someone else had signed in. No screen shows them to that person, but the browser's developer tools would. That keeps Ann's draft for her, but it's an exception to rule 5 that neither README.md nor NOTES.md gives. Should signing out erase drafts, for shared computers?
2. **A disabled admin can come back by an invitation that they sent.** An admin invites their own second address as an admin, and is then disabled. The link still works, and that account is an admin. A coordinator can come back as a mover in the same way, even with "Invitation only". People doesn't say who invited whom. Also, a coordinator can enable a mover whom an admin disabled. Should disabling someone end the invitations that they sent?
3. **A late permit hides the advice for before arrival.** Cy planned the permit for November 1, arrival for December 1 and a home for January 1, and is still waiting. Arrival counts as tomorrow, so a to-do for 14 days before it is already overdue, and Ann's "Book the shippers", 21 days before it, is too old to be suggested. When Cy presses "I've got my permit", arrival and the home are both saved as planned for today. Today then says that the next milestone "should come today", and drops its advice to update the dates. This follows NOTES.md. Should later plans keep their distance from a late milestone?
4. **Discard doesn't stop a Share that's waiting.** With no network, Ann presses "Share with other movers", and six seconds later "Discard". The form stays as it was, and still says "Waiting for the server". When the network returns, the entry is published. "Keep it private" doesn't stop it either, but the page then says that the press didn't count. After 35 seconds offline, Discard works and nothing is published. Should Discard say that it's too late?

### What was tried, and was right
- **Presses in Chromium:** double clicks and double taps on a tick, "Not for me" and Withdraw, and Enter held down on the last two. Each acted once.
- **Forms:** a draft of the dates after a milestone was reached, two tabs writing at once, an edit to a private entry that's shared while it's invalid or offline, clearing a deadline or its province, an entry revised under a coordinator's form, and someone else signing in over an ended session. In scenes, a new entry's date was right past midnight, and in the next day's draft.
- **Screens:** 320 pixels wide, six browser languages, opening the app in a new time zone, overdue and empty stages, malformed addresses, a search with `+ & % #`, and deciding the only entry on Review's last page.
- **Mail and accounts:** a relay that refuses or defers some addresses among good ones, three forms of SITE_URL, the link of a disabled or deleted invitee, a coordinator changing an admin's invitation, and ADMIN_EMAIL naming a mover or an invitee.
- **The data folder:** the server refused to start with its log cut short, changed by a bit or missing, or with another server on it. A deleted entry's words were still in the log when the server stopped, and gone after a restart.
- **Size:** with 2,000 entries of 1,500 characters, My diary opened in 2 seconds and a mover's page in 3. With 10,000, and 200 callers asking for Today every two seconds, none failed or took over 0.1 seconds.

Backups weren't tried, since this machine lacks the tool that `stet deploy docker` needs.

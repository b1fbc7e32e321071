# Diaries From a Step Ahead

A shared diary for employees who are moving to Canada. Each records six milestones, actual or planned, and writes dated entries. The app stretches everyone's entries to fit the reader's own dates, so that what someone wrote halfway through a 40-day wait for a permit turns up halfway through your 120. An entry can also have a deadline, such as "30 days after applying". That isn't stretched, but counted from your own milestone.

- **Today** shows what others wrote at your stage, and what's coming next, under your most pressing to-dos and suggestions.
- **To do** is your private list, of deadlines from entries and to-dos of your own. It also suggests other people's deadlines that are near, each only once.
- **Timeline** has every entry on your dates, to search and filter.
- **Movers** compares how long each stage took, and draws how one move is stretched onto yours.
- **My diary** is where you write. An entry can be shared, kept private or withdrawn.
- **Review** is where coordinators go through readers' reports and mark advice as outdated. Their own entries are left to other staff.

Two deadlines are the same if they have the same milestone, days and task, whatever their provinces and writers, and ignoring case, accents and extra spaces. As in a search, different ways to type one character match too, such as ’ and ', or ß and ss. **Any other wording is a different deadline,** so "Give biometrics", "Give biometrics." and "Give your biometrics" are all suggested.

What people type reads in its own direction, so Arabic and Hebrew go from right to left, while the app's own words stay left to right. **It goes by the first letter** of each paragraph, name, place, title or task. So an Arabic sentence that begins with "VFS" is laid out as an English one would be.

Unsaved drafts stay in the browser through a reload. Signing out erases them, after a warning, and so does someone else's signing in.

## Starting it
It's written in Stet, and needs Node 22.15 or later.

    stet run --watch       # serves it at http://127.0.0.1:8081, and prints the mail that it would send
    stet test --scripts    # runs the tests, and then the built server
    stet prove             # proves the claims

It starts with no settings and no data, and anyone can join. To have an admin, set ADMIN_EMAIL and ADMIN_PASSWORD. Under People, in the account menu, the admin can make joining by invitation only, make coordinators, and demote or disable other admins. Demoting or disabling someone deletes the invitations of theirs that are still waiting. Anyone can change their own name under Your account.

## What's proved, and what's only tested
The proofs are about the server: what it saves, and what it sends. They take Stet's store and sign-in on trust, and say nothing of a call that panics or runs out of memory. **All of the page is only tested,** including how it reports a device's clock. Given that report, each person's "today" is proved to turn at their own midnight.

Below, a milestone that's only planned counts as tomorrow at the earliest, even if it's planned for today. Another writer's counts, at the earliest, as the day after their latest entry that the reader can see.

**Entries on Today, Timeline, a mover's page and an entry's own page.** It's proved that:
- Each is the reader's own, or is shared and not marked outdated, and has its saved words.
- One says "Reported" just if this reader has a report waiting on it, whoever else has.
- One writer's entries are in the order of their dates, and none comes twice. That holds from page to page of a stage, and across Today's two lists.
- Each is the same proportion of the way between the reader's milestones as between its writer's, rounded down to a day. Before the first or after the last, it keeps its distance in days. It never crosses a milestone, and the reader's own stay on their own dates.
- With no filter, Timeline has every entry that the reader may read, and a mover's page has all of those by that mover. Today only leaves out someone else's entry from the reader's stage, or from ahead, if four that are at least as near have filled its list.
- A reader is in the stage that they last said they'd reached, whatever their clock or their plans say.

Which entries a filter or a search keeps is only tested. So are today's marker, the page that opens first, and an entry's thanks and writer's name. Ties, here and among suggestions, are proved to go by the entries' ids. That this is the order of adding is only tested.

**My diary.** It's proved to list all of the user's own entries and no others, newest first. What it says of each, including whether it's private, is only tested.

**Movers.** It's proved to list just the other people who have an entry that the reader may read, with their saved dates and the number of those entries. The shortest and longest times for a stage come from those of them who have finished it. The median, the names, the order, and that every such stage gets its figures are only tested.

**To-dos and suggestions.** It's proved that:
- A list has just its owner's to-dos, by due date and in the right groups. Each is due exactly its saved number of days from the owner's own milestone, and is estimated until that's reached.
- Nothing that anyone else does moves a to-do's date.
- A to-do from an entry has that entry's present task and title, and offers a new date just if its milestone or days differ. If the entry is off the timeline or has no deadline, the to-do says nothing of it.
- A ticked to-do is done, unless it shows an entry's task that differs from the one that its tick was sent with. Just then, it says that its task has changed. Tasks are compared by their SHA-256 digests. That the page sends the task that it showed is only tested.
- Each suggestion is someone else's deadline from the timeline, for the reader's province or all of Canada, and is due from 7 days ago to 30 days ahead. They go by due date, and then by most thanks.
- No two suggestions are the same, and none is the same as a to-do on the list. Nor is any the same as what an added or dismissed entry says now, while that's on the timeline.
- Any other deadline that meets those rules is left out only if the same one comes before it. The rest are all sent or counted as "more", which counts nothing else.

Those proofs go by a saved record of the entries that the reader has added or dismissed. Adding or dismissing is proved to put an entry there. That it stays there, as when its to-do is removed, and that no other gets there, is only tested. So is ignoring the right case, accents and spaces in a task. The writer's name, the order of to-dos that are due on one day, Today's choice of five, and the due date shown with an entry are only tested too.

**Secrets.** It's proved that what's sent for Today, To do, Timeline, Movers, a mover's page and an entry's own page gives away none of these, even by a count, an order, a search or a refusal:
- What someone else's private, withdrawn or outdated entry says, or whether it exists.
- The dates and places of someone who shares nothing.
- What anyone else has on their list, or has dismissed.

That doesn't cover how long a reply takes, or the marks, thanks and reports on a hidden entry. Tests check that no route at all gives away a hidden entry, a report (even to a writer who is staff), a to-do list (even to an admin), an email address or the dates of someone who shares nothing.

**Review.** It's proved that a coordinator can open every entry that someone else shares, and that a private one or their own is refused as if it didn't exist. Neither of those is in the table, or in the sum of "On timelines" and "Hidden as outdated". Each total by itself, and the table's search, filters, order and count of matches, are only tested.

**Who can change what.** These are proved of every route, and also checked on every change:
- Nobody but its owner changes a diary, its dates or its entries.
- Nobody but its owner changes a to-do list, or the record of what they've added or dismissed.
- Only a coordinator or an admin marks an entry as outdated. The mark stays until one of them lifts it, or the entry is deleted.
- Nobody marks their own entry, lifts its mark or dismisses its reports, whatever their role. In Review, this rests on a check of who is calling, which is made on every call.
- Only an admin changes who may join. While it's by invitation only, only staff can add a new person's name. That nobody gets an account without a name, that no code is mailed, and that the choice survives a restart are only tested.
- Only staff are saved as an invitation's sender, each in their own name, and that's only forgotten along with the invitee's name. That every invitation saves its sender, and ends when they're disabled or demoted, is only tested, against a model and in races.
- Nobody thanks or reports in another's name, and a deleted entry leaves no mark, thanks or report behind.
- No diary grows past 2,000 entries.
- No entry or reached milestone is given a date that's still to come in every time zone.

**What each change does.** Of the changes that the app has now, it's proved that:
- A new date is refused if it's in the future by the mover's own clock, unless it's a plan. A date that's already saved can stay.
- A writer can always withdraw an entry, and anyone with room in their diary can add one that's dated today or earlier.
- Withdrawing or marking an entry hides it from every other mover, and lifting a mark shows it again.
- Changing your name changes nobody else's.
- Editing never shares an entry, and neither editing nor sharing lifts a mark.
- An edit from a screen that calls the entry private is never saved into one that's shared. Nor is one that the page has stamped as typed in private, unless the page says that its writer has been warned. That the page stamps the right drafts, keeps the stamp however they come back, and says so only after a refusal, is only tested, against a model.
- Adding a deadline saves the milestone and days that were seen, and leaves the list as it was if that entry is on it already. Adding or dismissing an entry that's off the timeline is refused as if it didn't exist.
- Ticking, editing or removing a to-do, taking its new date or giving it one's own task changes nothing else on the list. One that isn't on the caller's list gets the same refusal, whether or not it's someone else's.
- A tick saves the digest of the task that it's sent with, and unticking forgets that.
- Anyone with dates and fewer than 200 to-dos can write one, and anyone can tick their own.

That an edit to an entry, a to-do, a name or the dates form saves what was typed is only tested. So is accepting the other valid changes, refusing those from a screen that's out of date, and letting an entry's to-do take one's own words only while its advice is gone.

That a diary's milestones are in order, the limits on a task and its days, and a list's 200 are checked at run time, by their types. Races on one entry are tested against a model, in about 700 simulated runs, and in all 840 orders of any four of the seven things that people can do to it. Six races on one list are each tested in a few orders.

## How much it holds
Each timeline is worked out from all the entries, and again every few seconds while it's on a screen. With 10,000 of the largest entries, that took 15 to 30 ms, and a search took 500 ms (test/large.mjs). With 120,000 short ones it took 325 ms. Suggestions are worked out in the same way, and then compared. They took 25 ms for 10,000 short tasks, 60 ms for 10,000 of the longest, and under 300 ms for 140,000 short ones. A full to-do list takes under 10 ms. Each deadline that someone adds or dismisses leaves a small row, which stays even if its entry is deleted. At 160,000 entries, Today and Review failed for everyone, at the server's limit on one request's memory. With the longest names, places, titles and tasks, 46 full diaries were enough to stop suggestions, which Today and To do wait for, and 26 to stop sorting Review by title. So choose "Invitation only" for a server that strangers can reach.

## Reading the code
NOTES.md has the rules. share/stretch.stet does the stretching, src/line_up.stet the ordering, and src/cards.stet builds a reader's timeline. src/state.stet has the saved data and its rules, and src/access.stet says who may see what. share/deadlines.stet works out a due date, src/todos.stet changes a list, and src/todo_list.stet and src/suggestions.stet show it. src/gist.stet says when two deadlines are the same. The screens are in site/src/, where typed_text.stet shows typed text in its own direction. test/right_to_left.mjs measures that in Chromium. Each query has its claims at its top, src/promises.stet and src/todo_promises.stet define the words that they use, and src/privacy.stet has those about secrets.

The page uses Stet's look, data table, pagination, tabs, menus, dialogs, toasts, tooltips and drafts. It leaves out these parts:
- combobox, since its longest list has 13 provinces, and a select does for that.
- diff_view, since a revised entry's earlier words aren't kept.
- zoomable, since the one drawing fits a phone.
- shortcuts, since there are only a few screens, and people visit them now and then.
- data_table for Movers, which is a chart, for People, which is the starter's list, and for To do, which is a checklist with one fixed order and no columns.
- pagination for suggestions, since they leave as they're added or dismissed, and would slide between pages.

## Putting it online
For a hosting service, run `stet release --verify --target x86_64-linux-gnu` and then `stet deploy docker`, which adds a Dockerfile and out/backup. Ship everything in out/, and give it these settings. `stet doc DEPLOY BACKUPS` has the rest.
- HOST=0.0.0.0 serves other machines, and PORT is 8080 by default. HOSTS lists the names that people call it by, separated by commas, such as notes.example.com or a router's nas.lan or nas.fritz.box. The server refuses any other, apart from an address or a local name such as localhost.
- STET_BEHIND_PROXY=https says that a proxy in front of it handles TLS. With no proxy, as on a local network, set it to `none`. Passwords and cookies then travel unencrypted.
- DATA is the folder that it saves in, which has to be on a disk that lasts. After the first start, set DATA_THERE=1, so that it won't start empty if that disk is missing. Back it up with `out/backup --from FOLDER --to NEW_FOLDER`, and never with cp.
- ADMIN_EMAIL and ADMIN_PASSWORD add an admin. Use an address that's yours, since its mail can reset the password. If no admin can sign in, a new address adds another.
- SMTP is the mail relay's HOST:PORT, and SMTP_LOGIN is user:password@HOST if it needs a login. MAIL_FROM is the sender's address, and SITE_URL is where a mail's links lead.

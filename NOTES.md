# Notes

## Open questions
None.

## Rules that always hold
Who may do what:
- A visitor can only sign in, reset a password, or join while anyone may.
- A mover keeps one diary, reads what others share, says that an entry helped, and reports one that seems out of date. They also keep one to-do list. Anyone can change their own name.
- A coordinator can also mark a shared entry as outdated, lift that mark, dismiss reports, and invite or disable movers. An admin can also give out roles, and choose who may join.

The rules:
1. Entries by one writer between the same two milestones keep their order for every reader, however the dates are stretched.
2. An entry stays between the same two milestones for every reader, at the same proportion of the way.
3. Only its owner can change a diary, its dates or its entries. A coordinator or an admin can't.
4. An entry that's withdrawn or marked outdated leaves everyone else's timeline.
5. Nobody but its writer can read an entry that's private or withdrawn, not even a coordinator.
6. Only a coordinator can mark an entry as outdated, or lift the mark. Its writer still sees it, with the reason. Editing or sharing it again doesn't lift it.
7. A diary's milestones are in order, and the ones that have happened come first.
8. No entry, and no milestone that has happened, is given a date in the future. One that's already saved can keep its date after a flight west.
9. Nobody thanks or reports in someone else's name.
10. While joining is by invitation only, nobody joins without an invitation, and only an admin can change that choice. ADMIN_EMAIL still adds an admin.
11. Nobody marks their own entry, lifts its mark, or dismisses or sees the reports on it, whatever their role.
12. Only staff can tell that someone else has reported an entry.
13. A due date is exactly its number of days from the reader's own milestone, whatever the writer's dates.
14. Only its owner can see or change a to-do list, or tell what they've added or dismissed. Staff can't, and nothing that anyone else does moves a to-do's date.
15. A list and its suggestions give away nothing of an entry that's off their owner's timeline, beyond the milestone and days that they'd added.
16. No two of a mover's suggestions are the same, and none is the same as a to-do on their list.
17. A deadline that could be suggested is only left out because the same one comes before it, is in an entry that they've added or dismissed, or is on their list.
18. Nobody gets in by an invitation whose last sender was disabled or demoted before it was accepted, unless it was sent before senders were saved.
19. What someone typed into a private entry reaches nobody else unless they choose to share those words.
20. Signing out erases all of that account's drafts from the browser, and so does someone else's signing in.
21. A writer's edit never makes a tick count for a different task than the one that was showing when it was made, if one was.

## Other rules
- There are six milestones, in a fixed order, and two may fall on one day.
- An "earlier mover" is anyone else who has written at that stage, even if they began their move after the reader did.
- An entry that's written on a milestone's day belongs to the stage that begins on it.
- Before the first milestone and after the last there's nothing to stretch between, so an entry keeps its distance in days.
- A stretched date is rounded down to a whole day.
- Nobody moves on to a stage until they say that they've reached it. A planned milestone counts, at the earliest, as the day after that mover's latest entry that the reader can see. The reader's own is also after today, and after their last milestone.
- Entries that a writer gave the same date stay in the order that they were added.
- A diary holds up to 2,000 entries, shared or not.
- Dates are in the years 2000 to 2099.
- "Today" is each person's own, by the clock of the device on which they last opened the app, or whose time zone has since changed with it open.
- When a milestone is reached late, any later plan that it overtook moves up to that date.
- An edit to a private entry is refused if the entry has been shared meanwhile, however its draft has come back. Saving again from that screen shares the new words, but a draft that comes back once more is refused once more. An edit that was all typed while the entry was shared isn't refused for this, unless the entry has been shared or withdrawn under its open screen.
- An unsaved entry, edit or dates form is a draft, which outlasts a reload but may go once its session has ended. If there are any, in any tab, signing out first says that they'll be lost, and offers to stay. So does "Sign in with it" after choosing a password, since that signs out whoever is there. Typing in any other form is erased with no warning.
- A report hides nothing by itself. Marking the entry or finding it accurate clears its reports.
- Other people see a mover's name, places and dates only while one of their entries is shared. How long a stage usually takes is worked out from those movers who have finished it.
- On Movers, a bar stops at 730 days. A longer one is shown as cut, with its total.
- A search looks for every word among its first 200 bytes, ignoring case and accents. It looks in a deadline's task too.
- Disabling an account leaves its shared entries in place.
- Review treats a coordinator's or an admin's own entries as missing. Reports on them wait for other staff, even if there are none yet.
- A report that's being typed stays open if its card, or its mover's page, goes. Leaving the screen closes it.
- A report's note and a mark's reason keep their line breaks, since each paragraph has its own direction. A route's arrow always points from left to right.
- Staff can't remove an entry. Words that are posted again are a new entry, with no mark.
- A server starts by letting anyone with an email address join. While it's by invitation only, no code to join is mailed or accepted, even one that was asked for earlier. A code that hasn't expired works again if joining is reopened.
- Disabling or demoting someone deletes every unaccepted invitation that they were the last to send, and enabling them brings none back. Changing an invitee's role, or their asking for another link, doesn't change who sent it.
- A name isn't blank, and has up to 100 characters. A new one shows wherever the old one did, even on earlier marks and reports.

Deadlines and to-dos:
- An entry can have one deadline: a task of up to 120 characters that isn't blank, a milestone, 0 to 365 days before or after it, and one province or all of Canada. It's part of the entry's words, so changing it revises the entry.
- A due date is counted from the day that the reader's timeline uses for the milestone, so a late plan counts as tomorrow. It's "estimated" until they've reached the milestone.
- Anyone who has dates can add the deadline from any card, unless that deadline has changed since they saw it. Adding an entry that's already on the list changes nothing, but another entry's deadline can be added even if it's the same. Once a to-do has been removed, or made one's own, its entry can be added again.
- A list holds 200 to-dos, done or not. They're Overdue (before today), Due soon (today to 14 days ahead), Later or Done, and go by due date and then in the order that they were added.
- A to-do from an entry shows its present task, and keeps the milestone and days that were added. If the writer changes those, it offers the new date, and taking that keeps the tick. An offer that has changed since it was seen is refused. 0 days before is the same as 0 days after.
- A tick on a to-do from an entry is for the task that the screen showed, even if that was out of date. While the task differs from that, ignoring what suggestions ignore, the to-do is unticked, goes by its due date, and says that its task has changed, but never from what. Ticking it again replaces the earlier tick.
- A tick counts while the advice is no longer available, and once the to-do has been made one's own. One that was made with no task showing, or before tasks were saved with ticks, counts for any task.
- If the entry is off the timeline or has no deadline, its to-do only says "This advice is no longer available". Only then can it be given a task, which makes it one's own for good. One's own entry never leaves one's timeline until it's deleted.
- Suggestions are other people's deadlines that are due from 7 days ago to 30 days ahead, for the reader's province or all of Canada. They go by due date, then by most thanks, and then in the order that the entries were added. To do shows 50 at first, and more on request.
- Two deadlines are the same if they have the same milestone, days and task, whatever their provinces and writers. In a task, case, accents and extra spaces are ignored. As in a search, so are different ways to type one character, such as curly and straight apostrophes.
- Of several that are the same and could be suggested, only the first is, in its own place. "More" doesn't count the rest.
- An entry whose deadline was ever added or dismissed isn't suggested again, even if that deadline changes. Nor is any that's the same as its present deadline, while it's on the reader's timeline. Once it's off, it holds back nothing, so someone else's copy can be suggested.
- Nothing is suggested that's the same as a to-do, done or not, by the task, milestone and days that it shows. One whose advice is no longer available shows no task, and so holds back nothing.
- Today shows the first five overdue or due-soon to-dos and the first five suggestions, and how many more there are. Its six milestone labels stay apart on a phone 360 pixels wide.

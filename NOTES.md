# Notes

## Open questions
None.

## Rules that always hold
Who may do what:
- A visitor can only sign in, reset a password, or join while anyone may.
- A mover keeps one diary and one to-do list, reads what others share, says that an entry helped, and reports one that seems out of date. Anyone can change their own name.
- A coordinator can also mark a shared entry as outdated, lift that mark, dismiss reports, and invite or disable movers. An admin can also give out roles, and choose who may join. Coordinators and admins are the staff.

Diaries:
1. Entries by one writer between the same two milestones keep their order for every reader, however the dates are stretched.
2. An entry stays between the same two milestones for every reader, at the same proportion of the way.
3. Only its owner can change a diary, its dates or its entries. Staff can't, even to remove an entry.
4. An entry that's withdrawn or marked outdated leaves everyone else's timeline.
5. Nobody but its writer can read an entry that's private or withdrawn, not even staff.
6. A diary's milestones are in order, and the ones that have happened come first.
7. No entry, and no milestone that has happened, is given a date in the future. One that's already saved can keep its date after a flight west.

Marks and reports:

8. Only staff can mark an entry as outdated, or lift the mark. Its writer still sees it, with the reason, and editing or sharing it again doesn't lift it.
9. Nobody marks their own entry, lifts its mark, or dismisses or sees the reports on it, whatever their role. Review treats it as missing, and its reports wait for other staff, even if there are none yet.
10. Nobody thanks or reports in someone else's name, and only staff can tell that someone else has reported an entry.

Joining:

11. While joining is by invitation only, nobody but ADMIN_EMAIL's admin is added without an invitation. No code to join is mailed or accepted then, though one that hasn't expired works again if joining is reopened. Only an admin can change that choice, and a new server lets anyone join.
12. Disabling or demoting someone deletes, for good, every unaccepted invitation that they were the last to send. Changing an invitee's role, or their asking for another link, doesn't change who sent it. One from before senders were saved has no sender, and stays.

Drafts, which are an unsaved entry, edit or dates form:

13. What someone typed into a private entry reaches nobody else unless they choose to share those words. If the entry has been shared meanwhile, Save is refused once each time that the draft comes back, and saving again from that screen shares the words. Other edits are only refused for this if the entry has been shared or withdrawn under their open screen.
14. Signing out erases all that the account has typed in the browser, and so does someone else's signing in. If any tab has a draft, signing out warns of that first, and offers to stay. So does "Sign in with it", after choosing a password. Otherwise a draft outlasts a reload, though it may go once its session has ended.

To-dos and suggestions:

15. A due date is exactly its number of days from the reader's own milestone, whatever the writer's dates.
16. Only its owner can see or change a to-do list, or tell what they've added or dismissed. Staff can't, and nothing that anyone else does moves a to-do's date.
17. A list and its suggestions give away nothing of an entry that's off their owner's timeline, beyond the milestone and days that they'd added. So such an entry holds back no suggestion.
18. A tick only counts for the entry's task that the screen showed, even if that was out of date. While the task differs, as suggestions compare them, the to-do isn't done, and says that its task has changed, but never from what. Ticking it again replaces the tick. A tick does count while the advice is no longer available, and once the to-do has been made one's own. One that was made with no task showing, or before tasks were saved with ticks, counts for any task.
19. No deadline is suggested twice, and none is lost among its copies. One that could be suggested is left out just if it's the same as one of these:
    - A suggestion that comes before it. That one keeps its own place, and "more" doesn't count the rest.
    - A to-do, done or not, by the task, milestone and days that it shows.
    - The present deadline of an entry on the reader's timeline that they've ever added or dismissed. So that entry is never suggested again, even if its deadline changes.

## Other rules
Timelines:
- Two milestones may fall on one day. An entry that's written on a milestone's day belongs to the stage that begins on it.
- An "earlier mover" is anyone else who has written at that stage, even if they began their move after the reader did.
- Before the first milestone and after the last there's nothing to stretch between, so an entry keeps its distance in days.
- Entries that a writer gave the same date stay in the order that they were added.
- Nobody moves on to a stage until they say that they've reached it. A planned milestone counts, at the earliest, as the day after that mover's latest entry that the reader can see. The reader's own is also after today, and after their last milestone.
- "Today" is each person's own, by the clock of the device on which they last opened the app, or whose time zone has since changed with it open.
- A search looks for every word, ignoring case and accents. It looks in a deadline's task too.

People:
- Other people see a mover's name, places and dates only while one of their entries is shared.
- On Movers, how long a stage usually takes is worked out from those who have finished it. A bar stops at 730 days, and a longer one is shown as cut, with its total. A route's arrow points from left to right in any script.
- A name isn't blank, and has up to 100 characters. A new one shows wherever the old one did, even on earlier marks and reports.

Reports:
- A report hides nothing by itself, and a reader's second report on an entry replaces their first. Marking the entry or finding it accurate clears its reports.
- A mark belongs to one entry, so words that are posted again have none.
- A report that's being typed stays open if its card, or its mover's page, goes. Leaving the screen closes it.
- A report's note and a mark's reason keep their line breaks.

Deadlines and to-dos:
- An entry can have one deadline: a task of up to 120 characters that isn't blank, a milestone, 0 to 365 days before or after it, and one province or all of Canada. It's part of the entry's words, so changing it revises the entry. 0 days before is the same as 0 days after.
- A due date is counted from the day that the reader's timeline uses for the milestone. It's "estimated" until they've reached that.
- Anyone who has dates can add the deadline from any card, even if it's the same as another on their list, unless it has changed since they saw it. Adding an entry that's on the list changes nothing, until its to-do has been removed or made one's own.
- To-dos are Overdue (before today), Due soon (today to 14 days ahead), Later or Done, and go by due date and then in the order that they were added.
- A to-do from an entry shows its present task, and keeps the milestone and days that were added. If the writer changes those, it offers the new date, and taking that keeps the tick. An offer that has changed since it was seen is refused.
- If the entry is off the timeline or has no deadline, its to-do only says "This advice is no longer available". Only then can it be given a task, which makes it one's own for good. One's own entry never leaves one's timeline until it's deleted.
- Suggestions are other people's deadlines that are due from 7 days ago to 30 days ahead, for the reader's province or all of Canada. They go by due date, then by most thanks, and then in the order that the entries were added. To do shows 50 at first, and more on request.
- Today shows the first five overdue or due-soon to-dos and the first five suggestions, and how many more there are. Its six milestone labels stay apart on a phone 360 pixels wide.

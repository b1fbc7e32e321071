# Notes

## Open questions
- **Who may join?** The server has to work with no settings, so anyone who confirms an email address can join, and then read every shared entry. An employer will probably want invitations only: set `anyone_may_join` to false in share/joining.stet. Until then, someone with about 70 addresses could also post enough entries to stop every timeline (README.md has the figures).
- **Should staff be able to remove someone's entries?** Only a writer can. Disabling an account leaves its entries, and a coordinator can only mark them one at a time, which keeps them in Review. A writer can also get around a mark by posting the same words as a new entry.
- **Should a coordinator review their own entries?** They can now, so they see who reported one, and can lift another coordinator's mark on it. The alternative is to leave those to the other coordinators, of whom there may be none.
- **Is 2,000 entries enough for one diary?** The brief has no limit. This one keeps a single account from swamping everyone's timelines, and allows an entry a day for over five years. It's `most_entries_in_a_diary` in src/state.stet.
- **Are these the right milestones?** The brief names three. There are six here, in a fixed order, and two may fall on one day. Someone who signs a lease from abroad records the day that they moved in.
- **Who is an "earlier mover"?** Anyone else who has written at that stage, even if they began their move after the reader did.

## Rules that always hold
Who may do what:
- A visitor can only join, sign in or reset a password.
- A mover keeps one diary, reads what others share, says that an entry helped, and reports one that seems out of date.
- A coordinator can also mark a shared entry as outdated, lift that mark, dismiss reports, and invite or disable movers. An admin can also give out roles.

The rules:
1. Entries by one writer between the same two milestones keep their order for every reader, however the dates are stretched.
2. An entry stays between the same two milestones for every reader, at the same proportion of the way.
3. Only its owner can change a diary, its dates or its entries. A coordinator or an admin can't.
4. An entry that's withdrawn or marked outdated leaves everyone else's timeline.
5. Nobody but its writer can read an entry that's private or withdrawn, not even a coordinator.
6. Only a coordinator can mark an entry as outdated, or lift the mark. Its writer still sees it, with the reason. Editing or sharing it again doesn't lift it.
7. A diary's milestones are in order, and the ones that have happened come first.
8. No entry, and no milestone that has happened, is given a date in the future. One that's already saved can keep its date after a flight west.
9. Nobody thanks or reports in someone else's name.

## Other rules
- An entry that's written on a milestone's day belongs to the stage that begins on it.
- Before the first milestone and after the last there's nothing to stretch between, so an entry keeps its distance in days.
- A stretched date is rounded down to a whole day.
- Nobody moves on to a stage until they say that they've reached it. A planned milestone counts, at the earliest, as the day after that mover's latest entry that the reader can see. The reader's own is also after today, and after their last milestone.
- Entries that a writer gave the same date stay in the order that they were added.
- A diary holds up to 2,000 entries, shared or not.
- Dates are in the years 2000 to 2099.
- "Today" is each person's own, by the clock of the device on which they last opened the app, or whose time zone has since changed with it open.
- When a milestone is reached late, any later plan that it overtook moves up to that date.
- An edit to a private entry is refused if the entry has been shared meanwhile. Saving again shares the new words.
- A report hides nothing by itself. Only coordinators see it, and marking the entry or finding it accurate clears its reports.
- Other people see a mover's name, places and dates only while one of their entries is shared. How long a stage usually takes is worked out from those movers who have finished it.
- A search looks for every word among its first 200 bytes, ignoring case and accents.
- Disabling an account leaves its shared entries in place.

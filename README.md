# Diaries From a Step Ahead

This is a shared diary for employees who are moving to Canada. Each mover records six milestones, actual or planned, and writes dated entries. The app stretches everyone's entries to fit the reader's own dates, so that what someone wrote halfway through a 40-day wait for a permit turns up halfway through your 100. An entry can also have a deadline, such as "30 days after applying". That isn't stretched, but is counted from your own milestone.

- **Today** shows what others wrote at your stage and what's coming next, under your most pressing to-dos.
- **To do** is your private list, of deadlines from entries and to-dos of your own. It also suggests other people's deadlines that are near.
- **Timeline** has every entry on your dates, to search and filter.
- **Movers** compares how long each stage took, and draws how one move is stretched onto yours.
- **My diary** is where you write. An entry can be shared, kept private or withdrawn.
- **Review** is where coordinators go through readers' reports, and mark advice as outdated.

## Trying it
You need Stet, and Node 22.15 or later. Start the app from this folder, and leave it running:

    stet run --watch

It needs no settings when it's run this way, since it prints its mail in the terminal. **The built server lets nobody join until mail is set up,** as [Putting it online](#putting-it-online) describes.

These steps work whatever today's date is, since both moves are long finished.

1. Open http://127.0.0.1:8081, and press **Create an account**. Enter the email `ann@example.com`, the name `Ann` and the password `a-long-password`, and press **Join**.
2. In the terminal, find the line that says `mail: not sent, to "ann@example.com"`. The next line has her code, which looks like `qig6-rdmz-arze`. Type that under **Code**, and press **Join** again.
3. Give the arrival date from Ann's column below, and press **Continue**. The next form guesses the other dates, and has them all ticked as having happened. Fill it in from her column, and press **Start my diary**.

   | Field | Ann | Cy |
   |-|-|-|
   | Accepted the move | 2023-01-05 | 2023-01-10 |
   | Applied for a permit | 2023-01-25 | 2023-02-10 |
   | Got the permit | 2023-03-06 | 2023-05-21 |
   | Arrived in Canada | 2023-04-10 | 2023-07-01 |
   | Moved into a home | 2023-05-02 | 2023-08-01 |
   | Felt settled | 2023-08-01 | 2023-11-01 |
   | Moving from | Lagos | Manila |
   | Moving to | Calgary | Toronto |
   | Province or territory | Alberta | Ontario |
   | Who's moving | Moving alone | With children |

4. Press **Write an entry**. Change its date to 2023-02-14, give it the title `Still waiting` and any text, and press **Share with other movers**.
5. Press the account menu at the top right, and choose **Sign out**. Then do steps 1 to 3 again as `Cy`, with `cy@example.com` and Cy's column.
6. Press **Timeline**, and then **Waiting for the permit**. Ann's entry is there, on **Apr 1, 2023**. She wrote it 20 days into her 40-day wait, so it lands 50 days into Cy's 100.

The dates above are given as year, month and day, though your browser's fields may use another order. The app saves in data/, so stop it and delete that folder to start over.

To have an admin, set ADMIN_EMAIL and ADMIN_PASSWORD before you start it. Under People, in the account menu, an admin can invite people, make coordinators, disable accounts and make joining by invitation only. Any admin can demote or disable any other.

## What's proved, and what's only tested
The proofs are about what the server saves and sends. They take Stet's store and sign-in on trust, and say nothing of a call that panics or runs out of memory.

SPEC.md's promises are proved:
- **Entries keep their order.** One writer's entries are sent in the order of their dates, for every reader, however the dates are stretched.
- **Entries are placed in proportion.** Each is as far between the reader's milestones as between its writer's, rounded down to a day, and never crosses a milestone. A late plan counts as still to come.
- **Only its owner can change a diary,** its dates or its entries.
- **An entry that's withdrawn or marked outdated leaves everyone else's timeline.** An unfiltered Timeline has every other shared entry.

These are proved too:
- What's sent for Today, To do, Timeline, Movers and a mover's or an entry's page gives away nothing of someone else's hidden entry or to-do list, or of the dates of someone who shares nothing. That doesn't cover how long a reply takes, or the marks, thanks and reports on a hidden entry.
- Only staff mark an entry or lift its mark, and Review never gives them a private entry or their own. Nobody marks their own entry, which rests on a check of who is calling that's made on every call.
- Only its owner can change a to-do list. Each to-do is due exactly its number of days from their own milestone, with a plan counted as under Limits, and nobody else can move that.
- No deadline is suggested twice, or while it's on the reader's list. One that's near is only left out for the reasons in NOTES.md, going by the saved record of what they've added or dismissed.
- If a tick was sent with a task, its to-do isn't done while it shows an entry's task that differs, going by their SHA-256 digests.
- An edit that the page says was typed in private isn't saved into a shared entry, unless the page also says that its writer has been warned.
- Only an admin chooses who may join, and nobody thanks or reports in another's name.

**All of the page is only tested,** including its drafts, its clock, and what it tells the server about a tick or private typing. So are these parts of the server:
- It finds the right entries for a search or a filter, and gives the right names, thanks and medians. It sorts Review as asked.
- It saves what was typed, and refuses a change from a screen that's out of date.
- It keeps the record of what's been added or dismissed, and ignores the right differences between two tasks.
- It lets nobody in uninvited while joining is closed, and ends the invitations of someone who is disabled or demoted.
- No route at all gives away a hidden entry, a report, a to-do list or an email address.

Take anything that isn't listed as only tested, unless a claim in the code says more. These commands check it all:

    stet prove             # proves the claims
    stet test --scripts    # runs the tests, and then the scripts in test/
    slow/no_mail.sh        # tries a real build with no mail settings

## Limits
- **On a milestone's planned day, its to-dos are shown a day late.** A plan counts as tomorrow at the earliest, so something to do at the airport is due tomorrow until you say that you've arrived.
- **A late milestone pulls the plans that it overtakes onto one day,** which is its own. Advice for before them is then overdue, or isn't suggested, until the mover updates their dates.
- **A deadline in other words is a different deadline.** Two are the same if they have the same milestone, days and task, whatever their provinces and writers. Case, accents and extra spaces are ignored, and ’ matches ' and ß matches ss, as in a search. But "Give biometrics", "Give biometrics." and "Give your biometrics" are all suggested.
- **Typed text goes in the direction of its first letter,** in each paragraph, name, place, title or task. So an Arabic sentence that begins with "VFS" is laid out as an English one would be. The app's own words always go from left to right.
- **Disabling an account leaves its shared entries in place.** Its owner can't sign in to withdraw them, so staff can only mark them as outdated.
- **Sizes are limited.** A diary holds 2,000 entries, shared or not, and a list holds 200 to-dos, done or not. Dates are in the years 2000 to 2099, and a search only reads its first 200 bytes.
- **It slows down as it fills,** since each timeline is worked out from all the entries, and again every few seconds while it's on a screen. With 10,000 of the largest entries, a timeline took 15 to 30 ms, suggestions up to 60 ms and a search 500 ms. With 120,000 short ones, a timeline took 325 ms. Each deadline that's added or dismissed also leaves a small row for good.
- **Enough entries stop it for everyone,** at the server's limit on one request's memory. Today and Review failed at 160,000 entries. With the longest names, places, titles and tasks, 26 full diaries stopped sorting Review by title, 48 stopped Review, and 66 stopped Today. So choose "Invitation only" for a server that strangers can reach.

## Reading the code
NOTES.md has the rules, and AGENTS.md says how to work here. The server is in src/, the screens are in site/src/, and what both use is in share/.
- share/stretch.stet does the stretching, src/line_up.stet does the ordering, and src/cards.stet builds a reader's timeline.
- src/state.stet has the saved data and its rules, and src/access.stet says who may see what.
- share/deadlines.stet works out a due date, src/todos.stet changes a list, and src/todo_list.stet and src/suggestions.stet show it.
- Each query has its claims at its top. src/promises.stet and src/todo_promises.stet define the words that they use, and src/privacy.stet has the claims about secrets.

The page uses Stet's look, data table, pagination, tabs, menus, dialogs, toasts, tooltips and drafts. It leaves out these parts:
- combobox, since its longest list has 13 provinces, and a select does for that.
- diff_view, since a revised entry's earlier words aren't kept.
- zoomable, since the one drawing fits a phone.
- shortcuts, since there are only a few screens, and people visit them now and then.
- data_table for Movers, which is a chart, for People, which is the starter's list, and for To do, which is a checklist with one fixed order and no columns.
- pagination for suggestions, since they leave as they're added or dismissed, and would slide between pages.

## Putting it online
For a hosting service, run `stet release --verify --target x86_64-linux-gnu` and then `stet deploy docker`, which adds a Dockerfile and out/backup. Ship everything in out/, and give it these settings. `stet doc DEPLOY BACKUPS` has the rest.
- HOST=0.0.0.0 serves other machines, and PORT is 8080 by default. HOSTS lists the names that people call it by, separated by commas, such as notes.example.com or a router's nas.lan or nas.fritz.box. The server refuses any other, apart from an address or a local name such as localhost.
- STET_BEHIND_PROXY=https says that a proxy in front of it handles TLS. With no proxy, as on a local network, set it to `none`. Passwords and cookies then travel unencrypted.
- DATA is the folder that it saves in, which has to be on a disk that lasts. After the first start, set DATA_THERE=1, so that it won't start empty if that disk is missing. Back it up with `out/backup --from FOLDER --to NEW_FOLDER`, and never with cp.
- ADMIN_EMAIL and ADMIN_PASSWORD add an admin. Use an address that's yours, since its mail can reset the password. If no admin can sign in, a new address adds another.
- Nobody can join, be invited or reset a password without the mail settings. SMTP is the mail relay's HOST:PORT, and SMTP_LOGIN is user:password@HOST if it needs a login. MAIL_FROM is the sender's address, and SITE_URL is where a mail's links lead. To try the built server on your own machine, SMTP=log prints the mail instead, and needs no other setting.

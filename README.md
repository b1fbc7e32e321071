# Diaries From a Step Ahead

A shared diary for employees who are moving to Canada. Each records six milestones, actual or planned, and writes dated entries. The app stretches everyone's entries to fit the reader's own dates, so that what someone wrote halfway through a 40-day wait for a permit turns up halfway through your 120.

- **Today** shows what others wrote at your stage, and what's coming next.
- **Timeline** has every entry on your dates, to search and filter.
- **Movers** compares how long each stage took, and draws how one move is stretched onto yours.
- **My diary** is where you write. An entry can be shared, kept private or withdrawn.
- **Review** is where coordinators go through readers' reports and mark advice as outdated.

## Starting it
It's written in Stet, and needs Node 22.15 or later.

    stet run --watch       # serves it at http://127.0.0.1:8081, and prints the mail that it would send
    stet test --scripts    # runs the tests, and then the built server
    stet prove             # proves the claims

It starts with no settings and no data, and anyone can join. To have an admin, set ADMIN_EMAIL and ADMIN_PASSWORD. The admin makes coordinators under People, in the account menu, and can demote or disable other admins.

## What's proved, and what's only tested
These are proved, taking Stet's store on trust:
- A day is stretched to the same proportion of the way between the same two milestones, rounded down to a day, and never crosses a milestone. Which dates stand in for a plan that has passed is only tested.
- On the timeline that the server builds for a reader, one writer's entries are in the order of their dates.
- That timeline never has someone else's entry that's private, withdrawn or marked outdated, and an entry that's fetched for review is never private. That a timeline has every entry that it should is only tested.
- Nobody but its owner changes a diary, its dates or its entries.
- Only a coordinator or an admin marks an entry as outdated. The mark stays until one of them lifts it, or the entry is deleted.

These are checked on every change, and tested: milestones are in order, no entry or reached milestone is in the future, and nobody thanks or reports in another's name.

The rest is only tested. That includes filtering and paging a timeline, picking today's entries, the figures about movers, and all of the page. Tests also check that no reply gives away a hidden entry, a report, or the dates of someone who shares nothing.

Each timeline is worked out from all the entries. With 10,000 of them, that took 30 to 60 ms (test/large.mjs).

## Reading the code
NOTES.md has the rules. share/stretch.stet does the stretching, src/line_up.stet the ordering, and src/cards.stet builds a reader's timeline. src/state.stet has the saved data and its rules, and src/access.stet says who may see what. The screens are in site/src/.

The page uses Stet's look, data table, pagination, tabs, menus, dialogs, toasts, tooltips and drafts. It leaves out these parts:
- combobox, since its longest list has 13 provinces, and a select does for that.
- diff_view, since a revised entry's earlier words aren't kept.
- zoomable, since the one drawing fits a phone.
- shortcuts, since there are only a few screens, and people visit them now and then.
- data_table for Movers, which is a chart, and for People, which is the starter's list.

## Putting it online
For a hosting service, run `stet release --verify --target x86_64-linux-gnu` and then `stet deploy docker`, which adds a Dockerfile and out/backup. Ship everything in out/, and give it these settings. `stet doc DEPLOY BACKUPS` has the rest.
- HOST=0.0.0.0 serves other machines, and PORT is 8080 by default. HOSTS lists the names that people call it by, separated by commas, such as notes.example.com or a router's nas.lan or nas.fritz.box. The server refuses any other, apart from an address or a local name such as localhost.
- STET_BEHIND_PROXY=https says that a proxy in front of it handles TLS. With no proxy, as on a local network, set it to `none`. Passwords and cookies then travel unencrypted.
- DATA is the folder that it saves in, which has to be on a disk that lasts. After the first start, set DATA_THERE=1, so that it won't start empty if that disk is missing. Back it up with `out/backup --from FOLDER --to NEW_FOLDER`, and never with cp.
- ADMIN_EMAIL and ADMIN_PASSWORD add an admin. Use an address that's yours, since its mail can reset the password. If no admin can sign in, a new address adds another.
- SMTP is the mail relay's HOST:PORT, and SMTP_LOGIN is user:password@HOST if it needs a login. MAIL_FROM is the sender's address, and SITE_URL is where a mail's links lead.

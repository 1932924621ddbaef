# Points on Hard Questions

A question board where everyone who needs the same answer adds points to its reward, and each backer chooses who earned their part. Members join with 100 points. After two weeks a moderator can close a question, which divides the undecided pledges among the rewarded answers, or returns them if there are none.

Each question shows what closing it now would pay, and each member has a statement of their points. There are also topics, search, comments, a ranking of members, and a way for moderators to hide abuse. NOTES.md has the rules, and the questions that the brief left open.

## Starting it
    ADMIN_EMAIL=you@example.com ADMIN_PASSWORD=choose-a-password stet run --watch

Open http://127.0.0.1:8081, and sign in or create an account. The code that it would mail you is printed. The admin is a moderator, and can make others under People, in the account menu. Any admin can demote or disable another.

`stet prove --thorough` and `stet test --thorough --scripts` check it. Running and testing need Node 22.15 or later, and one script needs Python 3.9.

## What's proved
For every change that the server can save (src/rules.stet). These are also checked on each save.
- The points in purses and in open pledges add up to 100 for each purse, and no purse goes below zero. So nobody pledges the same points twice, and closing never creates or loses one.
- Nobody else can make your purse smaller, or change or award your pledge.
- An award is the backer's whole pledge, is for someone else's answer to that question, and is never undone. A backer's *undecided* points can still reach their own answer at closing, if someone else rewarded it.
- Only a moderator closes a question, at least two weeks after it was asked. It's never reopened, and takes no more pledges, awards or answers.
- A closing records the payouts that are described below.
- The saved lines of a statement add up to its purse, and never change.
- Nobody posts in someone else's name, or changes their words. Only a moderator hides or restores a post.

For the functions that work out and move points (src/division.stet, src/reward.stet and src/bank.stet):
- Each answer's share of the undecided points is in proportion to its awards, rounded down, and only the earliest rewarded answer gets more. With no awards, each backer is due just what they pledged. Listing the answers in order, and adding up each one's awards, is only tested.
- Paying an award or a closing adds to each purse just what it records for that member.

One function can read the words of a hidden post, and it gives them only to their owner or a moderator. That hiding leaves no copy elsewhere is only tested.

The proofs take the word of Stet's store for how it works, and take the 100 points and the two weeks from share/terms.stet.

## What's only tested
- That a move which is allowed is accepted, and does what was asked. src/model.tests compares long runs of moves with a plain model.
- Everything on the screens, including their totals, order and search.
- That visitors see nothing, and that members can't see email addresses or each other's statements.
- When a post can no longer be reworded, and what a hidden one refuses.
- Screens that are out of date, people acting at once, lost replies, crashes and restarts.

The board reads every question each time that it's drawn, which took about 20 ms for 2,000 of the longest. A much larger one would need indexes. There's no limit on how much a member posts.

## Reading the code
src/ is the server, and site/src/ is the page. Start at src/state.stet, which has the tables and names the rules, and src/access.stet, which says who may do what.

The page uses Stet's look, data tables, pagination, code view, tabs, menus, dialogs, toasts, icons and MultiSelect. The board is a list and not a data table, since each row is a headline to read, and so are the few backers and payouts beside a question. Posts are mostly prose, so they're typed in a textarea and not in code_view's CodeField. There are no tooltips, since what needs explaining is written out for phones too, and no shortcuts, since nothing is done often enough to need one.

## Putting it online
For a hosting service, run `stet release --verify --target x86_64-linux-gnu` and then `stet deploy docker`, which adds a Dockerfile and out/backup. Ship everything in out/, and give it these settings. `stet doc DEPLOY BACKUPS` has the rest.
- HOST=0.0.0.0 serves other machines, and PORT is 8080 by default. HOSTS lists the names that people call it by, separated by commas, such as notes.example.com or a router's nas.lan or nas.fritz.box. The server refuses any other, apart from an address or a local name such as localhost.
- STET_BEHIND_PROXY=https says that a proxy in front of it handles TLS. With no proxy, as on a local network, set it to `none`. Passwords and cookies then travel unencrypted.
- DATA is the folder that it saves in, which has to be on a disk that lasts. After the first start, set DATA_THERE=1, so that it won't start empty if that disk is missing. Back it up with `out/backup --from FOLDER --to NEW_FOLDER`, and never with cp.
- ADMIN_EMAIL and ADMIN_PASSWORD add an admin. Use an address that's yours, since its mail can reset the password. If no admin can sign in, a new address adds another.
- Nobody can join until mail is set up. SMTP is the mail relay's HOST:PORT, and SMTP_LOGIN is user:password@HOST if it needs a login. MAIL_FROM is the sender's address, and SITE_URL is where a mail's links lead.

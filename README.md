# Points on Hard Questions

This is a question board for a group whose hardest questions take real work to answer. Everyone who needs the same answer adds points to its reward, so the people who could answer see where they're needed most. Each backer then chooses the answer that earned their part.

Members join with 100 points. After two weeks a moderator can close a question, which divides the undecided pledges among the rewarded answers that aren't hidden, or returns them if there are none. "Close all" does that for every question on the Due to close tab.

Each question shows what closing it now would pay, and each member has a statement of their points. Members get notices of what happens to their posts and points, and a daily mail of the unread ones. There are also topics, search, comments, a ranking of members, and a way for moderators to hide abuse. SPEC.md is the owner's brief, and NOTES.md has the rules.

## Trying it
You need Stet, and Node 22.15 or later. Start the board from this folder.

    ADMIN_EMAIL=you@example.com ADMIN_PASSWORD=choose-a-password stet run --watch

Once it has compiled, open http://127.0.0.1:8081, and play four people in turn. Each one's purse is at the top of the screen, beside the account menu, where you sign out before you become the next.

1. **Ann joins.** Press "Create an account". Enter the email ann@example.com, the name Ann and a password such as choose-a-password, and press "Join". No mail is sent on your own machine, so copy her code from the terminal and press "Join" again. She has 100 points.
2. **Ann asks and pledges.** Press "Ask a question", enter "Why does my kiln stall?" and press "Post question". Beside it, change the points to 25, press "Pledge" and confirm. She has 75 left.
3. **Bo answers, and then Cy.** Each joins as Ann did, with an address of their own. Each opens the question, writes an answer and presses "Post answer".
4. **The admin backs it too, and awards.** Sign in as you@example.com, with the password from the command. Open the question, pledge 5 and press "Award 5 points to Bo". Then pledge 10 and press "Award 10 points to Cy". Each award is paid as soon as you confirm it.
5. **See what closing would pay.** Ann hasn't awarded her 25, so "If it closed now" divides them in the proportion of 5 to 10. Rounded down, that's 8 for Bo and 16 for Cy. The last point goes to the earlier answer, so the screen shows 9 for Bo and 16 for Cy.

| Purse | Now | After a closing |
|-|-|-|
| Ann | 75 | 75 |
| Bo | 105 | 114 |
| Cy | 110 | 126 |
| Admin | 85 | 85 |

The admin is a moderator, and will be offered "Close question" once two weeks have passed. They can make other moderators under People, in the account menu, and any admin can demote or disable another. The board is saved in the folder data/, so stop it and delete that to start again.

## What's proved
Some of the board's promises are proved, which means that Stet has shown them to hold for every change that the server can save, and not just for examples.

- Points are never created or lost once a member has their 100. Nobody can spend yours, pledge the same points twice or award a pledge to their own answer.
- Only a moderator can close a question, and only after two weeks. The closing then pays just what the division says.
- Nobody can post as you or change your words, and a hidden post's words are looked up only for its author and the moderators.
- Each answer, comment, award, hiding and closing is saved with one true notice for each member who should be told.

The proofs are about what the server saves and looks up. What the screens show, the mail, search, signing in, and that an allowed closing does go through, are only tested. A few rules on joining aren't proved, but are checked on every save.

To check all of this yourself, run `stet prove --thorough` and then `stet test --thorough --scripts`. The tests of layout need Chromium, and the scripts need Python 3.9. The lists below give the fine points.

### For every change that the server can save
These are in src/rules/, and are also checked on each save.

**Points**
- The points in purses and in open pledges add up to 100 for each purse, and no purse goes below zero. So nobody pledges the same points twice, and closing never creates or loses one.
- Nobody opens a purse for someone else, and no purse is removed.
- Once it's open, a purse changes only by its owner's pledges, the awards to their answers, and what a closing pays them.
- Nobody else can make your purse smaller, or change or award your pledge. Only a closing can settle it for you.
- An award is the backer's whole pledge, is for someone else's answer to that question, and is never undone. A backer's *undecided* points can still reach their own answer at closing, if someone else rewarded it.
- The saved lines of a statement add up to its purse, and never change. Each gives the reason, the question and the time of something that happened.

**Closing**
- Only a moderator closes a question, at least two weeks after it was asked. It's never reopened, and takes no more pledges, awards or answers.
- A moderator is barred from closing a question in three cases. Hidings, disablings and restorings from before the app recorded them don't count.
  - They've answered it or have an undecided pledge on it, and have ever hidden it or someone else's answer to it.
  - They have such a stake in it, and are on record as having disabled one of its backers. That record is never removed, or made in another's name.
  - They've restored their own answer to it, after someone else hid it.
- A closing divides the undecided points among the answers in proportion to their awards, rounding down. The remainder goes to the first written of the rewarded answers.
- An answer that's hidden at closing gets none of those points, and its awards don't count in the proportions.
- If no award counts, each backer gets back just their undecided pledge.

**Posts and names**
- Nobody posts from someone else's account, or changes their words.
- A question isn't reworded once someone else has backed or answered it, nor an answer once it's rewarded. Neither is reworded while it's hidden, or after closing. Each rewording saves its time.
- Only a moderator hides or restores a post. A hidden post records who hid it, and a placeholder takes the place of its words.
- A hidden question takes no pledges, answers or comments, and a hidden answer no awards or comments. The same goes for a post that doesn't exist.
- Nobody adds a post that takes them over 200 for the day, or over 10 answers or 100 comments under one question. Counting their posts is only tested.
- Only a moderator sets someone else's name, and a member's name never changes once they've joined.
- Nobody joins or is invited under another account's name, apart from an admin that the settings add. Something shows in each new name and title. Which names count as the same, and which characters show, is only tested (src/names.stet).

**Notices**
- Each answer, comment, award, hiding, reminder and closing is saved together with exactly one unread notice for each member that NOTES.md names, apart from whoever did it. Nothing else adds one.
- A saved notice has the right question, time, answer, member and points. A closing's share and returned points add up to what it put in that member's purse.
- A question's reminder comes at most once, and no earlier than 48 hours before it can be closed. That it does come is only tested.
- A saved notice's facts never change, and only its member marks it read. It's removed only if its comment has been deleted.
- Nobody turns someone else's mail on or off.

### For the calls that the server has today
These are in src/pledges.stet, src/awards.stet, src/closing.stet, src/people.stet, src/access.stet and src/main.stet.
- A pledge or an award passes the app's checks if the rules allow it and the member's screen was up to date, and only then. It saves the amount or the answer that was sent.
- A moderator has permission to close any open question that has had its two weeks, unless they're barred. That nobody is barred by mistake, for a hiding or a restoring that shouldn't count, is only tested.
- Disabling a member puts the moderator on record for just the open questions where that member has an undecided pledge, and for none if they were already disabled. No other call disables anyone.
- Each step of "Close all" closes at most the one question that it was sent, under all of the rules above. If that's already closed, or the step doesn't report a closing, nothing on the board changes.
- A step closes nothing if the question's list of payouts differs from the one that it was sent. That this list, and the totals that the moderator confirms, match what's really paid is only tested.
- The words of a hidden post are looked up only for its author or a moderator.
- A notice that's looked up for a member's list is their own. One that's looked up for an account's mail is its own, unread and not yet mailed, and the account is enabled and has mail on.

### Where the proofs stop
- They trust Stet's store and sign-in, and take the 100 points, the two weeks and the limits from share/terms.stet.
- They say nothing of a call that panics, or runs out of time or memory, which saves nothing. So they don't show that a closing always goes through.
- They're about this build's changes. Rows from a backup or another release are only checked at the start, and only for the total of points, the statements' sums, the answers' numbers and the stand-ins.
- They end at what's saved or looked up. That a reply, a screen or a mail then shows it correctly, and only to the right person, is only tested.

## What's checked as it runs
These aren't proved, but a change or a mail that would break one is stopped.
- Each save checks that a new purse belongs to an account that has joined, and that nobody joins without one.
- Each save checks that nobody joins uninvited from another account's mailbox. Which addresses share one is only tested (src/mailboxes.stet).
- Each save checks that an invitation is put down to whoever last set its role, which sending it does too, and that nobody joins by one while that person is disabled or lacks a role that could send it.
- Naming an account, or withdrawing its invitation, checks that it hasn't joined yet. The proof that names never change rests on this.
- When the settings add an admin, it's checked that the change has an admin's role, which is what lets it share a name, and that the name shows.
- Deleting a comment checks that none of its notices is left.
- Just before a mail is completed, it's checked that it still says what a new one of those notices would. If not, it's dropped and written again.
- Dividing a pot checks that each award is for one of the question's answers.

## What's only tested
- Closing, posting, rewording and hiding go through when they're allowed. src/model.tests plays long runs of these, with pledges and awards, against a plain model.
- A newcomer with an unused name and mailbox gets in, and only someone with the mailed code is told that a mailbox is in use.
- An invitation does work while its sender could send it, and otherwise its invitee is told why not. src/invitations.tests plays long runs of invitations, changes of role and disablings.
- "Close all" offers the right questions, closes each one that it may, and shows the right totals. It's compared with the model's closing them one at a time, and run through crashes, a bad network and a demotion.
- The screens show the right things. The model covers what each member sees of a question, what each answer has won, the board's order by reward, the statements, the ranking, and each member's notices and their count. Search and topics have only examples, and src/readme.tests follows the example above.
- Only an admin gives roles, visitors see nothing, members can't see email addresses or each other's statements, and no reply gives away what a hidden post said.
- Every word of a post shows, which is tried on generated posts. Where a link ends is tried for every space, punctuation mark and letter in Unicode.
- In Chromium, a link goes to its answer after signing in, and no message covers a phone's bottom bar.
- Notices have the right wording, the right ones are left out, and "Mark all read" covers the right ones.
- Mail is sent on time and says the right things, through outages of the relay and the server, and refusals by the relay.
- Each rule on saved changes refuses a change that breaks it.
- One member's flood of posts leaves a question readable and the server with room, and every query works on a large board (test/).
- The board copes with screens that are out of date, lost replies, crashes and restarts.
- It copes with people acting at once. Racing calls are started in every order, and each of those runs with a sample of the orders of the server's own tasks.

## What it doesn't stop
- A last-minute answer with one point can win all of the undecided points, as the brief's division says. So can a moderator's own answer that they hid and then restored.
- Two members can pass the same points back and forth without end, which raises both in the ranking.
- Lookalike letters aren't caught, so "Bo" with a Cyrillic о or a full-width Ｂ is a different name from "Bo". Nor are letters that a change of writing direction draws in another order.
- Someone with two mailboxes can still join twice, and gets two purses. So can someone with one, if its domain has two spellings, as bücher.example does.
- A moderator can invite their own mailbox, and so get a second purse.
- "Close all" doesn't mention hidden answers, so only a question's own screen says that a rewarded one is left out. Its report can be one question short after a lost reply.
- On a phone, another message, such as "Waiting for the server", can cover the report of "Close all" until that message goes.
- Some permanent refusals of a mail, such as 550 5.4.1, 550 5.7.1 and a bare 554, are retried like other failures.
- A mail that has been sent keeps a title that's hidden later.
- Accounts that shared a name or a mailbox before those were compared still do.

Where a link ends is a guess, by the rule in NOTES.md.
- An address that itself has a space or a mark that isn't ASCII, such as the dash in `Michelson–Morley`, is cut short there. So is one that ends in a full stop or the like. It works if that character is percent-encoded, as browsers usually copy it.
- Letters, digits, emoji and other symbols that directly follow an address become part of it, as the rest of `https://example.com/kilnを見て` does. So does ASCII punctuation with no space after it, as in Markdown's `[https://a.example](https://a.example)`.
- Brackets are counted, and not paired. A final one is left out if the address closes more of that kind than it opens.

## How far it scales
- The board reads every question each time that it's drawn, which took about 10 ms for 7,000. A search reads their details too, which took 2 s when each was 10,000 emoji. A much larger board would need indexes.
- A question's screen loads all of its posts, and can't be opened past about 4,000 of the largest answers. Checking a closing takes time that grows with the square of its payouts: 80 ms for 2,500 answers, and over the server's limit for 40,000.
- "Close all" takes a round trip for each question, and draws the board again after each. In a browser beside the server, 45 took 0.6 s and 1,000 took 15 s. With 100 ms of delay, 45 took 5 s. With 7,000 of the longest, the confirmation's figures took 85 ms, and it closed about 2,200 a minute. A slow search slows each one.
- A joining compares its address with every account's, and took 40 ms with 20,000 of them.
- Disabling a member reads every question's pledges, and took 13 ms for one who had backed 7,000.
- An event saves a notice for each member that it names, and only those of deleted comments are ever removed. With 2,000 backers, an answer took 17 ms and a closing 90 ms. A crowd that comments on one post makes notices by the square of its size.
- Counting a member's notices reads each unread one, and their list reads them all, which took 50 ms for 100,000. Marking that many read or mailed is one change, which held up the others for 0.7 s. Several times that many may not fit in a change.
- One account can add about 8 MB of posts a day, and 1 MB to a question's screen. So someone with hundreds of accounts could still shut a question.
- Nothing limits how often a member reads, pledges or awards. A pledge or an award takes about 20 ms once its question has 5,000 awards.

## Reading the code
src/ is the server, and site/src/ is the page. Start at src/state.stet, which has the tables, and src/access.stet, which says who may do what. src/rules/ has the rules that every change has to keep, with a file and its tests for each topic. src/admission.stet has the ways to join, and src/bars.stet says what bars a moderator from closing.

The page uses Stet's look, data tables, pagination, code view, tabs, menus, dialogs, toasts, icons and MultiSelect. The board is a list and not a data table, since each row is a headline to read, and so are the notices, and the few backers and payouts beside a question. Posts are mostly prose, so they're typed in a textarea and not in code_view's CodeField. There are no tooltips, since what needs explaining is written out for phones too, and no shortcuts, since nothing is done often enough to need one.

## Putting it online
For a hosting service, run `stet release --verify --target x86_64-linux-gnu` and then `stet deploy docker`, which adds a Dockerfile and out/backup. Ship everything in out/, and give it these settings. `stet doc DEPLOY BACKUPS` has the rest.
- HOST=0.0.0.0 serves other machines, and PORT is 8080 by default. HOSTS lists the names that people call it by, separated by commas, such as notes.example.com or a router's nas.lan or nas.fritz.box. The server refuses any other, apart from an address or a local name such as localhost.
- STET_BEHIND_PROXY=https says that a proxy in front of it handles TLS. With no proxy, as on a local network, set it to `none`. Passwords and cookies then travel unencrypted.
- DATA is the folder that it saves in, which has to be on a disk that lasts. After the first start, set DATA_THERE=1, so that it won't start empty if that disk is missing. Back it up with `out/backup --from FOLDER --to NEW_FOLDER`, and never with cp.
- ADMIN_EMAIL and ADMIN_PASSWORD add an admin. Use an address that's yours, since its mail can reset the password. If no admin can sign in, a new address adds another.
- Nobody can join, and no notice is mailed, until mail is set up. SMTP is the mail relay's HOST:PORT, and SMTP_LOGIN is user:password@HOST if it needs a login. MAIL_FROM is the sender's address, and SITE_URL is where a mail's links lead.

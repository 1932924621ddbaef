# Reviews
Each describes the program as it was then. Bugs 3 to 5 and questions 7 and 9 have since been mended. The owner has settled the rest, and README.md gives them as limits.

## 2027-01-08, at 2df0ab9
Three bugs, all small. None loses a point or pays one twice.

### What was tried
- **The built server:** visitors and members calling what isn't theirs, extreme numbers, odd names, addresses, topics and searches, invitations that clash, two admins demoting each other at once, and an ADMIN_EMAIL that's in use.
- **"Close all", in scenes:** two tabs at once, Back during the confirmation, leaving the screen, a disabled or demoted moderator, and a lost reply followed by an outage of 1 minute to 25 hours.
- **A copy with its waits shortened:** 16 callers pledging, awarding, hiding and closing through ten kills, after which every purse matched the board and its statement. A relay that refused, dropped or stalled 12 of 22 recipients in 14 ways, which held up the others by a minute at most. Chromium at a desktop's and a phone's width, with the longest and oddest posts.

Each bug below was seen in the program as it's committed.

### Bugs
**1. One mailbox can join more than once, if its domain has a letter that isn't ASCII.**
- **Input:** join as `ann@bücher.example`, and then under another name as `ann@xn--bcher-kva.example`.
- **Right answer:** the second is refused with "That mailbox already has an account." These are two spellings of one address, and the server itself mails both codes to `ann@xn--bcher-kva.example`. NOTES.md says that nobody joins from another account's address, and README.md that a second purse takes a second mailbox.
- **What it did:** both joined, with 100 points each. The four spellings of `cy@ä.ö.example` got four purses, and all four codes went to `cy@xn--4ca.xn--nda.example`.
- **Also seen:** `ann@ｅxample.com`, with a full-width e, joined beside `ann@example.com`. Its code is addressed as it was typed, so whether that arrives depends on the relay, which I couldn't try.

**2. Some mails that the relay refuses for good are retried all day.**
- **Input:** Ann asks, and Bo answers. At 08:00 on 2 March the relay answers `RCPT TO:<ann@example.com>` with one of these:
  - `550 5.4.1 Recipient address rejected: Access denied`
  - `554 delivery error: This user doesn't have an account`
  - `550 5.7.1 Recipient rejected`
- **Right answer:** one try that day. Each is a permanent refusal of the recipient, and the first two are how some large mail services answer for a dead address. NOTES.md and the ticket's case 7 say that such a mail waits for the next 08:00 UTC.
- **What it did:** 149 tries before the next 08:00, beginning 08:00, 08:05, 08:10 and 08:15. With `550 5.1.1 User unknown` it made just one. The scene played the relay with `listen_at`.

**3. A word that directly follows three backticks can vanish from a post.**
- **Input:** post each of these as an answer. ⏎ is a new line.

  | Typed | Shown |
  |-|-|
  | ```` ```⏎make clean⏎```Twice. ```` | The code `make clean`, without "Twice." |
  | ```` Run this:⏎```git-bisect⏎``` ```` | "Run this:" and nothing more |
  | ```` ```reboot ```` | An empty answer |

- **Right answer:** every word shows, as code or as prose. Backers award points on what they read, and the program's own test is called "a careless fence or backtick loses no words".
- **What it did:** it saved the whole text, and showed only what's in the table, with no sign that anything was missing.

### For the owner to decide
NOTES.md or README.md allows each of these, but each could hurt a member.

1. **Should a moderator be able to close a question after hiding and restoring their own answer?** Ann pledged 90, and Bo awarded 1 to Mo's answer. Mo hid that answer himself, so Max's hiding of it did nothing, and for two weeks Ann's screen said that her 90 would be returned. Mo then restored it and closed at once. He ended with 191 points, and Ann with 10.
2. **Should a moderator be able to invite their own mailbox?** The moderator `ann@example.com` invited `ann+1@example.com`, and got a second purse of 100. No admin had to agree.
3. **Should a name be able to pass for another's?** Beside "ann", these all joined: "аnn" with a Cyrillic а, "ａｎｎ", and U+202E followed by "nna". The last is drawn exactly as "ann", and also reverses the words after it, so its line under Backers read "nna esohc ann".
4. **Should points that are passed back and forth count in the ranking?** Two members awarded each other the same 100 points for 17 s. Each then had 100,000 "Points won", and the question listed 2,000 pledges.
5. **Should one person be able to shut a question?** From one machine, 400 accounts joined and wrote ten of the largest answers each, in 13 s. The question's screen then failed with 507, so its backer couldn't reach the Award button. With 350 it still opened.
6. **May the report of "Close all" be one question short?** Of three questions with 10 points each, the second was closed but its reply was lost. Then Mo was demoted, or the server was down for 25 hours. He was told "You closed 1 question, with 0 points divided and 10 points returned", though he had closed 2 and returned 20. The page did add "This may or may not have been saved", so I haven't counted it as a bug. After outages of 1 and 10 minutes the figures were right.

## 2027-01-08, a second look, at 48e2b84
Two more bugs, both small and both on the page. Neither moves a point or loses data. The code hasn't changed since the review above, so its three bugs and six questions still stand.

### What was tried
- **Upgrades and files:** data saved by three earlier releases (46a1495, 266bee7 and 08ee384), with hidden posts, shared names and too many answers, opened with the same purses. A journal that was cut short started with a warning, and a damaged or empty one was refused. A second server on the same folder didn't serve.
- **Accounts:** invitations that were repeated, outranked, disabled or withdrawn, old reset links, and a stranger looking for who has an account.
- **Chromium:** links to notices, drafts across questions and accounts, two editors of one answer, typing while a post is hidden, Back to a hidden question, the tables, and odd amounts, addresses and links.
- **Scenes:** a clock that jumps a year ahead and back, and a full disk at 08:00. Mail and reminders came once.
- **Text and size:** searches in several scripts, and through 200 posts of 10,000 combining marks. A question with 500 backers and 125 answers loaded in 31 ms. One with 11,000 awards between two members still loaded, though the statement of one of them took 6 s.
- **Not tried:** `out/backup` and the Dockerfile, since `stet deploy docker` needs a tool that this machine lacks.

### Bugs
**4. A notice's link doesn't go to its answer if the member has to sign in first.**
- **Input:** Ann asks, and Bo writes eight answers of six short paragraphs each. In a browser where she isn't signed in, Ann opens the link that a mail gives for answer 6, `/questions/1?notice=ID#answer-6`, and signs in on the form that it shows.
- **Right answer:** the screen shows answer 6. NOTES.md says that opening a notice, "from the list or from a mail, marks it read and goes to its answer". A mail is often opened on a device with no session.
- **What it did:** it marked the notice read, and stayed at the top of the question, showing answers 1 and 2. Answer 6 was 2,000 pixels down. That happened in all five tries, at a desktop's and a phone's width. When she was already signed in, such links went to their answers.

**5. A link in a post takes in the punctuation after it, unless that's ASCII, and so leads to the wrong address.**
- **Input:** post each of these in an answer.

  | Typed | The link leads to |
  |-|-|
  | `“https://example.com/q”` | `https://example.com/q”` |
  | `https://example.com/z…` | `https://example.com/z…` |
  | `https://example.com/a`, a no-break space, and `next word` | The address, the space and `next` |
  | `詳しくはhttps://example.com/kiln、それから温度を確認してください。` | The address and all the rest of the sentence |

- **Right answer:** each link ends with its address, as it does before `"`, `.` or a plain space. The form says "An https address becomes a link", and the program's own test is called "a link ends before the sentence's punctuation". Phones and word processors type curly quotes and … by themselves.
- **What it did:** it made the links in the table. Once an answer is rewarded, its author can't mend one.

### For the owner to decide
SPEC.md, NOTES.md or README.md allows each of these, but each could hurt a member.

7. **Should a moderator be able to close a question after disabling one of its backers?** Ann pledged 90, and Mo disabled her, so she couldn't award it and got no mail. Cy and Mo answered, and Bo awarded 1 to Mo. Mo closed the question and enabled her again. He ended with 191 points and Ann with 10, and no notice said that she had been disabled. Hiding a post would have barred him, but this didn't.
8. **Should "Close all" say when a rewarded answer is left out for being hidden?** Cy's answer had been awarded 50 and Mo's 1, so Ann's undecided 90 would have gone 89 to Cy and 1 to Mo. Mo hid Cy's answer, which barred him from closing. Max then pressed "Close all", read only "That divides 90 points and returns 0 points", and paid Mo all 90. Only the question's own screen says that an answer is left out.
9. **Should an admin's invitations outlast their being disabled?** The admin `al@example.com` invited `al+x@example.com` as an admin, and was then disabled. The link still worked, and he was back as an admin with a new purse. Whoever removes an admin has to spot such an invitation under People, which doesn't say who sent it.
10. **Should one last-minute point decide a whole reward?** Ann's 90 had waited two weeks with no answer, and were due to be returned. Bo then answered ".", Cy pledged 1 and awarded it to him, and the admin closed the question straight afterwards. Bo got all 90, and Ann had no time to object. That is SPEC.md's division, but any two members can do it to every due question that has no award.

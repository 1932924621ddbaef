# Notes

## Open questions
None.

## Rules that must always hold
### Points
- Every member gets one purse of 100 points, when they join. Nobody else has one.
- No point is created or lost after that. Each is in a purse, or is pledged to an open question.
- Nobody pledges the same points twice, or more than they have.
- Nobody spends someone else's points, or awards someone else's pledge.
- A pledge is awarded once, whole, to an answer to its own question, and that's final.
- Nobody awards points to their own answer.
- A purse changes only by its owner's pledges, the awards to their answers, and what a closing pays them.
- A member's statement adds up to their purse. Its lines say what happened, and never change.

### Closing
- Only a moderator closes a question, and not until two weeks after it was asked. A late pledge or answer doesn't extend them.
- A moderator has a stake in a question if they've answered it or have an undecided pledge on it. One with a stake can't close it if they have ever hidden it, or someone else's answer to it, even if that has been restored or the stake came later. Either alone bars nobody.
- Disabling a member bars a moderator just as a hiding does, on each open question where that member then has an undecided pledge. It still does once the member is enabled again or has awarded. Disabling someone who's already disabled doesn't count, and nor do disablings from before this rule.
- Nor can a moderator close a question once they have restored their own answer to it, unless the hiding that they undid was their own. Restorings from before this rule don't count.
- Undecided pledges are then divided together, in proportion to what each answer was awarded, rounding down. The one remainder goes to the first written of the rewarded answers.
- An answer that's hidden at closing counts as unrewarded. It gets no share and no remainder, and its awards don't count in the proportions.
- If no rewarded answer is left, each undecided pledge goes back to its backer.
- Hiding or restoring after a closing changes none of its figures.
- A question closes once, and then takes no more pledges, answers or awards.
- "Close all" pays everyone exactly what closing the same questions one at a time would. Each is an ordinary closing by that moderator, so it never closes one that they're barred from.
- A second press of it, or a crash partway, never pays a question twice or leaves one half closed.

### Joining
- Nobody joins or is invited under a name that another account has, even an invited or disabled one. Names are compared ignoring case, spaces, characters that show nothing, and how accents are encoded. The one exception is an admin added by the server's settings, who is always "Admin".
- Nobody joins by themselves from an address that's another account's, even an invited or disabled one's, once case and everything from a + up to the @ are ignored. Only someone who has brought the mailed code is told so. A moderator may still invite such an address, and the settings may name one for an admin.
- An invitation rests on whoever last sent it or set its role. Nobody joins by one, in any way, while that person is disabled or lacks a role that could send it: a moderator's to invite a member, and an admin's for any other. Accounts that have joined stay. An invitation from before this rule rests on nobody, until it's sent again or its role is set.
- A member's name never changes once they've joined. Until then, inviting them again can correct it.
- Something shows in every new name and title. Those that were saved earlier stay, even if they're shared or invisible.

### Posts
- Every word of a post that isn't hidden shows on its screen, as prose, as code, or as the label on a block of code.

### Notices
Each of these events gives each member that it names exactly one notice, with the true points, even through crashes and repeated calls. Nothing else gives one, and nobody is told of their own action.

| When | Who is told | Of what |
|-|-|-|
| A question is answered | Its asker, and everyone who has backed it so far, even if they've awarded | Who answered |
| A post gets a comment | Its author, and everyone with a comment on that same post | Who commented |
| A pledge is awarded | The answer's author | Who gave how much |
| A post is hidden | Its author | Who hid it |
| 48 hours remain until a question can be closed | Everyone with an undecided pledge on it then | Their undecided points, and when it can be closed |
| A question is closed | Its asker, backers and answerers | Their answers' total share, and how many of their undecided points were divided or returned, leaving out zeros |

- A question's reminder comes once. If the server was down then, or the question is from before there were notices, it comes on starting. No other event from before then makes a notice.
- A notice gives its time, the question's title as its reader may see it now, and any answer's number. It quotes nothing else.
- No notice or mail shows words that are hidden from its reader when it's shown or sent.
- Only its member can see or mark a notice. Mailing marks nothing read.
- Notices move no points, and don't delay a closing. Nothing on the board waits for mail, and notices work where it isn't set up.

### Who may see and do what
- **A visitor** can join or sign in, and sees nothing of the board.
- **A member** sees every question, answer, comment, pledge and award, with the name of who made it. They can ask, answer, comment, pledge and award, and only from their own account. Only they can open their statement, though others could work it out from the board.
- **A moderator** is a member who can also close questions, hide and restore questions and answers, delete comments, and invite or disable members. Only moderators see email addresses.
- **An admin** is a moderator who can also give roles.
- Only its author can reword a question or an answer.
- Only its author and the moderators can read what has been hidden.
- A hidden post names who hid it. A hiding from before those names were kept counts as nobody's.

## Other rules
- A question's reward, by which the board is ordered, is what can still be won: its undecided pledges. In a tie the older question comes first. A closed question shows all that its answers won.
- A pledge can't be taken back, since someone may be working on an answer for it.
- Pledging again adds to your undecided pledge. Once you've awarded that, it starts a new one, so you can reward a second answer.
- A backer's undecided points can reach their own answer at closing, if someone else rewarded it.
- An award is paid at once, and points that you win can be pledged like any others.
- You can answer a question that you asked or backed, and can answer more than once. Under one question, each member can have up to 10 answers, counting hidden ones, and 100 comments.
- A member can add up to 200 posts in a day, counting questions, answers and comments. The day is UTC's. Deleting a comment makes room for another.
- A question stays open, past its two weeks, until a moderator closes it. One who is barred from closing it is told so on its screen, even before it's due. If they all are, an admin has to make another.
- Hiding a post that's already hidden does nothing, and doesn't count as a hiding.
- A question can be reworded until someone else backs or answers it, and an answer until it's rewarded. Neither can be once it's hidden or the question is closed, and neither is ever deleted.
- A pledge, an award or a closing is refused if the text or the points that it was decided on have changed since they were shown.
- Comments earn nothing, and can still be added after closing. Their author can delete them.
- Hiding moves no points. A hidden question stays on the board only for its asker and the moderators. It takes no new pledges, answers or comments, but its pledges are awarded and it's closed as usual. Its answers and comments can still be read. A hidden answer takes no new awards or comments, but keeps the awards that it was paid, and keeps its question off the Unanswered tab.
- A newcomer whose name is refused can try another with the same code. Withdrawing an invitation frees its name.
- An older invitation can't be accepted while another account has its name. A moderator has to invite them again under another.
- Someone whose invitation is refused because of its sender is told to ask for a new one. Their link isn't used up, and works again if the sender gets their standing back in time. "Forgot your password?" doesn't count as sending an invitation.
- Someone who is invited gets their purse when they first choose a password.
- A question has up to four topics, which are saved in lower case.
- A search finds the questions that have all of its words in their title, details or topics. It doesn't look at answers, and can be up to 200 characters long.
- Members are ranked by what their answers have won, in awards and in shares at closing.
- A word directly after three backticks labels the code under it, or is shown as the code if there's none. After the backticks that end a block, it begins a paragraph.
- An https address in a post becomes a link. It ends before a space, <, > or ", and before any space or punctuation mark that isn't ASCII. Letters of every script stay in it. Any . , ; : ! ? or ' at its end is left out, and so is a round or square bracket that it didn't open.
- Each answer shows its number on its question's screen.
- On a narrow screen, no message covers the links in the bottom bar.

### Close all
- It's on the Due to close tab, for a moderator who may close at least one question there. It covers all of the tab's pages, including hidden questions, and a search or a topic narrows it as it does the tab.
- It first asks them to confirm the number of questions, and the totals to be divided and returned. Those leave out the questions that they're barred from closing, and it says how many those are. Cancelling changes nothing.
- It closes only the questions that were counted, so one that falls due meanwhile waits. One that has been closed meanwhile is passed over. One whose payouts have changed, even if their totals haven't, or that they're now barred from, stays open, and they're told how many did.
- They're then told how many questions that press closed, and the points that it divided and returned, even if it was cut short. Whatever is still open stays on the tab.
- The page closes the questions one by one, so closing the browser's tab stops it.

### Reading notices
- A reminder whose pledge has changed gives both figures, as in "You had 10 points undecided, and now have 3."
- Three kinds are left out of the list, the count and the mail: that of a new answer while it's hidden, that of a comment once it's deleted, and a reminder while its member has no undecided pledge there or the question is closed. One that comes back is as it was, since it can't be marked or mailed meanwhile.
- Every screen shows a member how many are unread, and keeps up without reloading. The list is newest first, 20 to a page, with the unread ones marked.
- Opening a notice, from the list or from a mail, marks it read and goes to its answer, or else its question. So it does if they have to sign in first.
- "Mark all read" covers every page, but no notice that came, or came back, after the screen was drawn.

### Mail of notices
- Each day at 08:00 UTC, a member gets one mail of the unread notices that no earlier mail covered, and none if there are none. It lists up to 20 with links, reminders first and then the newest, and says how many more it covers. Its times are in UTC.
- Mail is on until a member turns it off under Your account, and each mail says so. Disabled accounts get none. Once mail is on again, the next one covers whatever is still unread and unmailed.
- A mail that the relay refuses for good, as it would for a dead address, waits for the next 08:00 UTC. One mail then covers all that's waiting. README.md lists some permanent refusals that aren't taken as such.
- A mail that fails in any other way is tried again. After an outage of the relay or the server, one mail covers all that's waiting, without waiting for 08:00. A crash while sending may repeat that mail.

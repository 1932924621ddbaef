# Notes

## Rules that must always hold
### Points
- Every member gets one purse of 100 points, when they join. Nobody else has one.
- No point is created or lost after that. Each is in a purse, or is pledged to an open question.
- Nobody pledges the same points twice, or more than they have.
- Nobody spends someone else's points, or awards someone else's pledge.
- A pledge is awarded once, whole, to someone else's answer to its own question, and that's final.
- A purse changes only by its owner's pledges, the awards to their answers, and what a closing pays them.
- A member's statement adds up to their purse. Its lines say what happened, and never change.

### Closing
- Only a moderator closes a question, and not until two weeks after it was asked. A late pledge or answer doesn't extend them.
- A moderator is barred from closing a question if they have a stake in it, which is an answer or an undecided pledge, and have ever done one of these things. It makes no difference that it has since been undone, that the backer has since awarded, or that the stake came later.
  - They restored their own answer to it, and the hiding that they undid wasn't their own.
  - They hid the question, or someone else's answer to it, when that wasn't already hidden.
  - They disabled a member who then had an undecided pledge on it, and who wasn't already disabled.
- Undecided pledges are divided together, in proportion to what each answer was awarded, rounding down. The one remainder goes to the first written of the rewarded answers. An answer that's hidden at closing counts as unrewarded, and if no rewarded answer is left, each undecided pledge goes back to its backer.
- A question closes once, and then takes no more pledges, answers or awards. Hiding or restoring a post after that changes none of its figures.
- "Close all" is an ordinary closing of each question by that moderator, and pays everyone exactly what closing them one at a time would. A second press, or a crash partway, never pays a question twice or leaves one half closed.

### Joining
- Nobody joins or is invited under a name that another account has, even an invited or disabled one. Names are compared ignoring case, spaces, characters that show nothing, and how accents are encoded. The one exception is an admin added by the server's settings, who is always "Admin".
- Nobody joins by themselves from an address that's another account's, even an invited or disabled one's, once case and everything from a + up to the @ are ignored. Only someone who has brought the mailed code is told so. A moderator may still invite such an address, and the settings may name one for an admin.
- An invitation rests on whoever last sent it or set its role. Nobody joins by one, in any way, while that person is disabled or lacks a role that could send it: a moderator's to invite a member, and an admin's for any other.
- A member's name never changes once they've joined. Until then, inviting them again can correct it.

### Posts
- Something shows in every new name and title.
- Every word of a post that isn't hidden shows on its screen, as prose, as code, or as the label on a block of code.
- Only its author can reword a question or an answer.
- Only its author and the moderators can read a hidden post, which names who hid it. No notice or mail shows words that are hidden from its reader when it's shown or sent.

### Notices
Each of these events gives each member that it names exactly one notice, with the true points, even through crashes and repeated calls. Nothing else gives one, and nobody is told of their own action.

| When | Who is told | Of what |
|-|-|-|
| A question is answered | Its asker, and everyone who has backed it so far, even if they've awarded | Who answered |
| A post gets a comment | Its author, and everyone with a comment on that same post | Who commented |
| A pledge is awarded | The answer's author | Who gave how much |
| A post is hidden | Its author | Who hid it |
| 48 hours remain until a question can be closed | Everyone with an undecided pledge on it then | Their undecided points, and when it can be closed |
| A question is closed | Its asker, backers and answerers | Their answers' total share, and how many of their undecided points were divided or returned, leaving out zeros |

- A question's reminder comes once. If the server was down then, it comes on starting.
- A notice gives its time, the question's title as its reader may see it now, and any answer's number. It quotes nothing else.
- Only its member can see or mark a notice. Mailing marks nothing read.
- Nothing on the board waits for a notice or a mail, and notices work where mail isn't set up.

### Who may see and do what
- **A visitor** can join or sign in, and sees nothing of the board.
- **A member** sees every question, answer, comment, pledge and award, with the name of who made it. They can ask, answer, comment, pledge and award, and only from their own account. Only they can open their statement, though others could work it out from the board.
- **A moderator** is a member who can also close questions, hide and restore questions and answers, delete comments, and invite or disable members. Only moderators see email addresses.
- **An admin** is a moderator who can also give roles.

### Data from before a rule
What was saved before a rule existed still opens, and the rule isn't applied backward. So older names and titles stay even if they're shared or invisible, older hidings count as nobody's, older restorings and disablings bar nobody, and older events make no notice. It does catch up in three ways:
- An older question gets its reminder, on starting if that's overdue.
- An older invitation rests on nobody, until it's sent again or its role is set.
- An older invitation can't be accepted while another account has its name. A moderator has to invite them again under another.

## Other rules
### The board
- A question's reward, by which the board is ordered, is what can still be won: its undecided pledges. In a tie the older question comes first. A closed question shows all that its answers won.
- A question has up to four topics, which are saved in lower case.
- A search finds the questions that have all of its words in their title, details or topics. It doesn't look at answers or comments, and can be up to 200 characters long.
- Members are ranked by what their answers have won, in awards and in shares at closing.
- On a narrow screen, no message covers the links in the bottom bar.

### Pledging and closing
- A pledge can't be taken back, since someone may be working on an answer for it.
- Pledging again adds to your undecided pledge. Once you've awarded that, it starts a new one, so you can reward a second answer.
- An award is paid at once, and points that you win can be pledged like any others.
- A pledge, an award or a closing is refused if the text or the points that it was decided on have changed since they were shown.
- A question stays open, past its two weeks, until a moderator closes it. One who is barred is told why on its screen, even before it's due, by the first of the three reasons above that fits. If they all are, an admin has to make another.

### Writing
- You can answer a question that you asked or backed, and can answer more than once. Each answer shows its number, and no question or answer is ever deleted.
- Comments earn nothing, and can still be added after closing. Their author can delete them.
- For the limits on posts in README.md, hidden answers count, deleted comments don't, and the day is UTC's.
- A word directly after three backticks labels the code under it, or is shown as the code if there's none. After the backticks that end a block, it begins a paragraph.
- An https address in a post becomes a link. It ends before a space, <, > or ", and before any space or punctuation mark that isn't ASCII, including the two spaces that have no width. Letters of every script stay in it, and so do the joiners that some spell with. Any . , ; : ! ? or ' at its end is left out, and so is a round or square bracket that it didn't open.

### Hiding
- Hiding moves no points, and hiding a post that's already hidden does nothing.
- A hidden question stays on the board only for its asker and the moderators. Its pledges are awarded and it's closed as usual, and its answers and comments can still be read.
- Those who may read a hidden question see its title on its own screen and in their notices. Every other list calls it "A hidden question", even for them, and its words and topics aren't searched or listed.
- A hidden answer keeps the awards that it was paid, and keeps its question off the Unanswered tab.

### Newcomers
- A newcomer whose name is refused can try another with the same code. Withdrawing an invitation frees its name and its address.
- Someone who is invited joins when they first choose a password.
- Someone whose invitation is refused because of its sender is told to ask for a new one. Their link isn't used up, and works again if the sender gets their standing back in time. "Forgot your password?" doesn't count as sending an invitation.

### Close all
- It's on the Due to close tab, for a moderator who may close at least one question there. It covers all of the tab's pages, including hidden questions, and a search or a topic narrows it as it does the tab.
- It first asks them to confirm the number of questions, and the totals to be divided and returned. Those leave out the questions that they're barred from closing, and it says how many those are. Cancelling changes nothing.
- It closes only the questions that were counted, so one that falls due meanwhile waits. One that has been closed meanwhile is passed over. One whose payouts have changed, even if their totals haven't, or that they're now barred from, stays open, and they're told how many did.
- They're then told how many questions that press closed, and the points that it divided and returned, even if it was cut short. Whatever is still open stays on the tab.
- The page closes the questions one by one, so closing the browser's tab stops it.

### Reading notices
- A reminder whose pledge has changed gives both figures, as in "You had 10 points undecided, and now have 3."
- Three kinds are left out of the list, the count and the mail: that of a new answer while it's hidden, that of a comment once it's deleted, and a reminder while its member has no undecided pledge there or the question is closed. One that comes back is as it was, since it can't be marked or mailed meanwhile.
- Every screen shows a member how many are unread, and keeps up without reloading. The list is newest first, 20 to a page, with the unread ones marked.
- Opening a notice, from the list or from a mail, marks it read and goes to its answer, or else its question. So it does if they have to sign in first.
- "Mark all read" covers every page, but no notice that came, or came back, after the screen was drawn.

### Mail of notices
- Each day at 08:00 UTC, a member gets one mail of the unread notices that no earlier mail covered, and none if there are none. It lists up to 20 with links, reminders first and then the newest, and says how many more it covers. Its times are in UTC.
- Mail is on until a member turns it off under Your account, and each mail says so. Disabled accounts get none. Once mail is on again, the next one covers whatever is still unread and unmailed.
- A mail that the relay refuses for good, as it would for a dead address, waits for the next 08:00 UTC. One mail then covers all that's waiting. README.md lists some permanent refusals that aren't taken as such.
- A mail that fails in any other way is tried again. After an outage of the relay or the server, one mail covers all that's waiting, without waiting for 08:00. A crash while sending may repeat that mail.

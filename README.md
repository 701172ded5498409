# Support Conversation Arcs

`arcs` is for a support agent who inherits a complaint that's spread over email, chat and several merged tickets. It reads the help desk's export, and draws the conversation as an SVG picture in which the messages that nobody answered are red.

## A first picture
This small export is in examples/order.csv. Jo's second question was copied into another ticket, where it got only an internal note.

    id,ticket,channel,time,sender,role,reply_to,text
    m1,7,email,2027-01-04T09:00:00Z,Jo,customer,,Where is my order?
    m2,7,email,2027-01-04T09:20:00Z,Sam,agent,m1,It ships today.
    m3,7,email,2027-01-04T10:00:00Z,Jo,customer,m2,Why was I charged twice?
    m3,8,email,2027-01-04T10:00:00Z,Jo,customer,m2,Why was I charged twice?
    m4,8,email,2027-01-04T10:30:00Z,Sam,note,m3,Billing should look at this.

From the project's top folder, build the program and draw the export:

    stet build
    tmp/main examples/order.csv -o tmp/order.svg

It saves the picture and prints a summary:

    arcs: 4 messages, 1 unanswered, 1 duplicate removed, 0 folded, 0 crossings

## How to read the picture
Open tmp/order.svg in a browser.

- **The line** has the messages in time order, numbered from the left, with their times in UTC below. A customer's message is a circle, an agent's is a square, an internal note is a diamond, and an automatic reply is a hexagon.
- **An arc** joins a reply to what it replies to, and has the color of whoever replied. Here a blue arc shows that Sam answered message 1. Arcs go above or below the line, to keep from crossing.
- **A red circle** in a "no answer" band is a customer's message that was never answered. Here that's message 3, since a note isn't an answer.
- **Each ticket has a lane,** with a dot under each of its messages. Message 3 is counted once, and has a dot in both lanes.
- **The list** at the bottom gives each message's time, sender, channels, tickets and words. It shows an unanswered message in full, cuts any other to one line, and cuts a channel's or a ticket's name after 40 letters. Point at a row, or at a name in a row or a lane, to read what was cut.
- **A fold,** with a label such as "+5", stands for that many messages of routine back-and-forth. Point at its row to read them. This export is too short to have one, but examples/complaint.csv has two.

## Running it
The program reads the file that you name, or else standard input. It prints warnings and the summary to standard error.

| Option | What it does |
|-|-|
| `-o FILE`, `--out FILE` | It saves the result in that file, and doesn't print it to standard output. It refuses to overwrite the export. |
| `--open` | It lists the unanswered messages as text, in place of the picture. |
| `--chat NAME` | It reads that channel as live chat, and guesses the answers that the export doesn't link. |
| `--no-fold` | It shows the routine messages too. |
| `--fold-before TIME` | It folds the history before that time. |

You can try them on the longer example:

    tmp/main examples/complaint.csv -o tmp/complaint.svg
    tmp/main examples/complaint.csv --chat chat --open
    tmp/main --no-fold < examples/complaint.csv > tmp/unfolded.svg
    tmp/main examples/complaint.csv --fold-before 2027-01-06T00:00:00Z -o tmp/recent.svg

The program exits with 1 for a bad export, 2 for a bad option or a file that it can't read, and 3 if it can't write the result.

The rest of this page is the fine print: the rules, the [known limits](#known-limits), [what's proved](#whats-proved) and [what's only tested](#whats-only-tested). NOTES.md has the remaining rules.

## The export
It's a UTF-8 CSV file with a header. The columns may come in any order, and others are ignored.

| Column | Holds |
|-|-|
| `id` | The message's id, which no other message in any ticket has. It can't contain `;` |
| `time` | A time with its zone, as in `2027-01-04T09:30:00Z` or `2027-01-04T10:30:00+01:00` |
| `sender` | A name or an address |
| `role` | `customer`, `agent`, `note` (internal) or `auto` (an automatic reply) |
| `reply_to` | The id that it replies to, several with `;` between them, or nothing |
| `ticket`, `channel`, `text` | What their names say. These columns are optional |

Every id in `reply_to` counts as replied to.

Rows are **copies** if they share an id, or have the same time, sender, role and text, and that text isn't blank. But if two such rows in one ticket are replies with no parent in common, the words were said twice, and only those with the same parents are copies. Parents count as the same if they have the same time, sender, role and text. An id that's missing from the export is a parent too, and is the same only as that very id.

A customer's message is **answered** if an `agent` message that isn't dated before it replies to it, or to a copy of it. Only a direct reply counts, and not one to the customer's next message or to a note. So a closing "Thanks!" is red too, unless it's in a live chat.

An answer is **slow** if it's dated more than 24 hours after that message, even if another came sooner. Neither it nor the message is folded. The message still counts as answered, and isn't red.

## Live chat
`--chat NAME` says that a channel is live chat, and may be repeated. You can copy the name from its cell, since any run of whitespace counts as one space in both, and is dropped at the ends. Capitals matter, and a name that no row has gets a warning. Two messages share a chat if each has a row with the same named channel and the same ticket. Rows with no ticket count as one ticket.

If the header lacks `ticket` or `text`, perhaps because it's misnamed, `--chat` warns of each and goes on. A column that's there but blank gets no warning.

    arcs: warning: the export has no "ticket" column, so --chat may hide a question

A customer's message that has no answer may get a **guessed answer**. That can only be the next agent's message on the line that shares a chat with it, and it must be dated at most 30 minutes later.
- If the customer's text has no question mark (`?`, `？` or `؟`), the agent's `reply_to` must be blank in every copy, or name a customer's message that comes between them and shares a chat with the first.
- If it has one, `reply_to` must be blank in every copy, and no such message between them may have a question mark too.

A guess counts as a reply and an answer everywhere. Its arc is an agent's with dashes and dots, and the customer's row says "Taken as answered by message 10."

A customer's message in a chat that still has no answer is a **sign-off** if it's only "ok", "okay", "great", "thanks", "thank you" or "bye", or several of them, in any case and with spaces, commas, periods or `!` between and around them. It isn't red or folded, and its row says "Needs no answer."

## Folds
Three or more **routine** messages in a row make a fold, unless you give `--no-fold`. Roughly, those are messages that reply to one another promptly, in one ticket and channel, with no note or unanswered message among them. NOTES.md has the exact rule.

`--fold-before TIME` folds what you've already read. TIME is written as in the export, with its zone, and a message is **old** if it's dated before that. Three or more old messages in a row make a fold, whatever their roles, tickets, channels and links, even if they include a note or the first or last message. Its row names all of its channels and tickets, it has a dot in each ticket's lane, and its remark reads:

    Messages 1 to 8: earlier history until 4 Jan, 11:48.

However old they are, **an unanswered message, a sign-off, and a slow answer with the message that waited for it stay in sight**, and the history folds around them.

Newer messages are routine or not as usual, but never share a fold with old ones, so one or two that are cut off from a fold come into sight. With `--no-fold` as well, only old messages fold. The messages' numbers and the lines of `--open` don't change.

## Right-to-left text
In the picture, **a text runs in the direction of its first letter**, on every line that it's wrapped to, and in tooltips too. So a message that begins in Arabic or Hebrew reads from the right, even if it has Latin words, and one that begins with "iPhone" reads from the left. Digits and punctuation aren't letters, and a text with no letter reads from the left.

Each sender, id, channel and ticket is a text of its own, and looks as it would alone, whatever stands beside it. Lists of them go from left to right.

## What's still open
`--open` prints plain text in place of the picture, with or without `--chat`, and `--out` saves it. Each red message has a line, in the picture's order, with five fields between tabs: its number in the picture, its first row's id, its time in UTC, its tickets with `;` between them, and its whole text.

    23	e13	2027-01-06 08:45	4711	Is there any news about the double charge?

Control characters are replaced. With nothing open, the list is empty and the exit code is 0.

## Known limits
**The export**
- An export that's cut short within its last cell is accepted, with no warning, if that cell has no quotes. Any later messages are simply missing.
- `reply_to` mustn't hold an email's whole References list, or one reply would answer every question in its thread, and hide the forgotten ones.
- `--out` can't recognize an export that a pipe changed on the way, so `grep -v ,auto, export.csv | tmp/main -o export.csv` replaces it with its picture.

**Copies.** Merges don't always keep ids, so the rule for copies can be wrong both ways.
- Words sent twice at one instant count as one message if one replies to nothing, if they're in different tickets, or if their parents are alike too. It gets the links and the answers of both, which can hide an unanswered one.
- A renumbered copy counts twice if it has no text, if a merge gives it a new parent in the same ticket, or if a merge changes the links of words that were said twice. So a copy can also count twice if a merge renumbers its missing parent.

**Live chat.** Nothing reads what the agent wrote, so a guess or a sign-off can hide an open question.
- The agent's next message may be "One moment", a goodbye, or about something else.
- A question may have no question mark, or one message may ask two things. A reply to any later line of the burst can then clear it.
- Greek and emoji question marks don't count as question marks, and the `?` in a link does.
- If the agent answers the first of two questions in a row, the second is cleared, and the first stays red.
- If several customers' chats share a ticket, or have none, an answer to one clears another's.
- In a chat that's exported newest first, with times only to the minute, an earlier greeting can clear a question.
- An "ok" may mean "yes, go ahead", so that somebody still has to act.

The other way around, an answered message stays red if its unlinked answer took over 30 minutes or came in another channel or ticket. So does the first of two questions that got one answer, and a goodbye in any other words.

A guess can be folded, and `--fold-before` can fold one even with `--no-fold`. To check them all, give `--no-fold` and leave out `--fold-before`.

**The picture and `--open`**
- Chromium cuts a tooltip at about 2,000 characters, so pointing at a row may not show all of a long message or fold.
- The widths of text are estimates, so Indic, Thai or East Asian text, or a font that's wider than those tested, could overlap.
- When crossings can't be avoided, arcs change sides until no single move helps. That doesn't always leave the fewest possible.
- A fold's remark doesn't give the year in which the fold ends.
- `--open` prints some invisible direction marks as `�`, as it does control characters.

**Speed.** 100,000 messages take about a second if replies come soon and few arcs cross, whether the replies are stated or guessed. Some large exports take much longer, even with `--open`, which counts the crossings for its summary.
- Many crossings make a large export slow even if replies come soon. 100,000 messages that each reply to up to three of the last ten take about 30 seconds.
- The time grows with the square of the number of arcs that overlap. 100,000 messages take 30 seconds if all reply to the first or one agent's message answers them all, and 45 if each replies to a random earlier one. 400 messages that each reply to every earlier one take 20 seconds.
- The time also grows with the square of the number of replies that have the same words at one instant, and 20,000 of those take 2 seconds.

## What's proved
The proofs go from the rows and options that were read to the kind and position of each mark, band and arc. Reading the CSV, its times and the options is only tested, and so is writing the SVG or the lines of `--open`. Nor is it proved that a run ends, or that it can't crash.

"Copy", "answer" and "sign-off" mean what's defined above. The program is proved to follow those rules, but they can still be wrong about what really happened, as the known limits show.

**Messages**
- Every row is in exactly one message, along with all of its copies and nothing else.
- Two replies with different ids in one ticket, and no parent in common, are never one message, whether or not their parents are in the export. A reply's parents are those of all the rows with its id, apart from any that has the reply's own time, sender, role and text.
- An export whose rows can all be read is refused exactly when one id names two different messages. No refused export changes a file.
- Every message has one place on the line, and none is to the left of one that's dated earlier.
- A customer's message is red, and stands in a "no answer" band, exactly when it has no answer, stated or guessed, and isn't a sign-off. A note never counts as an answer.
- No other message is red or in a band. Each has its own role's mark, or is in a fold.
- The messages picked for `--open` are exactly the red ones, each once and in order.

**Live chat**
- The guessed answers are exactly those defined above. Spotting a question mark, or a sign-off's words, is only tested.
- A guessed answer is an agent's message in the same chat, further along the line and at most 30 minutes later. It's never a note or an automatic reply. It may have the same time as the message that it answers.
- `--chat` never changes the order, never turns a message red, and never clears one that has no row in a named channel.

**Folds**
- A fold never holds an unanswered message, a sign-off, a slow answer, or the message that waited for that answer.
- A fold has three or more messages, which are all old or all newer. Only a fold of old ones can hold a note, or the first or last message.
- `--fold-before` never folds a newer message that would be in sight without it.

**Arcs**
- Each reply to another message in the export, stated or guessed, has an arc between the two, unless both are in one fold. There are no other arcs.
- Replies between the same two places share one arc. It's an agent's if any of them is, and otherwise has the role of one of them.
- An arc is marked as a guess exactly when one of its replies is a guess and none is an agent's stated reply.
- If the arcs can be split between the two sides without crossings, they are. The count of crossings is 0 exactly when there are none.
- An arc is higher than each arc that it encloses on its side.

## What's only tested
- The tests generate conversations, read their SVG back, and compare it with what happened: the place and kind of each mark, band and arc, the times, the tickets, the list and the summary's counts. They also check the colors in the style sheet, and that everything is on the page. No test opens a browser.
- They check that each row of the list names all of its channels and tickets, in full up to 40 letters, and that none of its text overlaps. The estimated widths are checked against Chromium's for common Latin, Greek and Cyrillic, and for the widest other letters of Liberation Sans and DejaVu Sans.
- They check the direction of each text, and that none reorders another. For that they use a small model of Unicode's ordering rules, which was compared with Chromium by hand.
- They check which texts have a question mark or only a sign-off's words, the look of a guessed arc, its legend, and the remarks.
- They compare the lines of `--open` with the red marks in generated pictures.
- They check that `--fold-before` changes no number in the picture and no line of `--open`, and that a name that's copied from its cell to `--chat` names that channel.
- They cover reading the CSV and the options, the warnings and the exit codes, and check that `--out` doesn't overwrite the export.
- They check the order of messages at one instant, which old or routine messages are folded, and which side an arc takes, both when it can't cross another and when crossings can't be avoided.

To check the proofs and run the tests, use `stet prove --thorough` and then `stet test --thorough --scripts`.

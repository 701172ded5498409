# Support Conversation Arcs

`arcs` reads a help desk's export and draws it as an SVG. A customer's messages stand on one line, with replies as arcs above and below it. Copies from merged tickets are removed, routine back-and-forth is folded, and the messages that nobody answered are red. Under the line are each message's time, channels, tickets and words. In a browser, point at a row to read a message that was cut short or folded, and at a name of more than 40 letters to read the rest of it.

    stet build
    tmp/main examples/complaint.csv -o tmp/complaint.svg
    tmp/main --no-fold < examples/complaint.csv > tmp/unfolded.svg
    tmp/main examples/complaint.csv --chat chat -o tmp/guessed.svg
    tmp/main examples/complaint.csv --chat chat --open
    tmp/main examples/complaint.csv --fold-before 2027-01-06T00:00:00Z -o tmp/recent.svg

Warnings and a summary go to standard error:

    arcs: 25 messages, 3 unanswered, 3 duplicates removed, 10 folded, 0 crossings

It exits with 1 for a bad export, 2 for a bad option or a file that it can't read, and 3 if it can't write the picture or the list.

## The export
It's a UTF-8 CSV file with a header. The columns may come in any order, and others are ignored.

| Column | Holds |
|-|-|
| `id` | The message's id, which no other message in any ticket has. It can't contain `;` |
| `time` | A time with its zone, as in `2027-01-04T09:30:00Z` or `2027-01-04T10:30:00+01:00` |
| `sender` | A name or an address |
| `role` | `customer`, `agent`, `note` (internal) or `auto` (an automatic reply) |
| `reply_to` | The id that it replies to, several with `;` between them, or nothing |
| `ticket`, `channel`, `text` | What their names say. These columns are optional |

Every id in `reply_to` counts as replied to. So it **mustn't hold an email's whole References list**, or one reply would answer every question in its thread, and hide the forgotten ones.

Rows are **copies** if they share an id, or have the same time, sender, role and text, and that text isn't blank. But if two such rows in one ticket are replies with no parent in common, the words were said twice, and only those with the same parents are copies. Parents count as the same if they have the same time, sender, role and text. An id that's missing from the export is a parent too, and is the same only as that very id.

Merges don't always keep ids, so that rule is a guess, and it can be wrong both ways:
- Words sent twice at one instant count as one message if one replies to nothing, if they're in different tickets, or if their parents are alike too. It gets the links and the answers of both, which can hide an unanswered one.
- A renumbered copy counts twice if it has no text, if a merge gives it a new parent in the same ticket, or if a merge changes the links of words that were said twice. So a copy can also count twice if a merge renumbers its missing parent.

A customer's message is **answered** if an `agent` message that isn't dated before it replies to it, or to a copy of it. Only a direct reply counts, and not one to the customer's next message or to a note. So a closing "Thanks!" is red too, unless it's in a live chat.

An answer is **slow** if it's dated more than 24 hours after that message, even if another came sooner. Neither it nor the message is folded. The message still counts as answered, and isn't red.

## Live chat
`--chat NAME` says that a channel is live chat, and may be repeated. You can copy the name from its cell, since any run of whitespace counts as one space in both, and is dropped at the ends. Capitals matter, and a name that no row has gets a warning. Two messages share a chat if each has a row with the same named channel and the same ticket. Rows with no ticket count as one ticket.

If the header lacks `ticket` or `text`, perhaps because it's misnamed, `--chat` warns of each and goes on. A column that's there but blank gets no warning.

    arcs: warning: the export has no "ticket" column, so --chat may hide a question

A customer's message that has no answer may get a **guessed answer**. That can only be the next agent's message on the line that shares a chat with it, and it must be dated at most 30 minutes later.
- If the customer's text has no question mark (`?`, `？` or `؟`), the agent's `reply_to` must be blank in every copy, or name a customer's message that comes between them and shares a chat with the first.
- If it has one, `reply_to` must be blank in every copy, and no such message between them may have a question mark too.

A guess counts as a reply and an answer everywhere. Its arc is an agent's with dashes and dots, and the customer's row says "Taken as answered by message 10."

A customer's message in a chat that still has no answer is a **sign-off** if it's only "ok", "okay", "great", "thanks", "thank you" or "bye", or several of them, in any case and with spaces, commas, periods or `!` between and around them. It isn't red or folded, and its row says "Needs no answer."

Nothing reads what the agent wrote, so **a guess can be wrong**. These hide an open question:
- The agent's next message is "One moment", a goodbye, or about something else.
- A question has no question mark, or one message asks two things. A reply to any later line of the burst then clears it.
- Of two questions in a row, the agent answers the first. The second is cleared, and the first stays red.
- Several customers' chats share a ticket, or have none, so an answer to one clears another's.
- "ok" means "yes, go ahead", and somebody still has to act.

A guess can be folded, so use `--no-fold` to check them all. The other way around, an answered message stays red if its unlinked answer took over 30 minutes or came in another channel or ticket. So does the first of two questions that got one answer, and a goodbye in any other words.

## The earlier history
`--fold-before TIME` folds what you've already read. TIME is written as in the export, with its zone, and a message is **old** if it's dated before that. Three or more old messages in a row make a fold, whatever their roles, tickets, channels and links, even if they include a note or the first or last message. Its row names all of its channels and tickets, it has a dot in each ticket's lane, and its remark reads:

    Messages 1 to 8: earlier history until 4 Jan, 11:48.

However old they are, **an unanswered message, a sign-off, and a slow answer with the message that waited for it stay in sight**, and the history folds around them.

Newer messages are routine or not as usual, but never share a fold with old ones, so one or two that are cut off from a fold come into sight. With `--no-fold` as well, only old messages fold. The messages' numbers and the lines of `--open` don't change.

## Right-to-left text
In the picture, **a text runs in the direction of its first letter**, on every line that it's wrapped to, and in tooltips too. So a message that begins in Arabic or Hebrew reads from the right, even if it has Latin words, and one that begins with "iPhone" reads from the left. Digits and punctuation aren't letters, and a text with no letter reads from the left.

Each sender, id, channel and ticket is a text of its own, and looks as it would alone, whatever stands beside it. Lists of them go from left to right.

## What's still open
`--open` prints plain text in place of the picture, with or without `--chat`, and `--out` saves it. Each red message has a line, in the picture's order, with five fields between tabs: its number in the picture, its first row's id, its time in UTC, its tickets with `;` between them, and its whole text.

    23	e13	2027-01-06 08:45	4711	Is there any news about the double charge?

Control characters are replaced. With nothing open, the list is empty and the exit code is 0.

## What's proved
The proofs go from the rows and options that were read to the kind and position of each mark, band and arc. Reading the CSV, its times and the options is only tested, and so is writing the SVG or the lines of `--open`. Nor is it proved that a run ends, or that it can't crash.

"Copy", "answer" and "sign-off" mean what's defined above. The program is proved to follow those rules, but they can still be wrong about what really happened.

**Messages**
- Every row is in exactly one message, along with all of its copies and nothing else.
- Two replies with different ids in one ticket, and no parent in common, are never one message, whether or not their parents are in the export. A reply's parents are those of all the rows with its id, apart from any that has the reply's own time, sender, role and text.
- An export whose rows can all be read is refused exactly when one id names two different messages. No refused export changes a file.
- Every message has one place on the line, and none is to the left of one that's dated earlier.
- A customer's message is red, and stands in a "no answer" band, exactly when it has no answer, stated or guessed, and isn't a sign-off. A note never counts as an answer.
- No other message is red or in a band. Each has its own role's mark, or is in a fold.
- The messages picked for `--open` are exactly the red ones, each once and in order.

**Live chat**
- The guessed answers are exactly those defined above. Spotting a question mark, or a sign-off's words, is only tested.
- A guessed answer is an agent's message in the same chat, further along the line and at most 30 minutes later. It's never a note or an automatic reply. But if both messages have the same time, it may really have been sent first, as in an export that gives only minutes and lists the newest first.
- `--chat` never changes the order, never turns a message red, and never clears one that has no row in a named channel.

**Folds**
- A fold never holds an unanswered message, a sign-off, a slow answer, or the message that waited for that answer.
- A fold has three or more messages, which are all old or all newer. Only a fold of old ones can hold a note, or the first or last message.
- `--fold-before` never folds a newer message that would be in sight without it.

**Arcs**
- Each reply to another message in the export, stated or guessed, has an arc between the two, unless both are in one fold. There are no other arcs.
- Replies between the same two places share one arc. It's an agent's if any of them is, and otherwise has the role of one of them.
- An arc is marked as a guess exactly when one of its replies is a guess and none is an agent's stated reply.
- If the arcs can be split between the two sides without crossings, they are. The count of crossings is 0 exactly when there are none.
- An arc is higher than each arc that it encloses on its side.

## What's only tested
- **Writing the SVG.** The tests generate conversations, read their pictures back, and compare them with what happened: the place and kind of each mark, band and arc, the times, the tickets, the list and the summary's counts. They also check the colors in the style sheet, and that all of it is on the page. No test opens a browser. The widths of text are estimates, which are checked against Chromium's for common Latin, Greek and Cyrillic, and for the widest other letters of Liberation Sans and DejaVu Sans. Those have no Indic, Thai or East Asian letters, so such text, or a wider font, could still overlap.
- That each row of the list names all of its channels and tickets, in full up to 40 letters, and that none of its text overlaps.
- The direction of each text, and that none reorders another. The tests use a small model of Unicode's ordering rules, which was compared with Chromium by hand.
- Which texts have a question mark or only a sign-off's words, the look of a guessed arc, its legend, and the remarks.
- The lines of `--open`, which are compared with the red marks in generated pictures.
- That `--fold-before` changes no number in the picture, and no line of `--open`.
- That a name that's copied from its cell to `--chat` names that channel.
- Reading the CSV and the options, the warnings, the exit codes, and that `--out` doesn't overwrite the export.
- The order of messages at one instant, which old or routine messages are folded, and which side an arc takes when it can't cross another.

When crossings can't be avoided, arcs change sides until no single move helps. That's tested too, and doesn't always leave the fewest possible.

100,000 messages take about a second if replies come soon, whether they're stated or guessed. The time grows with the square of the number of arcs that overlap, so they take 30 seconds if all reply to the first or one agent's message answers them all, and 45 if each replies to a random earlier one. 400 messages that each reply to every earlier one take 20 seconds. `--open` counts the crossings too, for its summary, so it's as slow on those. The time also grows with the square of the number of replies that have the same words at one instant, and 20,000 take 2 seconds.

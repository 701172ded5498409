# Support Conversation Arcs

`arcs` reads a help desk's export and draws it as an SVG. A customer's messages stand on one line, with replies as arcs above and below it. Copies from merged tickets are removed, routine back-and-forth is folded, and the messages that nobody answered are red. Under the line are each message's time, channels, tickets and words. In a browser, point at a row to read a message that was cut short or folded, and at a name of more than 40 letters to read the rest of it.

    stet build
    tmp/main examples/complaint.csv -o tmp/complaint.svg
    tmp/main --no-fold < examples/complaint.csv > tmp/unfolded.svg

Warnings and a summary go to standard error:

    arcs: 25 messages, 3 unanswered, 3 duplicates removed, 10 folded, 0 crossings

It exits with 1 for a bad export, 2 for a bad option or a file that it can't read, and 3 if it can't write the picture.

## The export
It's a UTF-8 CSV file with a header. The columns may come in any order, and others are ignored.

| Column | Holds |
|-|-|
| `id` | The message's id, which no other message in any ticket has. It can't contain `;` |
| `time` | A time with its zone, as in `2027-01-04T09:30:00Z` or `2027-01-04T10:30:00+01:00` |
| `sender` | A name or an address |
| `role` | `customer`, `agent`, `note` (internal) or `auto` (an automatic reply) |
| `reply_to` | The id that it replies to, several with `;` between them, or nothing |
| `ticket`, `channel`, `text` | What their names say. These columns are optional |

Every id in `reply_to` counts as replied to. So it **mustn't hold an email's whole References list**, or one reply would answer every question in its thread, and hide the forgotten ones.

Rows are **copies** if they share an id, or have the same time, sender, role and text, and that text isn't blank. But if two such rows in one ticket are replies with no parent in common, the words were said twice, and only those with the same parents are copies. Parents count as the same if they have the same time, sender, role and text.

Merges don't always keep ids, so that rule is a guess, and it can be wrong both ways:
- Words sent twice at one instant count as one message if one replies to nothing, if they're in different tickets, or if their parents are alike too. It gets the links and the answers of both, which can hide an unanswered one.
- A renumbered copy counts twice if it has no text, if a merge gives it a new parent in the same ticket, or if a merge changes the links of words that were said twice.

A customer's message is **answered** if an `agent` message that isn't dated before it replies to it, or to a copy of it. Only a direct reply counts, and not one to the customer's next message or to a note. So a closing "Thanks!" is red too.

An answer is **slow** if it's dated more than 24 hours after that message, even if another came sooner. Neither it nor the message is folded. The message still counts as answered, and isn't red.

## What's proved
For any rows that were read:
- Every row is in exactly one message, along with all of its copies and nothing else. Those rows are refused exactly when one id names two different messages.
- Every message has one place on the line, and none is to the left of an earlier one.
- A customer's message has the "never answered" mark, and stands in a "no answer" band, exactly when it has no answer, as defined above. So a note never counts as one. No other message stands in a band, and each has its own role's mark or is in a fold.
- A fold never holds an unanswered message, a note, or the first or last message.
- A fold never holds a slow answer, or the message that waited for it. They have the usual agent's and customer's marks.
- Each reply has one arc between its place and its parent's, unless both are in the same fold, and there are no other arcs. An arc has the role of a reply that it stands for, and is an agent's if any of them is.
- If those arcs can be split between the two sides without crossings, they are. The count of crossings is 0 exactly when there are none.
- An arc is higher than each arc that it encloses on its side.

It's also proved that a refused export changes no file.

The proofs start after the CSV is read. They stop at src/placement.stet, where each mark, band and arc has its kind and its pixels, but isn't SVG yet. They don't show that a run ends, or that it can't panic.

## What's only tested
- **Writing the SVG.** The tests generate conversations, read their pictures back, and compare them with what happened: the place and kind of each mark, band and arc, the times, the tickets, the list and the summary's counts. They also check the colors in the style sheet, and that all of it is on the page. No test opens a browser. The widths of text are estimates, which are checked against Chromium's for common Latin, Greek and Cyrillic, and for the widest other letters of Liberation Sans and DejaVu Sans. Those have no Indic, Thai or East Asian letters, so such text, or a wider font, could still overlap.
- That each row of the list names all of its channels and tickets, in full up to 40 letters, and that none of its text overlaps.
- Reading the CSV, the warnings, the exit codes, and that `--out` doesn't overwrite the export.
- The order of messages at one instant, which routine messages are folded, and which side an arc takes when it can't cross another.

When crossings can't be avoided, arcs change sides until no single move helps. That's tested too, and doesn't always leave the fewest possible.

100,000 messages take about a second if replies come soon. The time grows with the square of the number of arcs that overlap, so they take 30 seconds if all reply to the first, and 45 if each replies to a random earlier one. 400 messages that each reply to every earlier one take 20 seconds.

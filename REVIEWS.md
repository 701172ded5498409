# Reviews

## 2027-01-08, at 6d99428
Two bugs, both in how the picture shows right-to-left text. None was found in the counts, red marks, folds, arcs or `--open`.

### What was tried
- 10,000 random exports against a separate model, with mixes of `--fold-before`, `--no-fold` and `--chat`, and times at the edge of each rule. The marks, folds, arcs, crossings, heights, rows' names, lanes' dots, summary and `--open` all agreed. So did 2,000 exports whose messages share one instant.
- Odd times, in the export and in `--fold-before`. Control characters, markup, a byte-order mark, an export twice over, one inside a message, and one cut short.
- `--out` through links, a full disk, and the program piped into itself.
- Six kinds of export with 100,000 messages, 20,000 copies of one message, and a text of 10 MB.
- Pictures in Chromium, with long names, capitals, emoji, Arabic and Hebrew. East Asian text had no font, and Indic and Thai weren't tried.

The inputs below have the header `id,time,sender,role,reply_to,ticket,channel,text`.

### Bugs
**1. An Arabic or Hebrew message with Latin words in it is shown in the wrong order.**

    a,2027-01-04T09:01:00Z,Jo,customer,,7,email,طلبت iPhone ووصلني iPad

It says "I ordered an iPhone and received an iPad". Read from the right, its row should give "I-ordered, iPhone, and-received, iPad", since that's what the customer wrote. In Chromium it gives "iPad, and-received, iPhone, I-ordered", so the iPhone seems to be what arrived. The same happens with `הזמנתי iPhone וקיבלתי iPad`. Arabic is expected input, since the rule for guesses names its question mark. `--open` has the right text.

**2. After an Arabic channel's name, a row shows the wrong ticket number.**

    a,2027-01-04T09:00:00Z,Jo,customer,,4711-2,دردشة,Refund?

The row should name the ticket `4711-2`, by rule 8 of NOTES.md, so that an agent knows where to answer. In Chromium it shows `2-4711`, while the lane shows `4711-2`. Likewise `2027-00018` becomes `00018-2027`.

### For the owner to decide
Each of these was seen, and follows today's rules, but could hurt a user.

1. **In a chat that's exported newest first, a question can be "answered" by what came before it.** That happens when times give only the minute and there are no links. Here the agent's greeting came first, and `--chat chat --open` lists nothing, with no warning. README.md's list of wrong guesses doesn't have this case. Should a guess be made within one instant?

       b,2027-01-04T09:05:00Z,Jo,customer,,7,chat,Where is my refund?
       a,2027-01-04T09:05:00Z,Sam,agent,,7,chat,How can I help?

   It also happens in a chat that's oldest first, if a merged ticket's copy of the question is higher in the export.
2. **`--fold-before` can fold a wrong guess, even with `--no-fold`,** which README.md offers as the way to check them all. An old "Can I have a refund?", an unlinked "One moment" and a note become one row of "earlier history", with no sign of a guess. Should that row say that it holds one?
3. **An export that's cut short within its last cell is accepted,** if that cell has no quotes. The later questions are missing, with no warning. Should a last line with no line break get one?
4. **The wrong guesses that README.md names do hide questions:** "One moment", a request with no question mark, two questions in a row, two customers with no ticket, and "ok" to "Shall I cancel it?"

The owner has already accepted these, which still happen:
- `grep -v ',auto,' p.csv | arcs -o p.csv` replaces the export with its picture, and exits with 0.
- The same words at one instant in two tickets count as one message, so an answer to either clears both. A References list in `reply_to` clears every question in it.
- 100,000 replies to one message took 42 seconds, even with `--open`.

## 2027-01-08, second review, at b8845a5
Two more bugs: the end of a long message can't be read, and `--chat` misses some channels' exact names. The code is the same as in the review above, so its two bugs are still open.

### What was tried
- Chromium's own tooltips. Pictures with long links, ruled lines, direction marks, flags, Vietnamese and Georgian, and a fold that spans a year. Indic, Thai and East Asian text still had no font.
- 3,000 random exports. The crossings of the drawn curves always matched the summary. Adding a renumbered copy of every row changed only the count of duplicates, and shuffling the rows of the 1,500 with distinct times changed nothing.
- 10,000 damaged copies of the example. Each was refused with 1, or gave well-formed XML.
- Other line endings, separators and encodings, stray quotes, misnamed columns, missing parents, and empty or repeated options.
- Four runs saving to one file at once, a run killed partway, and saving over a private file, which stayed private.
- Eight exports of 100,000 rows, with interleaved threads, several parents, a loop, and one reply sent to 50,000 tickets.

The inputs have the same header as above.

### Bugs
**1. In Chromium, the end of a long message or fold can't be read.** In b's text, write "We are sorry for the delay. " 80 times, which is as long as an email of 400 words.

    a,2027-01-04T09:00:00Z,Jo,customer,,7,email,Refund?
    b,2027-01-04T09:05:00Z,Sam,agent,a,7,email,We are sorry for the delay. Your refund code is X42.

README.md says "point at a row to read a message that was cut short or folded", so the refund code should be readable. But the row has one line, and its tooltip ends with "…" after about 2,000 characters, before the code. No option shows the rest. Folds are cut too: in a back-and-forth of 30 messages of about 65 characters, the tooltip of "Messages 2 to 29" stops within 28, and 29 is missing.

This was seen in Chromium 156. With no pointer to use, the tooltip was opened by giving the row a `tabindex` in the browser, and pressing Tab.

**2. `--chat` doesn't find a channel by its exact name, if that has a full-width space, a no-break space or two spaces.** Here the space is U+3000, the usual one in Japanese.

    a,2027-01-04T09:00:00Z,Jo,customer,,7,LINE　チャット,Refund?
    b,2027-01-04T09:01:00Z,Sam,agent,,7,LINE　チャット,Yes

With `--chat 'LINE　チャット' --open`, b should be a's guessed answer and the list empty, since "names are compared exactly" and this one was copied from the export. The program warns that no row has that channel, though both do, and lists a as open. For `Live  chat` with two spaces, the exact name fails likewise, and the name with one space works.

### For the owner to decide
1. **A missing parent can hide an unanswered message.** With x and y in the export, a and b are two messages, and b is red. If y is missing, or both are, b is removed as a copy and `--open` lists nothing. The warnings name only the missing ids. A test takes a missing parent for a lost link, so this looks deliberate, but README.md says that "replies with no parent in common" were said twice. Should two different missing ids count as different parents?

       a,2027-01-04T09:05:00Z,Jo,customer,x,7,chat,Yes
       b,2027-01-04T09:05:00Z,Jo,customer,y,7,chat,Yes
       c,2027-01-04T09:06:00Z,Sam,agent,a,7,chat,Done

2. **With `--chat`, a misnamed column hides questions, with no warning.** If `ticket` is headed `ticket_id`, an agent's "Hello" in ticket 8 clears "Refund?" in ticket 7. If `text` is headed `body`, a reply to "Tracking?" also clears the "Refund?" before it. Should `--chat` warn when either column is absent?
3. **Only three question marks count.** A question that ends with the Greek `;`, `❓` or `⁉️` is cleared by a reply to the next question. The other way around, the `?` in a link makes it a second question, so "Is this in stock?", a link and an unlinked "Yes" leave the question red.
4. **`--open` turns invisible direction marks into `�`.** A phone number that was pasted with U+202A and U+202C around it is listed as `�+44 7700 900123�`. The picture shows it cleanly. Should they be dropped?
5. **A fold's remark has no year.** A row dated 2026-01-04 09:10 says "until 4 Jan, 10:20" for a fold that ends in 2027.
6. **Replies that come soon can still be slow,** though README.md says about a second. 100,000 messages that each reply to up to three of the last ten took 34 seconds. One reply sent to 50,000 tickets at one instant took 25. Both are far larger than a real complaint.

The owner has already accepted this, which still happens: within one minute of a chat whose times give no seconds, an unlinked "Why?", its answer and a second "Why?" count as two messages, and nothing is red.

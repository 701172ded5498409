# Reviews

## 2027-01-08, at 6d99428
Two bugs, both in how the picture shows right-to-left text. None was found in the counts, red marks, folds, arcs or `--open`.

### What was tried
- 10,000 random exports against a separate model, with mixes of `--fold-before`, `--no-fold` and `--chat`, and times at the edge of each rule. The marks, folds, arcs, crossings, heights, rows' names, lanes' dots, summary and `--open` all agreed. So did 2,000 exports whose messages share one instant.
- Odd times, in the export and in `--fold-before`. Control characters, markup, a byte-order mark, an export twice over, one inside a message, and one cut short.
- `--out` through links, a full disk, and the program piped into itself.
- Six kinds of export with 100,000 messages, 20,000 copies of one message, and a text of 10 MB.
- Pictures in Chromium, with long names, capitals, emoji, Arabic and Hebrew. East Asian text had no font, and Indic and Thai weren't tried.

The inputs below have the header `id,time,sender,role,reply_to,ticket,channel,text`.

### Bugs
**1. An Arabic or Hebrew message with Latin words in it is shown in the wrong order.**

    a,2027-01-04T09:01:00Z,Jo,customer,,7,email,طلبت iPhone ووصلني iPad

It says "I ordered an iPhone and received an iPad". Read from the right, its row should give "I-ordered, iPhone, and-received, iPad", since that's what the customer wrote. In Chromium it gives "iPad, and-received, iPhone, I-ordered", so the iPhone seems to be what arrived. The same happens with `הזמנתי iPhone וקיבלתי iPad`. Arabic is expected input, since the rule for guesses names its question mark. `--open` has the right text.

**2. After an Arabic channel's name, a row shows the wrong ticket number.**

    a,2027-01-04T09:00:00Z,Jo,customer,,4711-2,دردشة,Refund?

The row should name the ticket `4711-2`, by rule 8 of NOTES.md, so that an agent knows where to answer. In Chromium it shows `2-4711`, while the lane shows `4711-2`. Likewise `2027-00018` becomes `00018-2027`.

### For the owner to decide
Each of these was seen, and follows today's rules, but could hurt a user.

1. **In a chat that's exported newest first, a question can be "answered" by what came before it.** That happens when times give only the minute and there are no links. Here the agent's greeting came first, and `--chat chat --open` lists nothing, with no warning. README.md's list of wrong guesses doesn't have this case. Should a guess be made within one instant?

       b,2027-01-04T09:05:00Z,Jo,customer,,7,chat,Where is my refund?
       a,2027-01-04T09:05:00Z,Sam,agent,,7,chat,How can I help?

   It also happens in a chat that's oldest first, if a merged ticket's copy of the question is higher in the export.
2. **`--fold-before` can fold a wrong guess, even with `--no-fold`,** which README.md offers as the way to check them all. An old "Can I have a refund?", an unlinked "One moment" and a note become one row of "earlier history", with no sign of a guess. Should that row say that it holds one?
3. **An export that's cut short within its last cell is accepted,** if that cell has no quotes. The later questions are missing, with no warning. Should a last line with no line break get one?
4. **The wrong guesses that README.md names do hide questions:** "One moment", a request with no question mark, two questions in a row, two customers with no ticket, and "ok" to "Shall I cancel it?"

The owner has already accepted these, which still happen:
- `grep -v ',auto,' p.csv | arcs -o p.csv` replaces the export with its picture, and exits with 0.
- The same words at one instant in two tickets count as one message, so an answer to either clears both. A References list in `reply_to` clears every question in it.
- 100,000 replies to one message took 42 seconds, even with `--open`.

// Puts the whole SVG file together.
import markup
import ./conversation { Conversation }
import ./diagram { Block }
import ./direction { isolate }
import ./layout { Layout }
import ./marks { Mark }
import ./transcript
import ./typeset

const style: Html = embed "style.html"
const guess_style: Html = embed "guess_style.html"
const margin = 32
const block_gap = 20

pub fn draw(conversation: Conversation, layout: Layout) -> Text {
  proved require layout.is_for(conversation)

  var blocks: List<Block> = [draw_header(conversation, layout), draw_legend()]
  if layout.links.any(link => link.is_guess) { blocks.push(explain_guesses()) }
  if not layout.stops.is_empty() {
    blocks.push(diagram.draw(conversation, layout))
    blocks.push(transcript.draw(conversation, layout.stops))
  }

  var placed = List<Html>(), width = 0, y = margin
  for block in blocks {
    placed.push("<g transform='translate({margin} {y})'>\n{block.svg}</g>\n")
    width = max(width, block.width + 2 * margin)
    y += block.height + block_gap
  }

  height = y - block_gap + margin
  svg: Html = """
    <svg xmlns='http://www.w3.org/2000/svg' width='{width}' height='{height}' viewBox='0 0 {width} {height}'>
    {style}<rect class='paper' width='{width}' height='{height}'/>
    {placed}</svg>

    """
  svg.xml()
}

pub fn summary(conversation: Conversation, layout: Layout) -> Text {
  count = conversation.messages.size
  copies = conversation.messages.sum(message => message.copies.size - 1)
  folded = layout.stops.filter(stop => stop.is_fold()).sum(stop => stop.size())
  parts: List<Text> = [
    count.with_noun("message", "messages"),
    "{conversation.is_unanswered.count(is_unanswered => is_unanswered).with_commas()} unanswered",
    "{copies.with_noun("duplicate", "duplicates")} removed",
    "{folded.with_commas()} folded",
    layout.crossings.with_noun("crossing", "crossings"),
  ]
  parts.join(", ")
}

fn draw_header(conversation: Conversation, layout: Layout) -> Block {
  customers = conversation.messages.filter_map(message => if message.content.role == :customer {
    message.content.sender
  } else {
    none
  })

  title = if customers.is_empty() {
    "Conversation"
  } else {
    "Conversation with {Set.of(customers).map(name => isolate(name)).join(", ")}"
  }

  // The title's letters are nearly twice as wide as those that typeset measures.
  svg: Html = """
    <text class='title' y='18'>{typeset.fit(title, transcript.width / 2)}</text>
    <text class='quiet' y='42'>{summary(conversation, layout)}</text>

    """
  Block { svg, width: transcript.width, height: 46 }
}

fn draw_legend() -> Block {
  var items = List<Html>(), x = 0
  for mark in Mark.all {
    items.push("""
      <g transform='translate({x + 11} 10) scale(0.55)'>{mark.draw("")}</g>
      <text class='quiet' x='{x + 28}' y='14'>{mark.label}</text>

      """)
    x += 50 + typeset.width(mark.label)
  }

  items.push(
    "<text class='quiet' x='{x + 12}' y='14'>An arc has the color of whoever replied.</text>\n"
  )
  Block { svg: Html.join(items), width: transcript.width, height: 20 }
}

// It brings its own style, so that a picture with no guessed arc has no trace of one.
fn explain_guesses() -> Block {
  svg: Html = """
    {guess_style}<path class='guess' d='M0 10H47'/>
    <text class='quiet' x='57' y='14'>Guessed answer: the agent's next message in the chat, though the export doesn't link them.</text>

    """
  Block { svg, width: transcript.width, height: 20 }
}

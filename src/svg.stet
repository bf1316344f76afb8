// The few SVG building blocks that every picture uses. Saving depends on how a title, a group and a
// font's size are spelled here, since imprint.stet reads them back.
import markup

pub const ink = "#2b2a33"
pub const faint = "#6f6a63"
pub const paper = "#fffaf0"
pub const rule = "#d9cdb4"

pub data Point { x: Int, y: Int }

pub type Anchor = start | middle | end

pub data Style { size: Int, color: Text = ink, is_bold: Bool = false, anchor: Anchor = :start }

pub fn document(title: Str, width: Int, height: Int, parts: [Html]) -> Text {
  picture: Html = """
    <svg xmlns="http://www.w3.org/2000/svg" width="{width}" height="{height}" viewBox="0 0 {width} {height}" font-family="Helvetica, Arial, 'Liberation Sans', sans-serif">
    <title>{title}</title>
    <rect width="{width}" height="{height}" fill="{paper}"/>
    {parts}</svg>

    """

  picture.xml()
}

// Moves the parts' origin to `at`, and scales them. `role` says what the group is a picture of.
pub fn group(role: Str, at: Point, parts: [Html], scale: F64 = 1.0) -> Html {
  """
    <g class="{role}" transform="translate({at.x} {at.y}) scale({scale})">
    {parts}</g>

    """
}

// Writes one line, with its baseline at `at`.
pub fn text(words: Str, at: Point, style: Style) -> Html {
  weight = if style.is_bold { "bold" } else { "normal" }
  """
    <text x="{at.x}" y="{at.y}" font-size="{style.size}" font-weight="{weight}" fill="{style.color}" text-anchor="{style.anchor.name}">{words}</text>

    """
}

// Writes as many lines as it takes to stay within `width`.
pub fn paragraph(words: Str, at: Point, width: Int, style: Style) -> Html {
  // SVG can't wrap text. In our sentences, a letter averages a little less than this percentage of
  // the font's size.
  letter_percent = if style.is_bold { 51 } else { 46 }
  letters_per_line = width * 100 / (style.size * letter_percent)
  var lines = List<Html>()
  for index, line in wrap(words, letters_per_line) {
    lines.push(text(line, Point { x: 0, y: index * style.size * 4 / 3 }, style))
  }

  group("paragraph", at, lines)
}

fn wrap(words: Str, letters_per_line: Int) -> List<Text> {
  var lines = List<Text>()
  for word in words.words() {
    if edit lines.last() is some(line) and line.size + 1 + word.size <= letters_per_line {
      line.add(" {word}")
    } else {
      lines.push(word)
    }
  }

  lines
}

expect wrap("one two three seventeen", 7) == ["one two", "three", "seventeen"]
expect wrap("", 7) == []
expect text("1 < 2", Point { x: 0, y: 0 }, Style { size: 9 }).text().contains(">1 &lt; 2</text>")

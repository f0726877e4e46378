// Measures and wraps text in Arial, whose widths Helvetica and Liberation Sans share.
import unicode

pub data Font { size: Int, is_bold: Bool = false }

// Widths of the characters from the space to the tilde, in thousandths of the text's size.
const regular_widths = [
  278, 278, 355, 556, 556, 889, 667, 191, 333, 333, 389, 584, 278, 333, 278, 278,
  556, 556, 556, 556, 556, 556, 556, 556, 556, 556, 278, 278, 584, 584, 584, 556,
  1015, 667, 667, 722, 722, 667, 611, 778, 722, 278, 500, 667, 556, 833, 722, 778,
  667, 778, 722, 667, 611, 722, 667, 944, 667, 667, 611, 278, 278, 278, 469, 556,
  333, 556, 556, 500, 556, 556, 278, 556, 556, 222, 222, 500, 222, 833, 556, 556,
  556, 556, 333, 500, 278, 556, 500, 722, 500, 500, 500, 334, 260, 334, 584,
]

const bold_widths = [
  278, 333, 474, 556, 556, 889, 722, 238, 333, 333, 389, 584, 278, 333, 278, 278,
  556, 556, 556, 556, 556, 556, 556, 556, 556, 556, 333, 333, 584, 584, 584, 611,
  975, 722, 722, 722, 722, 667, 611, 778, 722, 278, 556, 722, 611, 833, 722, 778,
  667, 778, 722, 667, 611, 722, 667, 944, 667, 667, 611, 333, 278, 333, 584, 556,
  333, 556, 611, 556, 611, 556, 333, 611, 611, 278, 278, 556, 278, 889, 611, 611,
  611, 611, 389, 556, 333, 611, 556, 778, 556, 556, 500, 389, 280, 389, 584,
]

// Beyond Western text this is an estimate, and the SVG has the viewer fit the line to it.
fn Font.advance(self, c: Char) -> Int {
  match c {
    ' '..='~' => if @is_bold { bold_widths[Int(c) - 32] } else { regular_widths[Int(c) - 32] }
    '\u{a0}' | '·' | '‘' | '’' => 278
    '“' | '”' | '°' | '•' => 400
    '–' | '€' | '£' | '¥' => 556
    '−' | '×' => 584
    '©' | '®' => 737
    '—' | '…' | '™' | 'æ' | 'œ' | 'Æ' | 'Œ' => 1000
    else => match unicode.char_width(c) {
      0 => 0
      1 => @advance(if unicode.is_upper(c) { 'H' } else { 'n' })
      else => 1000
    }
  }
}

pub fn Font.width(self, text: Str) -> Int { @pixels(@thousandths(text)) }

fn Font.pixels(self, thousandths: Int) -> Int { (thousandths * @size).ceil_div(1000) }

// An accented letter is as wide as the plain one that it decomposes to.
fn Font.thousandths(self, text: Str) -> Int {
  if text.is_ascii() { @total_advance(text) } else { @total_advance(unicode.nfd(text)) }
}

fn Font.total_advance(self, text: Str) -> Int {
  var total = 0
  for c in text.chars { total += @advance(c) }
  total
}

// A line has room for accents on capitals, and for descenders.
pub fn Font.line_height(self) -> Int { (@size * 6).ceil_div(5) }

// How far the baseline is below the top of the line.
pub fn Font.ascent(self) -> Int { (@size * 94 + 50) / 100 }

// Chinese and Japanese have no spaces, and may break between any two of their letters.
fn is_wide_letter(c: Char) -> Bool {
  unicode.char_width(c) == 2
    and unicode.category(c) is :other_letter
    and unicode.script(c) is not :hangul
}

// The byte offsets at which a line may end. A letter that's spelled in parts counts as one.
fn break_points(text: Str) -> List<Int> {
  var points = List<Int>(), at = 0, previous: Char = ' '
  for c in text.chars {
    if c is ' '..='~' {
      if c == ' ' { points.push(at) }
      previous = c
    } else {
      if is_wide_letter(c) and unicode.char_width(previous) == 2 { points.push(at) }
      previous = unicode.compose_chars(previous, c) else c
    }

    at += c.utf8_size()
  }

  points + [at]
}

// The same, and inside each word that's too wide, the offsets after its slashes and hyphens. None
// of those is after the word's first character, or just before a slash.
fn Font.split_points(self, text: Str, max_width: Int) -> List<Int> {
  var points = List<Int>(), start = 0
  for end in break_points(text) {
    word = text[start..end].trim_start()
    if (word.has('/') or word.has('-')) and @width(word) > max_width {
      for at in 2..word.size {
        if word[at - 1] is '/' | '-' and word[at] != '/' { points.push(end - word.size + at) }
      }
    }

    points.push(end)
    start = end
  }

  points
}

// Where a line may end. Chinese and Japanese letters count as words.
pub type Breaks =
  | between_words
  // Also after a slash or a hyphen, in a word that's too wide for a line of its own.
  | in_wide_words
  // Between words, but never from a negative number's minus sign and prefix to its digits.
  | outside_negatives(minus_and_prefix: Str)

// Whether a line that ended here would part a minus sign and a prefix from the digit after them.
fn parts_negative(text: [u8], at: Int, minus_and_prefix: Str) -> Bool {
  for start in max(at - minus_and_prefix.size, 0)..at {
    if text[start..].strip_prefix(minus_and_prefix)?.get(0) is some('0'..='9') { return true }
  }

  false
}

// Fills each line in turn. Returns none if a word is too wide, or a piece of one that's split.
pub fn Font.wrap(self, text: Str, max_width: Int, breaks: Breaks = :between_words) -> List<Text>? {
  if @width(text) <= max_width { return [text] }

  points = match breaks {
    :between_words => break_points(text)
    :in_wide_words => @split_points(text, max_width)
    :outside_negatives(minus_and_prefix) =>
      break_points(text).filter(at => not parts_negative(text, at, minus_and_prefix))
  }

  var lines = List<Text>(), start = 0, end = 0
  for point in points {
    if @width(text[start..point].trim()) > max_width {
      if @width(text[end..point].trim()) > max_width { return none }
      lines.push(text[start..end].trim())
      start = end
    }

    end = point
  }

  lines.push(text[start..].trim())
  lines
}

// The narrowest width that needs no more lines than `max_width` does, which evens the lines out.
pub fn Font.balanced_width(self, text: Str, max_width: Int) -> Int? {
  line_count = (try @wrap(text, max_width)).size
  if line_count == 1 { return max_width }

  var too_narrow = 0, enough = max_width
  while enough - too_narrow > @size {
    width = (too_narrow + enough) / 2
    if @wrap(text, width)?.size == line_count { enough = width } else { too_narrow = width }
  }

  enough
}

// Regular text that's measured once, for every size. It has the least width that it needs on one
// line and on two, in thousandths of the size.
pub type Measured { pub readonly text: Text, least_widths: [Int; 2] }

// A `lead` goes before the words, and never stands alone on a line.
pub fn Measured.new(words: Str, lead: Str = "") -> Measured {
  regular = Font { size: 1 }
  text = "{lead}{words}"
  broken = break_points(text)
    .filter(at => at >= lead.size)
    .map(at => max(regular.thousandths(text[..at].trim()), regular.thousandths(text[at..].trim())))
  Measured {
    text,
    least_widths: [regular.thousandths(text), broken.min() else panic("text has an end")],
  }
}

// The narrowest width at which the text wraps to no more than `max_lines`.
pub fn Font.least_width(self, text: Measured, max_lines: Int) -> Int {
  require not @is_bold, 1 <= max_lines <= 2

  @pixels(text.least_widths[max_lines - 1])
}

// Returns none if the text needs more than `max_lines`, or its lead would stand alone.
pub fn Font.wrap_measured(self, text: Measured, max_width: Int, max_lines: Int) -> List<Text>? {
  if @least_width(text, max_lines) > max_width { return none }
  @wrap(text.text, max_width)
}

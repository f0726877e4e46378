import random
import ./palette

const ten = Font { size: 10 }

// The pieces of a word that no line may part. It's a slow model of README.md's rule.
fn pieces_of(word: Str) -> List<Text> {
  var pieces: List<Text> = [""]
  letters = word.char_list()
  for at, letter in letters {
    pieces[pieces.size - 1].push_char(letter)
    next = letters.get(at + 1) else break
    if letter is '/' | '-' and at > 0 and next != '/' { pieces.push("") }
  }

  pieces
}

// Fills each line with as many pieces as it holds.
fn expected_lines(text: Str, is_small_print: Bool, width: Int) -> List<Text>? {
  var lines = List<Text>()
  for word in text.words() {
    pieces: List<Text> = if is_small_print and ten.width(word) > width {
      pieces_of(word)
    } else {
      [word]
    }

    for at, piece in pieces {
      if ten.width(piece) > width { return none }

      joined = if at == 0 { " {piece}" } else { piece }
      if lines.last() is some(line) and ten.width(line + joined) <= width {
        lines[lines.size - 1].add(joined)
      } else {
        lines.push(piece)
      }
    }
  }

  lines
}

test "only a word of the source or a note is broken, and only where it has to and may be" (
  seed: u32,
) {
  var rng = random.new(seed)
  parts = ["/", "/", "-", "-", " ", " ", "a", "é", "2026", "www.", "https://", "northwind"]
  drawn = List.filled_by(rng.below(16), _ => parts[rng.below(parts.size)]).join("")
  text = "{drawn}x".words().list().join(" ")
  small_print: List<Role> = [:source, :note(0), :note(3)]
  others: List<Role> = [:headline, :key_value(0), :key_caption(1), :legend, :category_tick(2)]
  for role in small_print + others {
    for width in 1..=ten.width(text) {
      expect paragraph(role, text, ten, palette.ink, width)?.drawing.texts(role)
        == expected_lines(text, small_print.has(role), width)
    }
  }

  // Key figures and the contact sheet's list are wrapped in this way, and not by `paragraph`.
  for width in 1..=ten.width(text) {
    expect ten.wrap(text, width, :outside_negatives("−")) == expected_lines(text, false, width)
  }
}

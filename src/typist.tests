// Retypes names in the ways that mustn't matter, without any of the program's code.
import random
import unicode

// Each of these holds the ways to type one character, with the plain one first.
const alike = ["iIİı", "'‘’", "\"“”", "-\u{2010}\u{2011}\u{2012}\u{2013}\u{2014}\u{2015}"]

const spaces = [" ", "  ", "\t", "\u{a0}", "\u{202f}", " \u{3000}"]

const marks = [
  "\u{ad}",
  "\u{200b}",
  "\u{200e}",
  "\u{2060}",
  "\u{feff}",
  "\u{0}",
  "\u{1f}",
  "\u{7f}",
  "\u{9d}",
]

fn ways_to_type(char: Char) -> List<Char> {
  alike.map(each => each.char_list()).first_where(ways => ways.has(char)) else [char]
}

// Retypes a name in another case, with other spaces and punctuation, and with marks that take no
// room.
pub fn disguised(name: Str, edit rng: random.Rng) -> Text {
  var retyped = ""
  for char in name.chars {
    ways = ways_to_type(char)
    retyped.push_char(ways[rng.below(ways.size)])
  }

  var text = ""
  for letter in (if rng.chance(0.5) { unicode.nfd(retyped) } else { retyped }).chars {
    if rng.chance(0.1) { text += marks[rng.below(marks.size)] }
    if letter == ' ' {
      text += spaces[rng.below(spaces.size)]
    } else {
      text.push_char(if rng.chance(0.5) { unicode.upper_char(letter) } else { letter })
    }
  }

  text
}

// A cell in which there's nothing to see.
pub fn blank_looking(edit rng: random.Rng) -> Text {
  List
    .filled_by(rng.below(4), _ => {
      if rng.chance(0.5) { spaces[rng.below(spaces.size)] } else { marks[rng.below(marks.size)] }
    })
    .join("")
}

// What's left of a report without its names' spelling, or the spaces that line them up.
pub fn unspelled(report: Str) -> Text {
  var text = ""
  for char in unicode.nfd(report).chars {
    plain = ways_to_type(char)[0].lower_ascii()
    if plain is '\n' | '!'..='~' { text.push_char(plain) }
  }

  text
}

// Decides which names match, and which cells are blank, by what a reader can see in them.
import unicode

pub fn looks_blank(cell: Str) -> Bool {
  cell.chars.all(char => char.is_space() or is_invisible(char))
}

// Names have the same key if they differ only in case, in the spaces between their words, in
// characters that can't be seen, or in ones that look alike. Text that's pasted from a form or a
// letter often has those.
pub fn name_key(name: Str) -> Text {
  visible = unicode.split_where(name, is_invisible).join("")
  folded = unicode.nfd(unicode.name_key(unicode.words(visible).join(" ")))
  var key = "", base = ' '
  for char in folded.chars {
    plain = plain_form(char)
    if unicode.category(plain) is not :nonspacing_mark | :spacing_mark { base = plain }

    // İ has been folded to an i and a dot above, and other marks may have come between them.
    if base != 'i' or plain != '\u{307}' { key.push_char(plain) }
  }

  key
}

// Some control characters, such as a tab, are spaces.
fn is_invisible(char: Char) -> Bool {
  unicode.is_default_ignorable(char) or (unicode.category(char) is :control and not char.is_space())
}

fn plain_form(char: Char) -> Char {
  match char {
    'ı' => 'i'  // A file doesn't say whether it's Turkish, where the capital of this is I.
    '‘' | '’' => '\''
    '“' | '”' => '"'
    '\u{2010}'..='\u{2015}' => '-'
    else => char
  }
}

// Reads the lines of a keep file. As in an outline's file, a note may be in any encoding that
// extends ASCII.
import ./bounds { Bounds }
import ./geometry { max_coordinate }

pub type Kind = gap | inside

// A line as it was written, before its names have been looked up.
pub data WrittenKeep { kind: Kind, names: List<Text>, box: Bounds }

pub const whole_map = Bounds {
  left: -max_coordinate,
  bottom: -max_coordinate,
  right: max_coordinate,
  top: max_coordinate,
}

pub table Problem | message: Str {
  unknown_line    | "expected `gap`, `inside` or `#`"
  bad_gap         | "`gap` takes two or more names"
  bad_inside      | "`inside` takes two names, and no box"
  bad_box         | "`in` takes four whole numbers, X1 Y1 X2 Y2"
  bad_quotes      | "double quotes go around a whole name"
  not_utf8        | "a name has to be UTF-8"
  stray_return    | "a line has to end with LF or CR LF, and not with CR alone"
}

type Word { text: Text, is_quoted: Bool }

fn Word.new(bytes: [u8], is_quoted: Bool) -> Word {
  text = bytes.utf8() else fail Problem.not_utf8
  Word { text, is_quoted }
}

fn Word.is_keyword(self, keyword: Str) -> Bool { not @is_quoted and @text == keyword }

const word_ends = ascii_set(" \t#")

// Returns the word that the text starts with, and what follows it.
fn cut_word(text: [u8]) -> (Word, [u8]) {
  if text.strip_prefix("\"") is some(quoted) {
    (name, some(rest)) = quoted.cut('"') else fail Problem.bad_quotes
    if rest.first() is some(next) and not word_ends.has(next) { fail Problem.bad_quotes }
    return (Word(name, is_quoted: true), rest)
  }

  end = text.find_in(word_ends) else text.size
  (Word(text[..end], is_quoted: false), text[end..])
}

fn words_before_note(line: [u8]) -> List<Word> {
  var words = List<Word>(), rest = line.trim()
  if rest.has('\r') { fail Problem.stray_return }

  while not rest.is_empty() and not rest.starts_with("#") {
    (word, after) = cut_word(rest)
    words.push(word)
    rest = after.trim_start()
  }

  words
}

fn parse_box(words: [Word]) -> Bounds {
  [some(x1), some(y1), some(x2), some(y2)] = words.map(word => if word.is_quoted {
    none
  } else {
    word.text.to_int()
  })[..] else fail Problem.bad_box

  Bounds { left: min(x1, x2), bottom: min(y1, y2), right: max(x1, x2), top: max(y1, y2) }
}

// Returns none for a blank line or a note.
pub fn parse_line(line: [u8]) -> WrittenKeep? {
  words = words_before_note(line)
  first = try words.first()
  box_start = words.find_where(word => word.is_keyword("in"))
  if not first.is_keyword("gap") and not first.is_keyword("inside") { fail Problem.unknown_line }

  names = words[1..(box_start else words.size)].map(word => word.text)
  if first.is_keyword("inside") {
    if names.size != 2 or box_start is not none { fail Problem.bad_inside }
    return WrittenKeep { kind: :inside, names, box: whole_map }
  }

  if names.size < 2 { fail Problem.bad_gap }
  box = if box_start is some(start) { parse_box(words[start + 1..]) } else { whole_map }
  WrittenKeep { kind: :gap, names, box }
}

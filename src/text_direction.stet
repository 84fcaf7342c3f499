// Says which way text runs. A browser puts each line in order, once it's told where to start.
import unicode

// Unicode keeps these ranges for Hebrew, Arabic and the other scripts that run from the right.
fn is_in_right_to_left_script(character: Char) -> Bool {
  character is '\u{590}'..='\u{8ff}' | '\u{fb1d}'..='\u{fdff}' | '\u{fe70}'..='\u{fefc}'
    | '\u{10800}'..='\u{10fff}' | '\u{1e800}'..='\u{1efff}'
}

// Text runs in the direction of its first letter, and from the left if it has none.
pub fn is_right_to_left(text: Str) -> Bool {
  text.chars.first_where(unicode.is_letter) is some(letter) and is_in_right_to_left_script(letter)
}

const right_to_left_mark = '\u{200f}'
const left_to_right_isolate = '\u{2066}'
const end_of_isolate = '\u{2069}'
const end_of_embedding = '\u{202c}'

// Pasted text may have invisible marks that set a direction until another mark ends it.
fn end_of(mark: Char) -> Char? {
  match mark {
    '\u{202a}' | '\u{202b}' | '\u{202d}' | '\u{202e}' => end_of_embedding
    '\u{2066}'..='\u{2068}' => end_of_isolate
    else => none
  }
}

// Returns marks that end any direction that this line has set. A browser ignores a spare one.
pub fn closing_marks(line: Str) -> Text {
  line.chars.filter_map(end_of).reversed().map(mark => "{mark}").join("")
}

// Returns lengths that read from the left, and take no direction from the clue's last word.
pub fn isolated(lengths: Str, clue: Str) -> Text {
  may_turn = clue.chars.any(each => {
    is_in_right_to_left_script(each) or each == right_to_left_mark or end_of(each) is not none
  })

  if may_turn { "{left_to_right_isolate}{lengths}{end_of_isolate}" } else { lengths }
}

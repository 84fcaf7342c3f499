// Says how much room text takes. A letter gets its width from alphabets.stet if it's there, and is
// otherwise estimated here. Lengths are in points.
import unicode
import ./alphabets

// An SVG doesn't carry its font, so it names ones that all have the widths below.
pub const font_family = "Helvetica, Arial, Liberation Sans, sans-serif"

// The widths of ' ' to '~', in thousandths of the font's size.
const ascii_widths: [Int; 95] = [
  278, 278, 355, 556, 556, 889, 667, 191, 333, 333, 389, 584, 278, 333, 278, 278,
  556, 556, 556, 556, 556, 556, 556, 556, 556, 556, 278, 278, 584, 584, 584, 556,
  1015, 667, 667, 722, 722, 667, 611, 778, 722, 278, 500, 667, 556, 833, 722, 778,
  667, 778, 722, 667, 611, 722, 667, 944, 667, 667, 611, 278, 278, 278, 469, 556,
  333, 556, 556, 500, 556, 556, 278, 556, 556, 222, 222, 500, 222, 833, 556, 556,
  556, 556, 333, 500, 278, 556, 500, 722, 500, 500, 500, 334, 260, 334, 584,
]

// Beyond ASCII, a character gets the width of the widest of its kind, so that a line breaks early
// and not late. test/ink.py compares these with what a browser draws.
fn character_width(character: Char) -> Int {
  match character {
    ' '..='~' => ascii_widths[Int(character) - Int(' ')]
    '\u{a0}' => ascii_widths[0]
    '‘' | '’' | '“' | '”' => 333

    // A control character takes no room in a terminal, but on a sheet it's drawn as a symbol.
    '\u{0}'..='\u{1f}' | '\u{7f}'..='\u{9f}' => 1060
    'æ' | 'œ' => 1060

    // Greek and Cyrillic letters only get here with a mark that alphabets.stet doesn't measure, as
    // Russian's stressed и́ and ancient Greek's ᾶ do, or in the guise of a sign such as the ohm's.
    '\u{a1}'..='ſ' | 'Α'..='ω' | 'А'..='я' => if unicode.is_lower(character) { 850 } else { 1060 }
    '‐'..='…' | '€' | '\u{900}'..='\u{eff}' if unicode.char_width(character) > 0 => 1060

    // An accent can widen its letter, and the stroke of ≠ can bring in a wider font.
    '\u{338}' => 300
    '\u{300}'..='\u{36f}' => 150
    else => rare_width(character)
  }
}

fn rare_width(character: Char) -> Int {
  if unicode.category(character) is :enclosing_mark { return 1300 }  // It turns 1 into a key cap.
  match (unicode.char_width(character), character) {
    (0, _) => 60
    (1, 'Ǆ'..='ǳ' | '\u{fb00}'..='\u{fb17}') => 1750  // Two letters in one.
    (1, '\u{1400}'..='\u{169f}') => 1750              // Canadian syllabics and Ogham.
    (1, '‰'..='\u{2bff}') => 1750                     // Symbols and arrows.
    (1, '\u{1d400}'..='\u{1f0ff}') => 1750            // Ornate letters and dominoes.
    else => 1300
  }
}

fn estimate(text: Str) -> Int {
  var width = 0
  for character in unicode.nfd(text).chars { width += character_width(character) }
  width
}

// Estimates only the graphemes that alphabets.stet has no width for.
fn width_by_graphemes(text: Str) -> Int {
  graphemes = unicode.graphemes(text).list()
  var width = 0
  for at, known in alphabets.widths_of(graphemes) { width += (known else estimate(graphemes[at])) }
  width
}

pub fn width_of(text: Str, font_size: F64) -> F64 {
  thousandths = if alphabets.are_in(text) { width_by_graphemes(text) } else { estimate(text) }
  F64(thousandths) * font_size / 1000.0
}

// These ranges are generous, as it does little harm to set lines too far apart.
fn may_be_tall(character: Char) -> Bool {
  match character {
    '\u{1c4}'..='\u{2ff}' => true    // Rarer Latin letters, such as Pinyin's ǚ, and phonetic signs.
    '\u{300}'..='\u{36f}' => true    // Accents that are typed by themselves, and can be piled up.
    '\u{590}'..='\u{1dff}' => true   // Hebrew, Arabic, Hindi, Thai and the scripts among them.
    '\u{1e00}'..='\u{1fff}' => true  // Letters with two accents, in Vietnamese and ancient Greek.
    else => false
  }
}

// Reports whether the text may reach further above or below the line than English does.
pub fn is_tall(text: Str) -> Bool { text.chars.any(may_be_tall) }

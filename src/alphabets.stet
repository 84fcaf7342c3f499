// The widths of Greek, Cyrillic, Hebrew and Arabic letters, in thousandths of the font's size.
// They're those of Liberation Sans, or of DejaVu Sans where a browser falls back on it.
// measure.stet estimates whatever isn't here.
import unicode

// This allows for the pairs of letters that a font sets a little apart.
const spare_percent = 3

// From U+0386, with 0 where there's no character. ϊ and ΐ have the room that they need after Τ.
const greek_widths: [Int; 73] = [
  667, 278, 784, 838, 384, 0, 774, 0, 855, 752, 314, 667, 667, 551, 668, 667,
  611, 722, 778, 278, 667, 668, 833, 722, 650, 778, 722, 667, 0, 618, 611, 667,
  798, 667, 835, 748, 278, 667, 578, 446, 556, 222, 547, 578, 575, 500, 557, 446,
  441, 556, 556, 222, 500, 500, 576, 500, 448, 556, 690, 569, 482, 617, 395, 547,
  648, 525, 713, 781, 314, 547, 556, 547, 781,
]

// From U+0400, with 0 where there's no letter.
const cyrillic_widths: [Int; 256] = [
  667, 667, 865, 542, 719, 667, 278, 278, 500, 1057, 1010, 854, 583, 722, 635, 719,
  667, 656, 667, 542, 677, 667, 923, 604, 719, 719, 583, 656, 833, 722, 778, 719,
  667, 722, 611, 635, 760, 667, 740, 667, 917, 938, 792, 885, 656, 719, 1010, 722,
  556, 573, 531, 365, 583, 556, 669, 458, 559, 559, 438, 583, 688, 552, 556, 542,
  556, 500, 458, 500, 823, 500, 573, 521, 802, 823, 625, 719, 521, 510, 750, 542,
  556, 556, 556, 365, 510, 500, 222, 278, 222, 906, 812, 556, 438, 559, 500, 552,
  934, 837, 771, 672, 942, 749, 879, 783, 1160, 1001, 787, 612, 1027, 824, 636, 541,
  856, 876, 778, 556, 781, 665, 781, 665, 992, 904, 953, 758, 1180, 1028, 934, 837,
  698, 550, 0, 0, 0, 0, 0, 0, 0, 0, 772, 677, 686, 589, 603, 635,
  489, 411, 675, 590, 624, 530, 1077, 901, 641, 532, 710, 604, 710, 604, 710, 604,
  856, 832, 752, 661, 1014, 877, 1081, 916, 878, 693, 698, 550, 611, 583, 611, 592,
  611, 592, 685, 592, 934, 807, 686, 591, 686, 591, 686, 634, 941, 728, 941, 728,
  295, 1077, 901, 656, 604, 776, 670, 752, 661, 776, 681, 686, 591, 888, 774, 278,
  684, 613, 684, 613, 974, 982, 632, 615, 787, 615, 787, 615, 1077, 901, 641, 532,
  666, 578, 748, 650, 748, 650, 787, 612, 787, 612, 787, 612, 698, 549, 609, 592,
  609, 592, 609, 592, 686, 591, 610, 525, 882, 790, 675, 590, 685, 592, 685, 592,
]

// From U+05D0.
const hebrew_widths: [Int; 27] = [
  668, 578, 412, 546, 653, 272, 346, 653, 648, 224, 537, 529, 568, 664, 679, 272,
  400, 649, 626, 640, 625, 540, 593, 709, 564, 708, 657,
]

// The width of each shape that a letter can take. An Arabic letter's shape depends on whether it
// stands alone, or is the last, the first or in the middle of some that are joined.
type Shapes =
  | never_joined(alone: Int)
  | joins_previous(alone: Int, last: Int)
  | joins_both(alone: Int, last: Int, first: Int, middle: Int)

fn Shapes.can_join_previous(self) -> Bool { self is not :never_joined(_) }
fn Shapes.can_join_next(self) -> Bool { self is :joins_both(_, _, _, _) }

table width_in_place(shapes: Shapes, previous_can_join: Bool, next_can_join: Bool) -> Int {
  :never_joined(alone)         | _     | _     => alone
  :joins_previous(alone, _)    | false | _     => alone
  :joins_previous(_, last)     | true  | _     => last
  :joins_both(alone, _, _, _)  | false | false => alone
  :joins_both(_, last, _, _)   | true  | false => last
  :joins_both(_, _, first, _)  | false | true  => first
  :joins_both(_, _, _, middle) | true  | true  => middle
}

fn Shapes.without_joining_next(self) -> Shapes {
  if self is :joins_both(alone, last, _, _) { :joins_previous(alone, last) } else { self }
}

fn shapes_of(character: Char) -> Shapes? {
  code = Int(character)
  match code {
    0x386..=0x38a | 0x38c | 0x38e..=0x3a1 | 0x3a3..=0x3ce =>
      :never_joined(greek_widths[code - 0x386])
    0x400..=0x481 | 0x48a..=0x4ff => :never_joined(cyrillic_widths[code - 0x400])
    0x5d0..=0x5ea => :never_joined(hebrew_widths[code - 0x5d0])
    0x5be | 0x5f3 => :never_joined(416)  // Maqaf and geresh.
    0x5f4 => :never_joined(645)  // Gershayim.
    0x60c | 0x61b => :never_joined(323)  // The Arabic comma and semicolon.
    0x61f | 0x660..=0x669 | 0x6f0..=0x6f9 => :never_joined(537)  // Its question mark and digits.
    0x621 => :never_joined(470)  // Hamza.
    0x622 | 0x623 | 0x625 | 0x627 => :joins_previous(278, 305)  // Alef.
    0x624 | 0x648 => :joins_previous(483, 517)  // Waw.
    0x629 | 0x6c0 => :joins_previous(524, 536)  // Teh marbuta.
    0x62f | 0x630 | 0x688..=0x690 => :joins_previous(445, 525)  // Dal.
    0x631 | 0x632 | 0x691 | 0x698 => :joins_previous(483, 552)  // Reh.
    0x626 | 0x649 | 0x64a | 0x6cc => :joins_both(783, 833, 278, 302)  // Yeh.
    0x628 | 0x62a | 0x62b | 0x679..=0x680 => :joins_both(941, 982, 278, 302)  // Beh.
    0x62c..=0x62e | 0x681..=0x687 => :joins_both(646, 646, 618, 646)  // Hah.
    0x633 | 0x634 => :joins_both(1221, 1275, 838, 892)  // Seen.
    0x635 | 0x636 => :joins_both(1209, 1225, 849, 867)  // Sad.
    0x637 | 0x638 => :joins_both(925, 949, 796, 820)  // Tah.
    0x639 | 0x63a => :joins_both(597, 532, 597, 482)  // Ain.
    0x640 => :joins_both(293, 293, 293, 293)  // Tatweel.
    0x641 | 0x6a1..=0x6a6 => :joins_both(1037, 1035, 478, 506)  // Feh.
    0x642 => :joins_both(776, 834, 478, 506)  // Qaf.
    0x643 => :joins_both(824, 843, 476, 552)  // Kaf.
    0x6a9 | 0x6af => :joins_both(895, 895, 476, 552)  // Keheh.
    0x644 => :joins_both(727, 757, 305, 331)  // Lam.
    0x645 => :joins_both(619, 666, 536, 578)  // Meem.
    0x646 | 0x6ba => :joins_both(734, 761, 278, 302)  // Noon.
    0x647 => :joins_both(524, 536, 527, 461)  // Heh.
    else => none
  }
}

// Persian puts this after a letter that isn't to be joined to the next.
const non_joiner = '\u{200c}'

// The vowel signs of Hebrew and Arabic take no room of their own.
fn is_vowel_sign(mark: Char) -> Bool {
  mark is '\u{5b0}'..='\u{5bd}' | '\u{5c1}' | '\u{5c2}' | '\u{64b}'..='\u{652}' | '\u{670}'
}

// Any other mark may bring in another font, so its letter isn't measured here.
fn shapes_in(grapheme: Str) -> Shapes? {
  characters = grapheme.char_list()
  match characters {
    [letter] => shapes_of(letter)
    [letter, mark] if mark == non_joiner => shapes_of(letter)?.without_joining_next()
    [letter, mark] if unicode.compose_chars(letter, mark) is some(composed) => shapes_of(composed)
    [letter, ..] if letter >= '\u{5d0}' and characters[1..].all(is_vowel_sign) => shapes_of(letter)
    else => none
  }
}

// Reports whether the text may have a letter that's measured here. It's quicker than measuring it.
pub fn are_in(text: Str) -> Bool { text.chars.any(each => each is '\u{386}'..='\u{6ff}') }

// Returns the width of each of a text's graphemes, or none for one that isn't measured here.
pub fn widths_of(graphemes: [Str]) -> List<Int?> {
  letters = graphemes.map(shapes_in)
  List.filled_by(letters.size, at => {
    shapes = try letters[at]
    previous_can_join = at > 0 and letters[at - 1] is some(previous) and previous.can_join_next()
    next_can_join =
      at + 1 < letters.size and letters[at + 1] is some(next) and next.can_join_previous()
    width_in_place(shapes, previous_can_join, next_can_join) * (100 + spare_percent) / 100
  })
}

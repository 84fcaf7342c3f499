test "text is measured by its letters" {
  expect width_of("Wi", 1000.0) == 1166.0
  expect width_of("\u{e9}", 10.0) == width_of("e\u{301}", 10.0)
}

// These are the widths that Chromium gave them, and each was once measured as narrower.
test "no character is measured as narrower than it's drawn" {
  (text, drawn) = each(
    ("œ", 944.0),
    ("ť", 375.0),
    ("Ở", 913.0),
    ("ش", 1221.0),
    ("\u{1}", 1025.0),
    ("⟶", 1434.0),
    ("☎\u{fe0f}", 1248.0),
    ("1\u{fe0f}\u{20e3}", 1248.0),
  )
  expect width_of(text, 1000.0) >= drawn
}

test "an Arabic letter's width depends on which of its neighbors it's joined to" {
  (text, drawn) = each(
    ("ب", 941.0),
    ("ببب", 278.0 + 302.0 + 982.0),
    ("باب", 278.0 + 305.0 + 941.0),
    ("بَبُ", 278.0 + 982.0),
    ("بب\u{200c}ب", 278.0 + 982.0 + 941.0),
  )
  expect drawn <= width_of(text, 1000.0) <= drawn * 1.03
}

test "a Russian or Greek letter is only estimated if it has a mark that isn't measured" {
  expect width_of("и", 1000.0) == 575.0 and width_of("и\u{301}", 1000.0) == 850.0 + 150.0
  expect width_of("α", 1000.0) == 595.0 and width_of("ᾶ", 1000.0) == 850.0 + 150.0
}

test "stacked accents and scripts such as Arabic are tall, and French and Russian aren't" {
  for text in ["nǚ", "x\u{301}", "שלום", "شكرا", "หน้า", "Huế", "ᾶ"] { expect is_tall(text) }
  for text in ["Tea", "Été", "Щит", "Ωμέγα", "退休"] { expect not is_tall(text) }
}

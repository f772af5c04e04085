test "A to Z is refused just next to U+0370 to U+052F, on either side" {
  (letter, is_letter) = each(
    ("A", true),
    ("Z", true),
    ("a", true),
    ("z", true),
    ("@", false),
    ("[", false),
    ("`", false),
    ("\{", false),
    ("7", false),
    ("é", false),
  )
  (other, is_in_range) =
    each(("\u{36F}", false), ("\u{370}", true), ("\u{52F}", true), ("\u{530}", false))
  around = each("", "-")
  for name in ["{around}{letter}{other}{around}", "{around}{other}{letter}{around}"] {
    expect could_deceive(name) == (is_letter and is_in_range)
  }

  expect not could_deceive("{letter} {other}")
}

test "U+FF01 to U+FF5E is refused anywhere" {
  (c, is_in_range) =
    each(("\u{FF00}", false), ("\u{FF01}", true), ("\u{FF5E}", true), ("\u{FF5F}", false))
  for name in ["{c}", "丸{c}", "{c}丸"] { expect could_deceive(name) == is_in_range }
}

expect not could_deceive("")

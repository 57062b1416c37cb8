import ./dejavu

test "a name has room for every pair of characters, in either weight" {
  (style, is_bold) = each(("middle", false), ("middle bad", true), ("heading", true))
  for first in dejavu.characters.chars {
    for second in dejavu.characters.chars {
      words = "{first}{second}".repeat(5)
      expect Label(style, 0.0, 0.0, words).area().width() >= dejavu.width(words, 13.0, is_bold)
    }
  }
}

test "a name has the usual room if its letters are narrow, or weren't measured" {
  words = each("1 (Hill)", "ÉÉ山")
  name = Label(each("middle", "bad"), 0.0, 0.0, words)
  expect name.area().width().is_near(7.8 * F64(words.char_count()), 1e-9)
}

test "a figure has the usual room, though the page's edge allows for its wider digits" {
  figure = Label.figure("", 0.0, 0.0, "150000.00 kN")
  expect figure.area().right.is_near(12.0 * 7.8, 1e-9)
  expect right_edge([figure]) == 95.0
}

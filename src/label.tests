import ./dejavu

test "a name has room for every pair of characters, in either weight" {
  (style, is_bold) = each(("middle", false), ("middle bad", true))
  for first in dejavu.characters.chars {
    for second in dejavu.characters.chars {
      words = "{first}{second}".repeat(5)
      expect Label(style, 0.0, 0.0, words).named_area().width()
        >= dejavu.width(words, 13.0, is_bold)
    }
  }
}

test "a name has the usual room if its letters are narrow, or weren't measured" {
  name = Label(each("middle", "bad"), 0.0, 0.0, each("1 (Hill)", "ÉÉ山"))
  expect name.named_area().width().is_near(name.area().width(), 1e-9)
}

test "a name may have accents, digits and some punctuation" {
  expect is_valid(
    each("A", "María José", "Ñico", "O'Neil", "O’Neil", "Ana-Luz 2", "J. R. Jr.", "李明", "प्रिया")
  )
}

test "a name begins with a letter" {
  expect not is_valid(each("", " Ana", "2 Ana", "-Ana", "'Ana", ".", "..", "../e", "\u{301}Ana"))
}

test "a name can't leave its folder, forge a line of the report, or hide a character" {
  odd = each(
    "/",
    "\\",
    "\0",
    ":",
    ",",
    "_",
    "\n",
    "\t",
    "\x1b",
    "\u{202e}",
    "\u{34f}",
    "\u{3164}",
    " \u{301}",
  )
  expect not is_valid("Ana{odd}Luz")
}

test "a name has at most 40 letters, however its accents were typed" {
  letter = each("a", "é", "e\u{301}", "o\u{323}\u{301}")
  expect is_valid(letter.repeat(40)) and not is_valid(letter.repeat(41))
  expect not is_valid("{letter.repeat(40)}.")
}

test "case doesn't tell students apart, and an accent does" {
  expect key(each("JOSÉ", "josé", "Jose\u{301}", "José ")) == key("José")
  expect key("Jose") != key("José")
}

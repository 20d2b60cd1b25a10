import ./samples { ride_after }

test "a line is a command only if it starts with a slash" {
  expect parse("") is :blank
  expect parse(each("O spring", "undo", "and/or spring")) is :words
  expect parse("/Undo") is :command(:undo)
  expect parse("/meant 1 coil") is :command(:meant("1 coil"))
  expect parse("/SAVE  my ride ") is :save("my ride")
  expect parse(each("/", "/ undo", "//undo", "/saved")) is :command(:unknown(_))
}

test "a command may have any capitals, and one that's refused is named as it was typed" {
  var riding = ride_after([])
  expect riding.hear("/Frob x") == "I don't know /Frob. Try /help."
  expect riding.hear("/UNDO 2") == "Type /UNDO by itself."
  expect riding.hear("/POEM now") == "The page is blank."
}

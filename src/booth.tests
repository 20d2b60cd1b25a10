fn Booth.names(self) -> Text { @picked.map(word => word.name).join(" ") }

test "words are seated in the order they're typed, over one line or several" {
  var booth = Booth(), rng = random.new(1)
  booth.hear("Post, SPRING", edit rng)
  expect booth.six_words() is none
  expect booth.prompt().starts_with("So far: post, spring. Type 4 more")
  booth.hear("cast light note ring", edit rng)
  expect booth.six_words() is not none and booth.names() == "post spring cast light note ring"
}

test "a line with a mistake seats nothing" {
  var booth = Booth(), rng = random.new(1)
  booth.hear("post", edit rng)
  expect booth.hear("ring walrus", edit rng) fails Refusal.not_in_stock("walrus")
  expect booth.hear("ring post", edit rng) fails Refusal.picked_twice("post")
  expect booth.hear("ring ring", edit rng) fails Refusal.picked_twice("ring")
  expect booth.hear("ring fall bank draw note cast", edit rng) fails Refusal.too_many
  expect booth.names() == "post"
}

test "a blank line fills the seats that are left" (seed: Int) {
  var booth = Booth(), rng = random.new(seed)
  booth.hear("post ring", edit rng)
  booth.hear("", edit rng)
  expect booth.six_words() is not none and booth.names().starts_with("post ring ")
}

test "the welcome lists the stock, with each word's senses" {
  expect welcome().contains("\n  spring  season, coil, water, leap, bounce, arise, trap\n")
  for word in stock.words { expect welcome().contains("\n  {word.name} ") }
}

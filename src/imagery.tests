fn phrases(text: Str) -> List<Text> {
  in_line(text, ["spring", "light"].map(word => copy word)).map(image => image.phrase)
}

test "an image keeps its owner and its adjective" {
  expect phrases("A rusty gate leans on my mother's roses")
    == ["the rusty gate", "my mother's roses"]
  expect phrases("Grandpa’s sofa, the Paris train") == ["Grandpa's sofa", "the Paris train"]
  expect phrases("Mother hums at the kitchen window") == ["Mother", "the kitchen window"]
  expect phrases("moon, rain") == ["the moon", "the rain"]
}

test "an image knows its kind and its number" {
  expect in_line("Geese cross the marsh", []) == [
    Image { noun: "geese", phrase: "the geese", kind: :being, is_plural: true },
    Image { noun: "marsh", phrase: "the marsh", kind: :place },
  ]
}

test "a verb isn't taken for a noun" {
  expect phrases("the sun streams in") == ["the sun"]
  expect phrases("the moon rose") == ["the moon"]
  expect phrases(each("I watch and wait", "she leaves", "I saw her run to it")).is_empty()
}

test "a new noun or a name is known by where it stands" {
  expect phrases("an accordion in tune") == ["the accordion"]
  expect phrases("your old harmonica is flat") == ["your old harmonica"]
  expect phrases(each("the tuba wheezed", "a tuba wheezes")) == ["the tuba"]
  expect phrases(each("the freshly painted", "the purple heliotropes")).is_empty()
  expect phrases("I wrote to Maria in haste") == ["Maria"]
  expect phrases(each("the shy and gentle", "All Is Said And Done", "the way it was")).is_empty()
}

test "an end word is never part of an image" {
  expect phrases("the spring rain on the lights in Spring") == ["the rain"]
  expect phrases(each("Spring's garden", "the light’s garden")) == ["the garden"]
}

test "any text can be searched" (text: Text) {
  expect in_line(text, []).all(image => not image.phrase.is_empty())
}

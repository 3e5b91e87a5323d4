test "a name begins like another if a narrow row could show the same of both" {
  names: List<Text> = ["Plant A", "plant B", "Plums", "Ants", "Ants"]
  expect names.filter(name => begins_like_another(name, names)) == ["Plant A", "plant B"]
}

fn labels(names: List<Text>) -> List<Text> { names.map(name => label(name, names)) }

test "a label starts where its name stops reading like the others" {
  expect labels(["Ants", "Creek Microplastics", "The Effect of Soil pH", "The Effect of Salinity"])
    == ["Ants", "Creek Microplast…", "…Soil pH", "…Salinity"]
}

test "a label takes in more words if it would fit another name too" {
  expect labels(["Effects of Jazz on Bees", "Effects of Jazz on Ants", "Effects of Rock on Ants"])
    == ["…Bees", "…Jazz on Ants", "…Rock on Ants"]
}

test "a name that's all within another is left whole" {
  expect labels(["Évaporation à l’été", "Évaporation à l’été II"])
    == ["Évaporation à l’été", "…l’été II"]
}

type Word = of | soil | salt | radish | photosynthetically

test "no two names share a label" (endings: List<List<Word>>) {
  names = endings.map(words => "The Effect of {words.map(word => word.name).join(" ")}")
  expect Set.of(labels(names)).size == Set.of(names).size
}

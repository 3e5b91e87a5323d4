test "a name begins like another if a narrow row could show the same of both" {
  names: List<Text> = ["Plant A", "plant B", "Plums", "Ants", "Ants"]
  expect names.filter(name => begins_like_another(name, names)) == ["Plant A", "plant B"]
}

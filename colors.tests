test position_of {
  "blue"  => 1
  "slate" => 5
  "aqua"  => 12
  "teal"  => none
  "1"     => none
  ""      => none
}

test "every color converts to its position and back" {
  color = each(Color.all)
  expect Color.at(color.position()) == color
  expect name_at(color.position()) == color.name
}

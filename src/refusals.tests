fn taken(name: Str) -> error.Error {
  with_extra_field(error.conflict("It's taken.", code: "taken"), "{name} has it.", "by", Text(name))
}

test "what's shown to the caller stays out of the log" {
  expect "{taken("Ann").server_line()}".contains("It's taken.")
  expect not "{taken("Ann").server_line()} {taken("Ann").detail()}".contains("Ann")
}

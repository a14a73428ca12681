import ./address

test "every example in the help can be read" {
  examples = words.lines().filter(line => line.starts_with("  the "))
  expect examples.size == 3
  for example in examples { _ = address.read(example) }
}

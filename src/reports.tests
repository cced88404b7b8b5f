test "a request's names come back as they were given" (names: List<Name>) {
  expect Names.of(names).list() == names
}

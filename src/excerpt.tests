fn naming(name: Str) -> Choice { Choice { failures: false, names: Set.of([copy name.bytes]) } }

test "a name chooses its test and all that's below it" {
  expect naming("A/x").names_test(each("A/x", "A/x/", "A/x/y/z").bytes)
  expect not naming("A/x").names_test(each("A", "A/", "A/xy", "B/A/x", "a/x").bytes)
}

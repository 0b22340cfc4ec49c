test "a list of ranges is read" {
  set = CharSet.parse("a-c_α-ω-") else panic("it's well formed")
  expect "abc_βω-".chars.all(c => set.has(Int(c)))
  expect not "dA^,".chars.any(c => set.has(Int(c)))
  expect CharSet.parse("-a") == CharSet.of("a-")
  expect CharSet.parse("z-a") is none
}

test "neighbors join into one range" {
  expect CharSet.of("cabe").ranges()
    == [Range { first: 97, last: 99 }, Range { first: 101, last: 101 }]
}

test "sets combine as lists of characters do" (left: Text, right: Text, other: Char) {
  a = CharSet.of(left)
  b = CharSet.of(right)
  for c in "{left}{right}{other}".chars {
    in_left = left.chars.has(c)
    in_right = right.chars.has(c)
    expect a.union(b).has(Int(c)) == (in_left or in_right)
    expect a.within(b).has(Int(c)) == (in_left and in_right)
    expect a.without(b).has(Int(c)) == (in_left and not in_right)
    expect a.complement().has(Int(c)) == not in_left
  }

  expect a.without(a).is_empty()
  expect not a.complement().has(end_of_text)
}

expect CharSet.of("aZ1é").in_both_cases() == CharSet.of("aAzZ1é")

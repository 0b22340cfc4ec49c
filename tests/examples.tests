import ./helpers { expect_scanned, shown }

test "the preview colors each example as it's shown" {
  example = all_examples[each(0..all_examples.size)]
  expect shown(example.language, example.text) == example.shown
}

test "the scanner and an editor's entries agree with the preview on each example" {
  example = all_examples[each(0..all_examples.size)]
  expect_scanned(example.language, [example.text])
}

fn gathered(pairs: [(Size, Size)]) -> List<Bundle> {
  gather(pairs.map(pair => Link { part: pair.0, word: pair.1 }), 4)
}

test "parts with the same words share a bundle, in whatever order they were linked" {
  expect gathered([(3, 1), (3, 2), (1, 0), (0, 2), (0, 1)])
    == [Bundle { parts: [0, 3], words: [1, 2] }, Bundle { parts: [1], words: [0] }]
}

test "parts that share only some words stay apart" {
  expect gathered([(0, 0), (1, 0), (1, 1)])
    == [Bundle { parts: [0], words: [0] }, Bundle { parts: [1], words: [0, 1] }]
}

test "no links make no bundles" { expect gathered([]).is_empty() }

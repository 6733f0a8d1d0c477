import ./helpers { numbered }

fn step_sizes(article: Str) -> List<Int> { Nesting(Corpus(numbered([article]))).sizes }

test step_sizes {
  "1. A\n   - B\n\n     C\n\n   D\n2. E\n\nF" => [4, 2, 1, 1, 1, 1]
  "1. A\n  - B\n\n ![](c.png)\n\n2. D"        => [3, 1, 1, 1]
  "1. A\n 2. B\n\n- C\n - D"                  => [1, 1, 1, 1]
  "A\n\n  B"                                  => [1, 1]
}

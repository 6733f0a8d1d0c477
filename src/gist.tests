import ./helpers { numbered }

// Counts the words that each would have in its blanks, if the two are alike and line up.
fn value_words(first: Str, second: Str) -> List<Int>? {
  gists = all(Corpus(numbered([first, second])))
  if not gists[0].is_like(gists[1]) { return none }
  values = try gists[0].line_up(gists[1])
  expect Set.of(keys(gists)[0]).has_any(Set.of(keys(gists)[1]))
  values.map(side => side.sum(value => value.size))
}

test "a fact and the words that change with it need no blank" {
  expect value_words("Acme can export.", "Zen Notes cannot export.") == [1, 2]
  expect value_words("Restart Acme.", "Do not restart Zen.") == [1, 1]
  expect value_words("It supports ZIP.", "It doesn't support ZIP.") == [0, 0]
  expect value_words("Check **Privacy**.", "Uncheck **Shared files**.") == [1, 2]
  expect value_words("Do the import.", "Undo the import.") == [0, 0]
  expect value_words("3. Wait a minute.", "4. Wait 1,000 secs.") == [0, 0]
}

test "blocks that differ in other ways don't line up, whatever facts they have" {
  (first, second) = each(
    ("Wait 5 minutes.", "Restart Acme."),
    ("Wait 5 minutes.", "Close the window."),
    ("Click **Save**.", "Turn off **Sync**."),
    ("Click **Save**.", "Do not restart."),
    ("Open the app.", "Never share the password."),
    ("Open **Shared files**.", "Disable **Shared files** in Acme."),
    ("```\nacme mail 5\n```", "```\nzen notes 7\n```"),
  )

  expect value_words(first, second) is none and value_words(second, first) is none
}

test "blocks have the same stance if they agree on their facts" {
  gists = all(Corpus(numbered([
    "3. Lock 5 files in Acme.",
    "4. Lock 5 files in Zen Notes.",
    "3. Unlock 5 files in Acme.",
    "3. Lock 5 notes in Acme.",
  ])))

  expect gists.map(gist => gist.stance == gists[0].stance) == [true, true, false, false]
}

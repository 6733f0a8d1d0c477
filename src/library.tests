import ./helpers { numbered }

test "each tag is found as it was typed, with its place in the full text" {
  (spaced, plain) = (`{{>hello   who="A\"n" }}`, `{{> empty}}`)
  library = Library {
    snippets: Map.of_pairs([("hello.md", `Hi {{who}}!` + "\n"), ("empty.md", "")]),
    articles: numbered([`{{"{{"}} é {` + spaced + " " + plain, "No tags"]),
  }

  full = library.expand()["0.md"].text
  [first, second] = library.tags()["0.md"] else panic("it has two tags")
  expect first.typed == spaced and full[first.start..first.end] == `Hi A"n!`
  expect first.values.map(value => full[value.start..value.end]) == [`A"n`]
  expect second.typed == plain and second.start == full.size and second.end == full.size
  expect library.tags()["1.md"].is_empty()
}

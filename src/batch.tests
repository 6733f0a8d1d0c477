import ./helpers { library_with, numbered }

fn combined(stored: Library, added: [Text]) -> Library {
  batch = Batch(stored, numbered(added))
  batch.library(rewrite.name_snippets(batch.search_the_rest(Limits {}), batch.bodies.keys()))
}

const help = "If you still need help, contact the support team from your profile page."
const thanks = "We are glad to hear what you think about any of these articles."

test "old text outside the tags is shared with new text, under a name that's free in any capitals" {
  tag = `{{>Still-Need-HELP   who="Ann" }}`
  stored = library_with([("Still-Need-HELP", `Hi {{who}}!` + "\r")], ["{tag}\n\n{help}\n"])
  made = combined(stored, [help + "\n\n" + `{{x}}`])
  expect made.snippets == Map.of_pairs([
    ("Still-Need-HELP.md", `Hi {{who}}!` + "\r\n"),
    ("still-need-help-2.md", help + "\n"),
  ])

  expect made.articles["a0.md"] == tag + "\n\n" + `{{> still-need-help-2}}` + "\n"
  expect made.articles["0.md"] == `{{> still-need-help-2}}` + "\n\n" + `{{"{{"}}x}}`
}

test "a block that has a tag in it stays as it is" {
  (body, article) = each(
    ("support team", help.replace("support team", `{{> s}}`)),
    ("", help.replace("support", `sup{{> s}}port`)),
    (help, `{{> s}}`),
  )

  stored = library_with([("s", body)], [article])
  expect combined(stored, [help]).articles["a0.md"] == article
}

test "no run crosses the tag of an empty snippet" {
  gap = each("\n\{\{> s}}\n", "\{\{> s}}\n\n", "\n\n\{\{> s}}")
  made = combined(library_with([("s", "")], [help + gap + thanks]), ["{help}\n\n{thanks}"])
  expect made.articles["a0.md"] == `{{> still-need-help}}` + gap + `{{> glad-hear-what}}`
}

test "a new article can't be where an old one or its folder is" {
  (old_path, new_path, named) = each(
    ("a.md", "a.md", "a.md"),
    ("a.md", "a.md/b/c.md", "a.md"),
    ("b/a.md/c.md", "b/a.md", "b/a.md"),
  )
  stored = Library { articles: Map.of_pairs([(old_path, "Old")]) }
  _ = Batch(stored, Map.of_pairs([(new_path, "New")])) catch Refusal(refusal) {
    expect refusal.path == named
    return
  }

  expect false
}

test "a snippet stands only for the blocks that are wholly its own" {
  tag: Text = `{{> s}}`
  stored = library_with([("s", "{help}\n\n{thanks}")], [tag, "Wait 5 days. {tag}", tag + " Bye"])
  expect Batch(stored, Map()).columns() == [[0, 4], [1, 3]]
}

import ./helpers { library_with, numbered }

// Checks a library of one snippet, which has the blank x, with an article for each value.
fn verdict(body: Str, values: [Text], originals: [Text]) -> Violation? {
  library = Library {
    snippets: Map.of_pairs([("s.md", body.replace("X", `{{x}}`))]),
    articles: numbered(values.map(value => "\{\{> s x=\"{value}\"}}")),
  }

  _ = check(numbered(originals), library) catch violation { return violation }
  none
}

test "a sound library passes" {
  expect verdict("See X.", ["Acme", "[a](b)"], ["See Acme.", "See [a](b)."]) is none
}

test "an article that's changed, lost or added is caught" {
  expect verdict("See X.", ["a", "b"], ["See a.", "See b.\n"]) == :changed_article
  expect verdict("See X.", ["a", "b"], ["See a.", "See b.", "c"]) == :changed_article
  expect verdict("See X.", ["a", "b"], ["See a."]) == :changed_article
  expect verdict("See.", ["a", "b"], ["See.", "See."]) == :changed_article
}

test "a snippet that's used once or never is caught" {
  expect verdict("See X.", ["a"], ["See a."]) == :lone_snippet
  expect verdict("See X.", [], []) == :lone_snippet
}

test "a cut through a link, a table or a code sample is caught" {
  body = each("[the X guide](c)", "| X |\n|-|", "```\nX\n```", "`run X`")
  expect verdict(body, ["a", "b"], [body.replace("X", "a"), body.replace("X", "b")]) == :cut
}

test "a number or a negation in a blank is caught" {
  (first, second) = each(("3", "4"), ("can", "can't"), ("lock", "unlock"), ("shown", "hides"))
  expect verdict("You X", [first, second], ["You {first}", "You {second}"]) == :merged_facts
}

test "a unit or a month in a blank is caught, unless its figure is in another block" {
  (body, expected) = each(
    ("Wait 5 X.", some(Violation.merged_facts)),
    ("Wait until X 5.", some(Violation.merged_facts)),
    ("## Step 5\n\nX is next.", none),
    ("5. X is next.", none),
  )

  values: List<Text> = ["Jan", "Dec"]
  expect verdict(body, values, values.map(value => body.replace("X", value))) == expected
}

// Checks one article, with the snippets s and t, against what it expands to.
fn verdict_on_two(article: Str) -> Violation? {
  body: Text = `{{x}} or {{y}}`
  library = Library {
    snippets: Map.of_pairs([("s.md", body), ("t.md", body)]),
    articles: numbered([article]),
  }

  _ = check(numbered(library.expand().map((_, full) => full.text)), library) catch failure {
    Violation(violation) = failure else panic("it expanded before")
    return violation
  }

  none
}

test "uses are counted for each snippet, and opposites for each blank" {
  (s, t) = (`{{> s x="lock" y="unlock"}} `, `{{> t x="unlock" y="lock"}} `)
  expect verdict_on_two(s + s + t + t) is none
  expect verdict_on_two(s + s + s + t) == :lone_snippet
  expect verdict_on_two(s + s + s + s) == :lone_snippet
  expect verdict_on_two(s + s + t + s.replace("> s", "> t")) == :merged_facts
}

// Adds an article to a library with two tags, and checks the result after one edit to its files.
fn verdict_on_addition(before: Str, after: Str) -> Violation? {
  (article, body): (Text, Text) = (`{{>s  x="a"}} {{> s x="b"}} See c`, `See {{x}}`)
  stored = library_with([("s", body)], [article])
  var made = library_with([("s", body.replace(before, after))], [article.replace(before, after)])
  made.articles["0.md"] = "New".replace(before, after)
  _ = check_addition(stored, numbered(["New"]), made) catch failure {
    Violation(violation) = failure else panic("it expands")
    return violation
  }

  none
}

test "an addition may gain tags, but can't change an article, an old snippet or an old tag" {
  expect verdict_on_addition("See c", `{{> s x="c"}}`) is none
  expect verdict_on_addition("See c", "See d") == :changed_article
  expect verdict_on_addition("New", "Now") == :changed_article
  expect verdict_on_addition(`{{x}}`, `{{ x }}`) == :changed_old_work
  expect verdict_on_addition(`>s  x`, `> s x`) == :changed_old_work
  expect verdict_on_addition(`{{> s x="b"}} See c`, `See b {{> s x="c"}}`) == :changed_old_work
}

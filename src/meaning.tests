expect words("**Don’t** close Acme's 'Café' [app](a.b)")
  == ["don't", "close", "acme", "café", "app", "a", "b"]

test "a changed number is a conflict, however it's written" {
  (first, second) = each(
    ("30 days", "60 days"),
    ("30 days", "30 hours"),
    ("two files", "three files"),
    ("the first tab", "the last tab"),
    ("-5", "5"),
    ("$5", "€5"),
    ("1.5", "1,5"),
    ("½", "¼"),
    ("v2", "v3"),
    ("1 to 2", "2 to 1"),
    ("files", "10 files"),
    ("٣", "٤"),
  )

  expect conflict("Keep {first} here.", "Keep {second} here.") == :number
}

test "a changed negation is a conflict, however it's written" {
  (first, second) = each(
    ("can", "can’t"),
    ("can", "CANNOT"),
    ("do", "do **not**"),
    ("always", "never"),
    ("with", "without"),
    ("lock", "unlock"),
    ("Deactivate", "Activate"),
    ("enable", "disable"),
    ("on", "off"),
    ("opt in", "opt out"),
    ("`--cache`", "`--no-cache`"),
    ("admin", "non-admin"),
  )

  expect conflict("You {first} it.", "You {second} it.") == :negation
}

test "numbers and negations that both texts have are no conflict" {
  expect conflict("Don't keep 30 Acme files.", "Don’t keep 30 Zen files!") is none
  expect conflict("Go to Acme 365.", "Go into Zen 365, now.") is none
}

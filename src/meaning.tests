expect words("**Don’t** close Acme's 'Café' [app](a.b)")
  == ["don't", "close", "acme", "café", "app", "a", "b"]

expect words("Un-check the add-on, run-in") == ["uncheck", "the", "add", "on", "run", "in"]

test "a changed number is a conflict, however it's written" {
  (first, second) = each(
    ("30 days", "60 days"),
    ("30 days", "30 hours"),
    ("two files", "three files"),
    ("the first tab", "the last tab"),
    ("-5", "5"),
    ("$5", "€5"),
    ("1.5", "1,5"),
    ("½", "¼"),
    ("v2", "v3"),
    ("1 to 2", "2 to 1"),
    ("files", "10 files"),
    ("٣", "٤"),
    ("30 Acme files", "30 Zen files"),
    ("5 Mb", "5 MB"),
    ("Jan. 5", "Mar. 5"),
  )

  expect conflict("Keep {first} here.", "Keep {second} here.") == :number
}

test "a changed negation is a conflict, however it's written" {
  (first, second) = each(
    ("can", "can’t"),
    ("can", "CANNOT"),
    ("do", "do **not**"),
    ("always", "never"),
    ("with", "without"),
    ("lock", "unlock"),
    ("Deactivate", "Activate"),
    ("enable", "disable"),
    ("on", "off"),
    ("opt in", "opt out"),
    ("turn Sync on and Acme off", "turn Sync off and Zen Notes on"),
    ("turn Sync off and Zen Notes on", "turn Sync on and Acme off"),
    ("lock and Acme unlock", "unlock and Zen Notes lock"),
    ("`--cache`", "`--no-cache`"),
    ("admin", "non-admin"),
  )

  expect conflict("You {first} it.", "You {second} it.") == :negation
}

test "numbers and negations that both texts have are no conflict" {
  expect conflict("Don't keep 30 files in Acme.", "Don’t keep 30 files in Zen!") is none
  expect conflict("> Two of\n> 5: <b>6</b>, x = 7", "Take two of 5, **6**, x=7") is none
  expect conflict("Go to Acme 365.", "Go into Zen 365, now.") is none
}

fn units_of(text: Str) -> Text {
  units(text).map(unit => text[unit.start..unit.end]).join(" ")
}

test units_of {
  "At 9:30 p.m. or 9\u{202f}AM"                      => "p.m AM"
  "Pay $5 monthly, or 1.5 Mbit/s"                    => "monthly Mbit/s"
  "It's 20% faster for 5+ Acme users"                => "faster Acme"
  "> Keep 5\r\n> MiB or 1,000&nbsp;KiB"              => "MiB KiB"
  "By Sept. 5, mid-May 2027, 5 June 2027, March 5th" => "Sept mid-May June March"
  "$5 US$ 6 at 40&deg;C"                             => "US at C"
  "3. Acme has 5. Zen has 5, too"                    => ""
  "3) Acme, S3 buckets and 2FA codes"                => ""
  "Tab 5 > Acme, **5** Zen and 5 + more"             => ""
  "Ask in May. 5, or Mars 5"                         => ""
}

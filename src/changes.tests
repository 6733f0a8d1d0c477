import ./helpers { pick }

fn replacements(before: Str, after: Str) -> Text? {
  changes = try Prose(before).changes_to(Prose(after))
  changes.map(change => "{before[change.start..change.end]} = {change.text}").join("; ")
}

test "names, labels and whole links can be replaced" {
  expect replacements("Open Acme's menu.", "Open Café Noir's menu.") == "Acme = Café Noir"
  expect replacements("Export invoices in Acme 365.", "Export contacts in Zen 365.")
    == "invoices = contacts; Acme = Zen"
  expect replacements("Tap **Plans and billing**.", "Tap **Users and groups**.")
    == "Plans and billing = Users and groups"
  expect replacements("See [the Acme guide](/a).", "See [the Zen guide](/a).")
    == "[the Acme guide](/a) = [the Zen guide](/a)"
  expect replacements("Run `acme sync`.", "Run `zen sync`.") == "`acme sync` = `zen sync`"
}

test "a name can gain words" {
  expect replacements("Go to Acme Settings.", "Go to Acme Pro Settings.") == "Acme = Acme Pro"
  expect replacements("Open Acme Drive now.", "Open Drive now.") == "Acme Drive = Drive"
  expect replacements("Go to Acme.", "Go to Acme for Teams.") == "Acme = Acme for Teams"
}

test "other differences can't be blanks" {
  (before, after) = each(
    ("Wait 30 days.", "Wait 60 days."),
    ("1. Wait.", "2. Wait."),
    ("You can go.", "You can't go."),
    ("Tap **Now**.", "Tap **Not now**."),
    ("See [a](/v1).", "See [a](/v2)."),
    ("Go there.", "Go there quickly."),
    ("Go there.", "Go back to where you began."),
    ("Tap Save.", "Tap **Save**."),
    ("Tap Acme now.", "Tap Zen  now."),
    ("Tap Acme now.", "Tap Zen\nnow."),
    ("a &lt; b", "a &gt; b"),
  )

  expect replacements(before, after) is none and replacements(after, before) is none
}

test "changes that overlap share a slot" {
  original = Prose("Use Acme Mail to send it.")
  versions = ["Use Zen to send it.", "Use Acme Chat to post it."].filter_map(
    text => original.changes_to(Prose(text))
  )
  expect slots(original.text, versions).map(slot => slot.values.join("/"))
    == ["Zen/Acme Chat", "send/post"]
}

const pieces: List<Text> = [
  "Acme ", "Zen ", "é ", "go", " ", "**", "not ", "2 ", "[a](b)", ".", "& ",
]

fn text_of(choices: [u8]) -> Text { choices.map(choice => pick(pieces, choice)).join("") }

test "the changes give the other text, with its meaning intact" (
  head: List<u8>,
  ours: [u8; 2],
  theirs: [u8; 3],
  tail: List<u8>,
) {
  before = text_of(head) + text_of(ours) + text_of(tail)
  after = text_of(head) + text_of(theirs) + text_of(tail)
  changes = Prose(before).changes_to(Prose(after)) else return
  expect changed(before, changes, 0, before.size) == after
  expect before.count("2") == after.count("2")
}

type Item = u8 where it < 12
type Items = List<Item> where it.size <= 8

// The two lists share the parts at even positions, so that they're often in order.
test "the quick way to line short lists up agrees with a full comparison" (
  parts: List<(Items, Items)>,
) {
  var ours = List<Int>(), theirs = List<Int>()
  for at, (first, second) in parts {
    ours.extend(first.map(item => Int(item)))
    theirs.extend((if at % 2 == 0 { first } else { second }).map(item => Int(item)))
    expect differing_stretches(ours, theirs) == stretches_by_diff(ours, theirs)
  }
}

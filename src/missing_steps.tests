import ./helpers { numbered }

// A procedure with these steps in the middle of it.
fn update(name: Str, middle: [Text]) -> Text {
  steps = ["Connect your device to {name} with the cable."]
    + middle
    + ["Wait until the light turns green."]
  var text = ""
  for at, step in steps { text.add("{at + 1}. {step.replace("NAME", name)}\n") }
  text
}

fn listed(articles: [Text]) -> List<Text> {
  corpus = Corpus(numbered(articles))
  find(corpus, Limits {}).map(near => {
    locations = near.places.map(place => corpus.location(place)).join(" ")
    change = if near.is_added { "added" } else { "removed" }
    "{change}: {locations} against {corpus.location(near.usual)} of {near.usuals.size}"
  })
}

test "the rarer form is listed once, wherever its files come" {
  (acme, zen) = (update("Acme", ["Do not unplug NAME."]), update("Zen", ["Do not unplug NAME."]))
  (orb, kit) = (update("Orb", []), update("Kit", []))
  expect listed([orb, acme, kit, zen, zen]) == ["removed: 0.md:2 2.md:2 against 1.md:2 of 3"]
  expect listed([acme, orb, zen, kit, kit]) == ["added: 0.md:2 2.md:2 against 1.md:2 of 3"]
}

test "the copies of another passage don't count, though the blocks at the gap are the same" {
  (lead, other) = (
    "Connect your device to a computer with the cable.",
    "Sign in to the portal with your work account.",
  )
  (whole, short) =
    ("\n\nClick **Save**.\n\nTake a break!\n\nClose it.", "\n\nClick **Save**.\n\nClose it.")
  expect listed([lead + short, lead + whole, lead + whole, other + short, other + short])
    == ["removed: 0.md:5 against 1.md:5 of 2"]
}

// What a copy may have in the middle. None of these can stand for another.
const middles: List<List<Text>> = [
  [],
  ["Lock NAME."],
  ["Unlock NAME."],
  ["Files are kept for 30 days."],
  ["Files are kept for 60 days."],
]

type Middle = Size where it < 5
type Drawn = List<(Middle, u8)> where it.size <= 8

test "each copy is listed once, against the commonest form that one step parts it from" (
  drawn: Drawn,
) {
  forms = drawn.map(((middle, _)) => middle)
  articles = drawn.map(
    ((middle, name)) => update(["Acme", "Zen Notes", "Orb"][Int(name) % 3], middles[middle])
  )

  // A tie goes to the form that comes first.
  commonest_first = Set.of(forms).keys().sorted_by(form => -forms.count(each => each == form))
  var expected = List<Text>()
  for rank, form in commonest_first {
    usual = commonest_first[..rank].first_where(other => (other == 0) != (form == 0)) else continue
    locations =
      List.filled_by(forms.size, at => at).filter(at => forms[at] == form).map(at => "{at}.md:2")
    first = forms.find(usual) else panic("some copy has it")
    expected.push(
      "{if form == 0 { "removed" } else { "added" }}: {locations.join(" ")} against {first}.md:2"
        + " of {forms.count(each => each == usual)}"
    )
  }

  expect listed(articles).sorted() == expected.sorted()
}

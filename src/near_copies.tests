import ./helpers { numbered }
import ./search

fn flagged(articles: [Text]) -> List<Text> {
  corpus = Corpus(numbered(articles))
  find(corpus, search.choose(corpus, search.Limits {}), 10).map(near => {
    locations = near.places.map(place => corpus.location(place)).join(" ")
    "{near.difference.name}: {locations} against {near.usual_places.size}"
  })
}

fn policy(product: Str, rule: Str) -> Text {
  "{product} keeps the files that you delete {rule}, so ask your admin to restore them."
}

test "the rarer version is flagged, with the reason" {
  (rule, reason) = each(
    ("for 60 days", "number"),
    ("for 30 days or not", "negation"),
    ("for about 30 days", "wording"),
    ("for\n30 days", "layout"),
  )

  articles = [policy("Acme", rule), policy("Acme", "for 30 days"), policy("Zen", "for 30 days")]
  expect flagged(articles) == ["{reason}: 0.md:1 against 2"]
}

test "two snippets that differ by a number are flagged once" {
  newer = ["Acme", "Zen", "Kit"].map(product => policy(product, "for 30 days"))
  older = ["Acme", "Orb"].map(product => policy(product, "for 60 days"))
  expect flagged(newer).is_empty()
  expect flagged(older + newer) == ["number: 0.md:1 1.md:1 against 3"]
}

test "a short step is flagged only within a copied passage" {
  lead = "1. Hold the power button until the light blinks.\n"
  expect flagged([lead + "2. Lock it.", lead + "2. Unlock it."]) == ["negation: 1.md:2 against 1"]
  expect flagged([lead + "2. Lock it.", "1. Go.\n2. Unlock it."]).is_empty()
}

test "facts are flagged in short sentences, tables and code samples" {
  text = each(
    "Refunds take up to 5 days.",
    "| Plan | Seats |\n|-|-|\n| Team plan | 5 |",
    "```\nacme sync --all --retries 5\n```",
  )
  expect flagged([text, text.replace("5", "7")]) == ["number: 1.md:1 against 1"]
}

test "a step's own number isn't reported as a changed fact" {
  expect flagged(["1. " + policy("Acme", "here"), "2. " + policy("Zen", "here")])
    == ["layout: 1.md:1 against 1"]
}

import ./helpers { library_with, numbered }
import ./library { Library }
import ./reuse

fn listed(stored: Library, added: [Text], limits: Limits = Limits {}) -> List<Text> {
  var batch = Batch(stored, Map.of_pairs(numbered(added).map((path, text) => ("n{path}", text))))
  gained = reuse.find(batch)
  batch.uses.append(gained)
  find(batch, batch.search_the_rest(limits), limits).map(near => {
    [places, usuals] = [near.places, [near.usual] + near.new_usuals].map(
      all => all.map(place => batch.corpus.location(place)).join(" ")
    ) else panic("there are two")
    "{near.difference.name}: {places} against {usuals}"
  })
}

fn upload(size: Int) -> Text { "Each upload may be as large as {size} MB on the free plan." }

test "an entry is kept only if a new article is on one side of it" {
  stored = library_with([], [upload(25), upload(25), upload(10)])
  expect listed(stored, ["Hello"]).is_empty()
  expect listed(stored, [upload(50)]) == ["number: n0.md:1 against a0.md:1"]
  expect listed(stored, [upload(10)]) == ["number: a2.md:1 n0.md:1 against a0.md:1"]
  expect listed(stored, [upload(25)]) == ["number: a2.md:1 against a0.md:1 n0.md:1"]
}

test "text inside an old snippet is compared, at its line in the full article" {
  (first, middle, last) = (
    "Connect your device to a computer with the cable.",
    "Back up!",
    "Wait until the light turns green.",
  )
  tags: Text = `{{> s}}` + "\n\n" + `{{> t}}`
  stored = library_with(
    [("s", "{first}\n\n{middle}\n\n{last}"), ("t", upload(25))],
    [tags, tags, "{first}\n\n{last}"],
  )
  expect listed(stored, ["Hello"]).is_empty()
  expect listed(stored, [upload(50)]) == ["number: n0.md:1 against a0.md:7"]
  expect listed(stored, ["{first}\n\n{middle}\n\n{last}"])
    == ["step: a2.md:3 against a0.md:3 n0.md:3"]
}

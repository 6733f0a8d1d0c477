import ./finding_helpers { listed }
import ./helpers { numbered }

fn difference(first: Str, second: Str) -> Text {
  corpus = Corpus(numbered([first, second]))
  if pair_off(corpus, [0, 1]).is_empty() { return "none" }
  if differ_by_negation(corpus, 0, 1) { "negation" } else { "number" }
}

test difference {
  "Refunds take up to 5 days.", "Refunds take up to two weeks."       => "number"
  "You can export your files.", "You **can’t** export your files."    => "negation"
  "3. Share it with your team.", "4. Do not share it with your team." => "negation"
  "Turn on sync for 5 days.", "Turn off sync for 9 days."             => "negation"
  "| Plan | Team plan |\n|-|-|\n| Sync | Yes |", "| Plan | Team plan |\n|-|-|\n| Sync | No |" => "negation"
  "The Pro plan costs 5 € now.", "The Pro plan costs 5 &pound; now."  => "number"
  "The Pro plan costs 5 € now.", "The Pro plan costs 5&euro; now."    => "none"
  "3. Refunds take up to 5 days.", "4. Refunds take up to 5 days!"    => "none"
  "You can export your files.", "You must export your files."         => "none"
  "Acme takes up to 5 days.", "Zen takes up to 7 days."               => "none"
  "Refunds take 5 days.", "Refunds take 7 days."                      => "none"
}

test "each twin is paired with the first, and its own copies aren't" {
  corpus = Corpus(numbered([5, 7, 5, 9].map(days => "Refunds take up to {days} days.")))
  expect pair_off(corpus, [2, 1, 0, 3]) == Map.of_pairs([(1, 2), (3, 2)])
}

// The other passes take these for the same words in another order.
test "a negation that has only moved is flagged" {
  expect listed(["Acme does not only sync notes.", "Acme does only not sync notes."])
    == ["negation: 1.md:1 against 0.md:1"]
  expect listed(["Acme does only not sync notes.", "Acme does not only sync notes."])
    == ["negation: 1.md:1 against 0.md:1"]
}

// A changed fact is shown beside its closest copy.
import server/scenarios
import ./command_helpers { expect_in_report, with_extracted }
import ./finding_helpers { Found, found_in }
import ./helpers { pasted, sign_in }
import ./search { Limits }

fn billing(title: Str, step: Str) -> Text {
  "# {title}\n\n- Open **Billing**, and choose the account that you want to change.\n- {step}\n"
}

test "a stale date is compared with the same step, and not one with the same name" with scenarios {
  with_extracted(
    [
      ("close.md", billing("Leave", "Close Zen Notes.")),
      ("pay-acme.md", billing("Pay for Acme", "Pay Acme by March 5.")),
      ("pay-zen.md", billing("Pay for Zen Notes", "Pay Zen Notes by January 5.")),
    ],
    "3 copies with 1 snippet, which saves 22 words",
    "1 near copy, 1",
    () => expect_in_report(["### pay-zen.md:4\n\nCompare pay-acme.md:4.\n", "⟦March → January⟧"]),
  )
}

test "a changed fact is compared with its closest copy, though another is commoner" with scenarios {
  with_extracted(
    [
      (
        "acme.md",
        billing("Acme Mail", "Move your drafts to **Trash** in Acme Mail within 5 days."),
      ),
      (
        "nimbus.md",
        billing("Nimbus Pro", "Move your drafts to **Shared files** in Nimbus Pro within 5 days."),
      ),
      (
        "orbit.md",
        billing("Orbit Drive", "Move the files to **Old mail** in Orbit Drive within 7 days."),
      ),
      (
        "zen.md",
        billing("Zen Notes", "Move the files to **Shared files** in Zen Notes within 5 days."),
      ),
    ],
    "6 copies with 2 snippets, which saves 37 words",
    "2 near copies, 1",
    () => expect_in_report(["differ by a number\n\n### orbit.md:4\n\nCompare zen.md:4.\n"]),
  )
}

// Each list has steps that look alike, though their verbs or other ordinary words differ. Each step
// has its facts between bars.
const rival_steps: List<List<Text>> = [
  [
    "Pay NAME by |March 5|January 5|May 1|.",
    "Close NAME by |March 5|January 5|May 1|.",
    "Pay NAME before |March 5|January 5|.",
    "Leave NAME||.",
    "Do not quit NAME||.",
  ],
  ["Ask NAME |today|in 5 days|.", "Call NAME |today|in 5 days|.", "Close NAME||."],
  ["|Restart|Do not restart| NAME.", "|Reboot|Do not reboot| NAME."],
  ["NAME |can|cannot| export files.", "NAME |can|cannot| import files."],
  ["NAME |supports|doesn't support| ZIP.", "NAME |opens|doesn't open| ZIP."],
  [
    "Move the files to **LABEL** in NAME within |5|7|9| days.",
    "Copy the files to **LABEL** in NAME within |5|7|9| days.",
    "Move your drafts to **LABEL** in NAME within |5|7|9| days.",
  ],
  [
    "NAME keeps the files that you delete for |30|60|90| days, so ask your admin for them.",
    "NAME stores the files that you delete for |30|60|90| days, so ask your admin for them.",
  ],
  ["That's all. Pay NAME in |5|7|9| days.", "That's all. Close NAME in |5|7|9| days."],
]

data Rival { step: u8, fact: u8, names: [u8; 5] }
type DrawnRivals = List<Rival> where it.size <= 6

// Which step and which fact an article has, and its text.
data Told { step: Int, fact: Text, article: Text }

fn Rival.told(self, steps: [Text]) -> Told {
  step = Int(@step) % steps.size
  parts = steps[step].split('|').list()
  fact = parts[1 + Int(@fact) % (parts.size - 2)]
  text = pasted([parts[0] + fact + parts[parts.size - 1]], @names)
  Told { step, fact, article: sign_in("Orb", "2. {text}") }
}

fn Told.differs_only_by_fact(self, other: Told) -> Bool {
  @step == other.step and @fact != other.fact
}

// Returns the listed articles that aren't shown beside such a copy, though they have one.
fn compared_wrongly(all: [Told]) -> List<Text> {
  found = found_in(all.map(told => told.article)).entries.filter(near => near.difference.is_fact())

  // Each article has two blocks.
  pairs = found.flat_map(near => near.places.map(place => (all[place / 2], all[near.usual / 2])))
  found.filter_map(near => {
    (listed, usual) = (all[near.places[0] / 2], all[near.usual / 2])
    is_right = not all.any(other => listed.differs_only_by_fact(other))
      or listed.differs_only_by_fact(usual)
      or pairs.any(((other, its_usual)) => {
        listed.differs_only_by_fact(other) and its_usual.fact == listed.fact
      })

    if is_right { none } else { listed.article }
  })
}

test "a changed fact is shown beside a copy that differs only by names, if there is one" (
  rivals: DrawnRivals,
) {
  for steps in rival_steps {
    expect compared_wrongly(rivals.map(rival => rival.told(steps))) == []
  }
}

// Longer runs of the test above found these. Each lost the entry that showed its closest copy.
test "a block stays beside its closest copy when that copy has a closer one" {
  (group, drawn) = each(
    (3, [(0, 1, 1), (0, 0, 0), (0, 1, 0), (1, 0, 0), (1, 0, 1)]),
    (5, [(0, 2, 0), (0, 0, 1), (2, 2, 2), (1, 0, 0), (1, 2, 2)]),
  )

  rivals = drawn.map(((step, fact, name)) => Rival {
    step: u8(step),
    fact: u8(fact),
    names: [u8(name), u8(min(name, 1)), 0, 0, 0],
  })

  expect compared_wrongly(rivals.map(rival => rival.told(rival_steps[group]))) == []
}

// Says which of three steps are listed as changed facts against which, for each order of the files.
fn compared_in_every_order(steps: [Text]) -> List<List<Text>> {
  orders = [[0, 1, 2], [0, 2, 1], [1, 0, 2], [1, 2, 0], [2, 0, 1], [2, 1, 0]]
  orders.map(order => {
    found_in(order[..].map(at => sign_in("Orb", "2. {steps[at]}"))).entries
      .filter(near => near.difference.is_fact())
      .map(near => "{order[near.places[0] / 2]} against {order[near.usual / 2]}")
      .sorted()
  })
}

test "a step that only has a name in common is left out, however the files are named" {
  (other, first, second) = each(
    ("Close Zen Notes.", "Pay Acme by March 5.", "Pay Zen Notes by January 5."),
    ("Close Acme.", "Pay Acme by March 5.", "Pay Acme by January 5."),
    ("Close Zen Notes.", "Pay Acme before March 5.", "Pay Zen Notes by January 5."),
  )

  for compared in compared_in_every_order([other, first, second]) {
    expect compared == ["1 against 2"] or compared == ["2 against 1"]
  }
}

test "a step with another verb and a third fact is the one that's listed as further off" {
  steps: List<Text> = [
    "Close Zen Notes by May 1.",
    "Pay Acme by March 5.",
    "Pay Zen Notes by January 5.",
  ]
  for compared in compared_in_every_order(steps) {
    expect compared.size == 2 and compared[0].starts_with("0 against")
    expect compared[1] is "1 against 2" | "2 against 1"
  }
}

test "a negation and a number don't both stand for the other step's verb" {
  steps: List<Text> = [
    "Do not close Zen Notes.",
    "Pay Acme by March 5.",
    "Pay Zen Notes by January 5.",
  ]
  for compared in compared_in_every_order(steps) {
    expect compared.filter(pair => not pair.starts_with("0 against"))
      is ["1 against 2" | "2 against 1"]
  }
}

// The stale copies were listed against the second step, and that entry was then dropped.
test "a fact stays listed when the unrelated step that it was listed against is left out" {
  facts = [
    "can export contacts",
    "cannot export contacts",
    "can export invoices",
    "cannot export invoices",
    "cannot export invoices",
  ]
  articles = facts[..].map(fact => "Acme {fact}.\n\nSign in to Acme.")
  Found { corpus, entries } = found_in(articles, Limits { min_words: 0, max_blanks: 1 })
  flagged = entries.flat_map(near => near.places).map(place => corpus.places[place].article)
  expect flagged.has(0) or (flagged.has(3) and flagged.has(4))
  expect entries.all(near => corpus.places[near.usual].line == 1)
}

// A code sample that's left open in a step ends with that step, and what follows is read afresh.
import server/scenarios
import ./blocks
import ./command_helpers { expect_in_report, nothing_shared, with_extracted, wording_heading }
import ./helpers { pick, trash }

const unclosed_step = "1. Install it:\n   ```\n   npm install acme```\n"

fn signing_in(product: Str) -> Text {
  "echo Signing in to {product} with your work account and your password\n"
}

test "the sample after a step with an open fence stays whole" with scenarios {
  with_extracted(
    [
      ("a.md", "{unclosed_step}2. Run this:\n\n```\n{signing_in("Acme")}\nsync\n```\n"),
      ("b.md", "{unclosed_step}2. Run this:\n\n```\n{signing_in("Zen")}\npull\n```\n"),
    ],
    nothing_shared,
    "1 near copy, 0",
    () => expect_in_report([wording_heading + "### b.md:6\n\nCompare a.md:6.\n"]),
  )
}

test "a changed number is listed after a step with an open fence" with scenarios {
  restart = "2. Restart your computer, and open the app from the dock.\n"
  with_extracted(
    [("a.md", "{unclosed_step}{restart}\n{trash(30)}"), ("b.md", trash(60))],
    nothing_shared,
    "1 near copy, 1",
    () => expect_in_report(["differ by a number\n\n### b.md:1\n\nCompare a.md:6.\n"]),
  )
}

test "indented code straight below a bare step number has no blank" with scenarios {
  with_extracted(
    [("a.md", "1.\n       {signing_in("Acme")}"), ("b.md", "1.\n       {signing_in("Zen")}")],
    nothing_shared,
    "1 near copy, 0",
    () => expect_in_report([wording_heading + "### b.md:1\n\nCompare a.md:1.\n"]),
  )
}

// How a writer may have left a sample that's in a step.
type Care =
  | closed
  | never_closed
  | closed_on_its_last_line
  | code_not_indented
  | only_first_line_indented
  | closer_not_indented
  | below_a_bare_number

type Between = nothing | paragraph | sample
data CarelessStep { care: Care, fence: u8, code: u8, is_loose: Bool, then: Between }
type CarelessSteps = List<CarelessStep> where it.size <= 4

const fences: List<(Text, Text)> = [
  ("```", "```"),
  ("```sh", "```"),
  ("~~~", "~~~"),
  ("````", "````"),
  ("<pre>", "</pre>"),
  (`{% highlight sh %}`, `{% endhighlight %}`),
]

const samples: List<Text> = [
  "run it",
  "run it\n\nand then this",
  "# a comment\nrun it",
  "names:\n- a\n\n- b",
]

fn indented(text: Str) -> Text { "   " + text.replace("\n", "\n   ") }

// Returns each block as the writer meant it, after "code: " or "text: ".
fn CarelessStep.blocks(self, number: Int) -> List<Text> {
  ((opener, closer), code) = (pick(fences, @fence), pick(samples, @code))
  sample = match @care {
    :closed => indented("{opener}\n{code}\n{closer}")
    :never_closed => indented("{opener}\n{code}")
    :closed_on_its_last_line => indented("{opener}\n{code}{closer}")
    :code_not_indented => "   {opener}\n{code}\n   {closer}"
    :only_first_line_indented => "   {opener}\n   {code}\n   {closer}"
    :closer_not_indented => indented("{opener}\n{code}") + "\n{closer}"
    :below_a_bare_number => "{number}.\n    " + indented(code).replace("\n", "\n    ")
  }

  lead: List<Text> = if @care is :below_a_bare_number { [] } else { ["text: {number}. Run this:"] }
  rest: List<Text> = match @then {
    :nothing => []
    :paragraph => ["text: It takes 5 minutes."]
    :sample => ["text: Or else run this.", "code: {opener}\n{code}\n{closer}"]
  }

  lead + ["code: {sample}"] + rest
}

test "each sample is one block, and the text between is read, however steps were left" (
  steps: CarelessSteps,
) {
  var article = "", meant = List<Text>()
  for at, step in steps {
    parts = step.blocks(at + 1)
    meant.extend(parts)
    for part in parts {
      is_loose = step.is_loose or step.then is not :nothing
      article.add(part["code: ".size..] + if is_loose { "\n\n" } else { "\n" })
    }
  }

  found = blocks.split(article).map(block => {
    "{if block.kind is :verbatim { "code" } else { "text" }}: {article[block.start..block.end]}"
  })

  expect found == meant
}

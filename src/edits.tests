import ./audit
import ./helpers { library_with, numbered, pick }
import ./library { Files, Library }
import ./reuse
import ./rewrite
import ./search { Limits }

// Does what the command does, and returns its refusal. It fails if the audit finds anything.
fn refusal(stored: Library, added: Files = Map()) -> Text? {
  var batch = Batch(stored, added)
  {
    check_tags(batch)
    gained = reuse.find(batch)
    batch.uses.append(gained)
    check_counts(batch)
  } catch Refusal(found) {
    return "{found.path}: {found.reason}"
  }

  plan = batch.search_the_rest(Limits { min_words: 0 })
  _ = audit.check_addition(
    stored,
    added,
    batch.library(rewrite.name_snippets(plan, batch.bodies.keys())),
  )
  none
}

// The snippet s has a blank at X, and each value has an article with its tag at T.
fn edited(body: Str, values: [Text], article: Str = "T") -> Library {
  articles = values.map(value => {
    article.replace("T", template.write([
      template.Part.use(template.Use { snippet: "s", values: Map.of_pairs([("x", value)]) }),
    ]))
  })

  library_with([("s", body.replace("X", `{{x}}`))], articles)
}

test "a refusal names the article and the snippet, and says what's wrong" {
  (body, second, fault) = each(
    ("Use X.", "Zen 2", "has a number, which no blank may hold"),
    ("Use X.", "no mail", "has a negation, which no blank may hold"),
    ("By X 5.", "May", "is part of the number beside it, which no blank may hold"),
    ("Use X](a).", "[Zen", "begins or ends inside a link, a table or a code sample"),
    (
      "Use X.",
      "Unlock",
      `has the opposite of a word of "Lock" in articles/a0.md, and no blank may hold both`,
    ),
  )

  expect refusal(edited(body, ["Lock", second]))
    == "articles/a1.md: the value \"{second}\" for snippets/s.md {fault}"
}

test "a tag inside a code sample is refused" {
  expect refusal(edited("Use X.", ["a", "b"], "```\nT\n```"))
    == "articles/a0.md: a use of snippets/s.md begins or ends inside a link, a table or a code sample"
}

test "a blank in front matter is refused, and the refusal says so" {
  expect refusal(edited("--- \ntitle: X\n...", ["Acme", "Zen"]))
    == `articles/a0.md: the value "Acme" for snippets/s.md begins or ends inside the front matter`
}

test "a snippet needs two uses, which new articles may bring" {
  (stored, copy_of_it) = (edited("Now please use X.", ["Zen"]), numbered(["Now please use Orbit."]))
  expect refusal(stored, copy_of_it) is none
  expect refusal(stored)
    == "snippets/s.md: a snippet has to be used at least twice, but it has 1 use, even with the new articles"
  expect refusal(library_with([("my notes", "Hi")], ["Hi"]))?.contains("no tag can name it") == true
}

const fragments: List<Text> = [
  "Zen ",
  "open the menu ",
  "lock",
  "unlock",
  "un-",
  "not ",
  "can",
  "'t",
  "30 ",
  "May ",
  "é",
  " ",
  "**",
  ". ",
  "\n",
  "\n\n",
  "\r\n",
  "\u{c}",
  "\n1. ",
  "\n# ",
  "\n> ",
  "\n\n    ",
  "\n```\n",
  "\n|a|\n|-|\n",
  "[",
  "](a) ",
  "`",
  "<a>",
  "</a>",
  "@b",
  "&",
  "amp;",
  "\{",
  "}",
  "\"",
  "\\",
]

type Choices = List<u8> where it.size <= 4

fn drawn(choices: Choices) -> Text { choices.map(choice => pick(fragments, choice)).join("") }

// The new articles are copies with the old values and with others.
test "however it was edited, a library is refused just if the audit would refuse it" (
  body: [Choices; 2],
  around: [Choices; 2],
  values: [Choices; 4],
) {
  (before, after) = (drawn(around[0]), drawn(around[1]))
  text = "Please go there {drawn(body[0])}X{drawn(body[1])}"
  article = "{template.escape(before)}T{template.escape(after)}"
  stored = edited(template.escape(text), values[..2].map(drawn), article)
  originals = Map.of_pairs(stored.expand().map((path, full) => (path, full.text)))
  is_sound = {
    _ = audit.check(originals, stored)
    true
  } catch _ {
    false
  }

  copies = values[1..].map(value => text.replace("X", drawn(value)))
  added = numbered(copies + copies.map(each => before + each + after))
  expect (refusal(stored, added) is none) == is_sound
}

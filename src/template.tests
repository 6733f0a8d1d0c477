fn expanded(article: Str) -> Expansion {
  var snippets = Map<Text, List<Part>>()
  snippets["hello"] = parse_snippet(`Hi {{who}}!` + "\n")
  snippets["outer"] = parse_snippet(`{{> hello who="x"}}`)
  expand(parse(article), snippets)
}

test "a use is replaced by its snippet, with the blanks filled in" {
  expansion = expanded(`> {{> hello who="Ann"}} Bye`)
  expect expansion.text == "> Hi Ann! Bye" and expansion.seams == [2, 5, 8, 9]
  expect expansion.uses == [Use { snippet: "hello", values: Map.of_pairs([("who", "Ann")]) }]
  expect expanded(`{{>hello   who="\"{{a}}\" \\ C:\x" }}`).text == `Hi "{{a}}" \ C:\x!`
  expect expanded(`{{"{{"}}who}} {{{> hello who=""}}}`).text == `{{who}} {Hi !}`
}

test "mistakes in tags are refused" {
  expect expanded("a\n" + `{{> hello who="Ann}}`) fails :bad_tag(2)
  expect expanded("a\rb\r\n" + `{{`) fails :bad_tag(3)
  expect expanded(`{{> hello who="a" who="b"}}`) fails :bad_tag(1)
  expect expanded(`{{> bye}}`) fails :unknown_snippet("bye")
  expect expanded(`{{> hello}}`) fails :missing_value("hello", "who")
  expect expanded(`{{> hello who="a" how="b"}}`) fails :unknown_blank("hello", "how")
  expect expanded(`{{who}}`) fails :blank_in_article("who")
  expect expanded(`{{> outer}}`) fails :nested_snippet("outer")
}

table Awkward | text: Str {
  open        | `{`
  close       | `}`
  quote       | `"`
  backslash   | `\`
  escape      | `{{"{{"}}`
  tag         | `{{> a}}`
  line_break  | "\n"
  accent      | "é"
}

fn joined(pieces: [Awkward]) -> Text { pieces.map(piece => piece.text).join("") }

test "whatever is written reads back the same" (runs: List<(List<Awkward>, List<Awkward>?)>) {
  var parts = List<Part>()
  for (text, value) in runs {
    parts.push(
      if value is some(pieces) {
        :use(Use { snippet: "a", values: Map.of_pairs([("b", joined(pieces))]) })
      } else {
        :blank("b")
      }
    )
    if not text.is_empty() { parts.push(:text(joined(text))) }
  }

  expect parse(write(parts)) == parts
  expect parse_snippet(write_snippet(parts)) == parts
}

test "damaged tags are read or refused, without a crash" (pieces: List<Awkward>) {
  _ = parse(`{{> a b="` + joined(pieces)) catch e { expect e is :bad_tag(_) }
}

import ./helpers { numbered }
import ./search
import ./near_copies

fn policy(product: Str, days: Int) -> Text {
  "{product} keeps deleted files for {days} days, so ask your admin to restore them."
}

test "the report lists near copies, then snippets, then what was left out" {
  corpus =
    Corpus(numbered([policy("Acme", 30), policy("Acme", 30), policy("Zen", 30), policy("Zen", 60)]))
  plan = search.choose(corpus, search.Limits {})
  report = Report {
    snippets: rewrite.name_snippets(plan),
    near_copies: near_copies.find(corpus, plan, search.Limits {}),
    left_out: ["logo.png"],
  }

  expect report.markdown(corpus) == """
    # Snippet report

    Read 4 articles. Replaced 3 copies with 1 snippet, which saves 23 words.
    Found 1 near copy, 1 with a different number or negation.
    Left out 1 other file or folder.

    Line numbers refer to the original articles.
    Changes are marked ⟦usual text → near copy⟧.

    ## Near copies that differ by a number

    ### 3.md:1

    Compare 2.md:1 and 2 more like it.

    ```
    Zen keeps deleted files for ⟦30 → 60⟧ days, so ask your admin to restore them.
    ```

    ## Snippets

    ### keeps-deleted-files

    It's used 3 times, and saves 23 words.

    - 0.md:1, product: Acme
    - 1.md:1, product: Acme
    - 2.md:1, product: Zen **(all the others agree, so this may be out of date)**

    ## Files that weren't read or copied

    - logo.png

    """
}

expect fenced("```\na\n```") == "````\n```\na\n```\n````\n"
expect odd_one_out(["a", "b"]) is none and odd_one_out(["a", "a", "b", "c"]) is none

test "changes are marked by whole words, whatever the wrapping" {
  expect mark_changes("Get v1.2 of\nthe old app", "Get v1.3\nof our new app")
    == "Get ⟦v1.2 → v1.3⟧\nof ⟦the old → our new⟧ app"
  expect mark_changes("Now do go on", "do not go") == "⟦Now → ⟧ do ⟦ → not⟧ go ⟦on → ⟧"
}

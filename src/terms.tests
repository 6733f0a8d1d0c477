import ./corpus { Corpus }
import ./helpers { numbered }

fn roles(block: Str) -> Text {
  var reader = Reader()
  reader.read(Corpus(numbered([block])).wordings[0]).map(term => term.role.name).join(" ")
}

test roles {
  "3. Zen keeps a file."   => "name plain plain mark"
  "Do **not** use it"      => "fact_mark fact_mark negation fact_mark fact_mark plain plain"
  "Zen doesn't have it"    => "name negation name plain"
  "pay $5 each time"       => "plain fact_mark number unit plain"
  "turn **Team sync off**" => "plain mark mark name name particle fact_mark fact_mark"
  "see [the guide](/v2)"   => "plain name name number"
  "```\nAcme 5\n```"       => "mark mark mark plain number fact_mark fact_mark fact_mark"
}

import ./corpus { Corpus }
import ./helpers { numbered }

fn roles(block: Str) -> Text {
  var reader = Reader()
  reader.read(Corpus(numbered([block])).wordings[0]).map(term => term.role.name).join(" ")
}

test roles {
  "3. Zen keeps a file."   => "name plain plain mark"
  "Do **not** use it"      => "sign sign negation sign sign plain plain"
  "Zen doesn't have it"    => "name negation name plain"
  "pay $5 each time"       => "plain sign number unit plain"
  "turn **Team sync off**" => "plain mark mark name name particle sign sign"
  "see [the guide](/v2)"   => "plain name name number"
  "```\nAcme 5\n```"       => "mark mark mark plain number sign sign sign"
}

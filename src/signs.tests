fn amounts_of(block: Str) -> Text { find(block).map(sign => sign.amount).join(" ") }

test amounts_of {
  "From 5 € to &pound;&nbsp;20, or `x>=3`" => "5€ £20 >=3"
  "Keep < US$ -5, and **7** \\$"           => "<5 $5 7$"
  "In 2027 $20, run 5 `$HOME`"             => "$20"
  "> 5\n> €, x = 7, a -> 8 and <b>9</b>"   => "5€"
  "Open Tools > S3"                        => ""
}

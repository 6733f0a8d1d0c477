// The snippet has a blank at each X.
fn would_fit(snippet: Str, block: Str) -> Bool {
  var reader = Reader()
  values = List
    .filled_by(snippet.size, at => Range { start: at, end: at + 1 })
    .filter(range => snippet[range.start] == 'X')
  ours = Outline.with_blanks(
    edit reader,
    Wording(:prose, snippet, has_code: false),
    snippet,
    Range { start: 0, end: snippet.size },
    values,
  )
  ours.would_fit(Outline.of_block(edit reader, Wording(:prose, block, has_code: false)), room: 4)
}

test would_fit {
  "Wait 5 minutes.", "Wait 2 hours."                                        => true
  "2. Ask X today.", "2. Ask your billing team in 5 days."                  => true
  "X has access.", "Zen Notes doesn't have access."                         => true
  "X can export.", "Zen can no longer export."                              => true
  "Restart X.", "Do not restart Zen."                                       => true
  "Sign in to X.", "Sign out of Zen."                                       => true
  "Turn off **X**.", "Turn on **Guest roles**."                             => true
  "Use X trash.", "Use Zen 365 trash."                                      => true
  "Read X for 5 days.", "Read [our guide to all of this](/a/b) for 9 days." => true
  "Wait 5 minutes.", "Rest 2 hours."                                        => false
  "Restart X.", "Wait and see, and then restart Zen twice."                 => false
  "Ask X for 5 days.", "Ask any of your own team for 9 days."               => false
  "Turn off **X**.", "Select **Guest roles**."                              => false
  "Turn off **X**.", "Under **Guest roles**, pick it."                      => false
  "Enable **X**.", "Disable **Guest roles**."                               => true
  "Pay $5 (or so).", "Pay €5.50 (or so)."                                   => true
  "2. Wait 5 minutes.", "3. Wait 9 minutes."                                => false
}

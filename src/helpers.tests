import ./library { Files }

// Names the articles 0.md, 1.md and so on.
pub fn numbered(articles: [Text]) -> Files {
  var files: Files = Map()
  for at, text in articles { files["{at}.md"] = text }
  files
}

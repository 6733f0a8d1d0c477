import ./library { Files, Library }

// Names the articles 0.md, 1.md and so on.
pub fn numbered(articles: [Text]) -> Files {
  var files: Files = Map()
  for at, text in articles { files["{at}.md"] = text }
  files
}

// Makes a library from the name and text of each snippet, and from articles a0.md, a1.md and so on.
pub fn library_with(snippets: [(Text, Text)], articles: [Text]) -> Library {
  var made = Library {}
  for (name, text) in snippets { made.snippets["{name}.md"] = text + "\n" }
  for at, text in articles { made.articles["a{at}.md"] = text }
  made
}

// Turns a generated byte into one of these.
pub fn pick<T: Copy>(items: [T], choice: u8) -> T { items[Int(choice) % items.size] }

// A paragraph that's long enough to share.
pub const owners = "To export your data, you need to be an owner of the workspace."

const placeholders: List<(Text, List<Text>)> = [
  ("NAME", ["Acme", "Zen Notes", "Orbit Drive Pro"]),
  ("LABEL", ["Privacy", "Shared files", "Team notebooks"]),
  ("MENU", ["Billing", "Account settings"]),
  ("LINK", ["[the guide](/guide)", "[our notes on it](/notes)"]),
  ("THINGS", ["invoices", "contacts"]),
]

// Each copy takes its names and labels from its own choices.
pub fn pasted(blocks: [Text], choices: [u8; 5]) -> Text {
  var text = blocks.join("\n\n")
  for at, (placeholder, values) in placeholders {
    text = text.replace(placeholder, pick(values, choices[at]))
  }

  text
}

// A first step that's long enough to make a passage with the steps after it.
pub fn sign_in(product: Str, steps: Str) -> Text {
  "1. Sign in to {product} with your work account, and open the main menu.\n{steps}"
}

pub fn trash(days: Int) -> Text {
  "Items stay in the trash for {days} days, and are then removed for good.\n"
}

pub fn policy(product: Str, rule: Str) -> Text {
  "{product} keeps the files that you delete {rule}, so ask your admin to restore them."
}

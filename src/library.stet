// A library is what the authoring system takes in: snippets, and the articles that use them.
import ./template { Expansion, Part }

// The text of each file, by its path below some folder.
pub type Files = Map<Text, Text>

pub data Library { snippets: Files = Map(), articles: Files = Map() }

pub data BadFile { path: Text, mistake: template.Mistake }

pub const snippet_extension = ".md"

// Returns each article with its snippets expanded, by its path.
pub fn Library.expand(self) -> Map<Text, Expansion> {
  var bodies = Map<Text, List<Part>>()
  for path, source in @snippets {
    body = template.parse_snippet(source) catch mistake {
      fail BadFile { path: "snippets/{path}", mistake }
    }

    bodies[path.trim_suffix(snippet_extension)] = body
  }

  var expansions = Map<Text, Expansion>()
  for path, source in @articles {
    expansion = template.expand(template.parse(source), bodies) catch mistake {
      fail BadFile { path: "articles/{path}", mistake }
    }

    expansions[path] = expansion
  }

  expansions
}

// A library is what the authoring system takes in: snippets, and the articles that use them.
import ./ranges { Range }
import ./template { Expansion, Part, Use }

// The text of each file, by its path below some folder.
pub type Files = Map<Text, Text>

pub data Library { snippets: Files = Map(), articles: Files = Map() }

pub data BadFile { path: Text, mistake: template.Mistake }

// Why articles can't be added, and the file to look at.
pub data Refusal { path: Text, reason: Text }

pub const snippet_extension = ".md"

// The parts of each snippet, by its name.
pub type Bodies = Map<Text, List<Part>>

pub fn Library.bodies(self) -> Bodies {
  var bodies: Bodies = Map()
  for path, source in @snippets {
    body = template.parse_snippet(source) catch mistake {
      fail BadFile { path: "snippets/{path}", mistake }
    }

    bodies[path.trim_suffix(snippet_extension)] = body
  }

  bodies
}

// Returns each article with its snippets expanded, by its path.
pub fn Library.expand(self) -> Map<Text, Expansion> {
  bodies = @bodies()
  var expansions = Map<Text, Expansion>()
  for path, source in @articles {
    expansion = template.expand(template.parse(source), bodies) catch mistake {
      fail BadFile { path: "articles/{path}", mistake }
    }

    expansions[path] = expansion
  }

  expansions
}

// A tag, and where its snippet and each of its values lie in the article's full text.
pub data Tag { typed: Text, use: Use, start: Int, end: Int, values: List<Range> }

pub fn Tag.new(typed: Str, use: Use, start: Int, bodies: Bodies) -> Tag {
  full = template.expand([Part.use(use)], bodies)
  values = full.values.map(value => Range { start: start + value.start, end: start + value.end })
  Tag { typed, use, start, end: start + full.text.size, values }
}

// Returns each article's tags in order, by its path.
pub fn Library.tags(self) -> Map<Text, List<Tag>> {
  bodies = @bodies()
  var found = Map<Text, List<Tag>>()
  for path, source in @articles {
    found[path] = tags_in(source, bodies) catch mistake {
      fail BadFile { path: "articles/{path}", mistake }
    }
  }

  found
}

fn tags_in(source: Str, bodies: Bodies) -> List<Tag> {
  parsed = template.parse_as_typed(source)
  var tags = List<Tag>(), done = 0
  for part in parsed.parts {
    match part {
      :text(text) => done += text.size
      :blank(name) => fail template.Mistake.blank_in_article(name)
      :use(use) => {
        tag = Tag(parsed.tags[tags.size], use, done, bodies)
        done = tag.end
        tags.push(tag)
      }
    }
  }

  tags
}

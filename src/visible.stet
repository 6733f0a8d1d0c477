// Says which wordings are alike by their visible text, which is what the report goes by.
import ./likeness { Bag }
import ./stand_ins
import ./wordings { Wording }

// Each list has an item for each wording.
pub data Visible {
  bags: List<Bag> = [],
  families: List<Size> = [],
  text_ids: List<Int> = [],  // which are the same just if the visible texts are
}

// It takes the bags and the families of the full texts, which will do if there are no pictures.
pub fn Visible.new(all: [Wording], take full_bags: List<Bag>, full_families: [Size]) -> Visible {
  texts = all.map(compared_text)
  var ids = Map<Text, Int>()
  text_ids = texts.map(text => ids.get_or_insert(text, ids.size))
  if not all.any(wording => wording.has_picture()) {
    return Visible { bags: full_bags, families: full_families, text_ids }
  }

  bags = likeness.bags(texts.map(text => text[..]))
  shapes = List.filled_by(all.size, at => wordings.prose_of(all[at].kind, texts[at]).shape())
  Visible { families: likeness.families(bags, shapes), bags, text_ids }
}

// A picture that has no words is given one, so that it's like another picture, and not like "30".
fn compared_text(wording: Wording) -> Text {
  is_bare_picture = wording.has_picture() and wording.visible_word_count == 0
  if is_bare_picture { stand_ins.picture } else { wording.visible_text() }
}

pub fn Visible.is_same_text(self, first: Int, second: Int) -> Bool {
  @text_ids[first] == @text_ids[second]
}

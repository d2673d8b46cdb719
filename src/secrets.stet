// The names and descriptions of protected places and folders, which mustn't appear in public text.
import ./heritage_map { Field, HeritageMap, Label }
import ./phrases { Finder }
import ./sharing

// Which text it is, and where staff can find it.
pub data Secret { path: Text, field: Field }

// The finder's phrases are in the same order as `all`.
pub type Secrets { all: List<Secret>, finder: Finder }

pub fn Secrets.of(map: HeritageMap) -> Secrets {
  var all = List<Secret>(), texts = List<Text>()
  for label in protected_labels(map) {
    for field in Field.all {
      all.push(Secret { path: label.path, field })
      texts.push(label.text(field))
    }
  }

  Secrets { all, finder: Finder(texts) }
}

pub fn Secrets.found_in(self, text: Str) -> List<Secret> {
  @finder.find(text).map(index => @all[index])
}

// A folder with no level isn't protected, since its name, such as "Trails", is only for filing.
fn protected_labels(map: HeritageMap) -> List<Label> {
  places = map.places.filter_map(place => if place.level() != :public { place.label } else { none })
  folders = map.folders.filter(folder => sharing.strictest(folder.levels) != :public)
  places + folders.map(folder => folder.label)
}

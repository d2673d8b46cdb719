// The names and descriptions of protected places and folders, which mustn't appear in public text.
import ./heritage_map { Field, Label }
import ./phrases { Finder }

// Which text it is, and where staff can find it.
pub data Secret { path: Text, field: Field }

// The finder's phrases are in the same order as `all`.
pub type Secrets { all: List<Secret>, finder: Finder }

pub fn Secrets.of(labels: [Label]) -> Secrets {
  var all = List<Secret>(), texts = List<Text>()
  for label in labels {
    for field in Field.all {
      all.push(Secret { path: label.path, field })
      texts.push(label.text(field))
    }
  }

  Secrets { all, finder: Finder(texts) }
}

pub fn Secrets.found_in(self, text: Str) -> List<Secret> {
  @finder.find(text).map(index => @all[index])
}

// Reads the names and descriptions of a place or a folder, as plain text.
import html
import html/editing
import ./element_tree { Element }
import ./heritage_map { Label }
import ./kml_tags { kml_tag }
import ./plain_text { Prose, Words }

pub fn label_of(element: Element, parent_path: Str) -> Label {
  var names = List<Text>(), descriptions = List<Text>(), with_hidden_words = List<Text>()
  for child in element.children {
    match kml_tag(child) {
      "name" => names.push(plain_text.one_line(inner_text(child)))
      "description" => {
        Words { shown, with_hidden } = plain_text.from_html(inner_html(child))
        descriptions.push(shown)
        if take with_hidden is some(more) { with_hidden_words.push(more) }
      }
      else => {}
    }
  }

  name = if names.is_empty() { "" } else { names.remove(0) }
  description = if descriptions.is_empty() { "" } else { descriptions.remove(0) }
  shown = if name.is_empty() { "(no name)" } else { name }
  path = if parent_path.is_empty() { shown } else { "{parent_path} / {shown}" }
  Label {
    path,
    name,
    description,
    extra_names: names,
    extra_descriptions: descriptions,
    with_hidden_words,
  }
}

// All the text, at any depth, since the search would miss a name that was only partly read.
fn inner_text(element: Element) -> Text {
  var prose = Prose()
  add_inner_text(edit prose, element)
  prose.text
}

fn add_inner_text(edit prose: Prose, element: Element) {
  prose.add(element.text)
  for child in element.children {
    is_apart = plain_text.may_stand_apart(child.tag, child.attributes)
    if is_apart { prose.end_word() }
    add_inner_text(edit prose, child)
    if is_apart { prose.end_word() }
    prose.add(child.tail)
  }
}

// Some programs write a description's HTML as elements, without escaping it.
pub fn inner_html(element: Element) -> Text {
  var source = element.text
  for child in element.children {
    attributes = child.attributes.filter(((name, _)) => plain_text.sets_appearance(name))
    start_tag = editing.written(html.Tag { name: child.tag, attributes })
    source.add("{start_tag}{inner_html(child)}</{child.tag}>{child.tail}")
  }

  source
}

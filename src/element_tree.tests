test "elements come with their namespaces and text, and without comments" {
  root = ElementTree.parse(`<a xmlns="urn:x" id="1">one<!-- no --><b name="n">&lt;</b>two</a>`)
  child = Element {
    namespace: "urn:x",
    tag: "b",
    attributes: [("name", "n")],
    text: "<",
    tail: "two",
    children: [],
  }

  expect root.tag == "a" and root.text == "one" and root.children == [child]
}

test "the declared encoding is followed" {
  source = concat([`<?xml version="1.0" encoding="windows-1252"?><a>Ts`, [0xe9], "</a>"])
  expect ElementTree.parse(source).text == "Tsé"
}

test "what can't be parsed is refused" {
  source = each(
    "",
    "<a><b></a>",
    `<?xml version="1.0" encoding="unheard-of"?><a/>`,
    `<?xml version="1.0" encoding="shift_jis"?><a/>`,
  )
  expect ElementTree.parse(source) fails Malformed { .. }
}

test "an entity can't bring in another file" {
  source = `<!DOCTYPE a [<!ENTITY other SYSTEM "other.txt">]><a>&other;</a>`
  expect ElementTree.parse(source) fails Malformed { .. }
}

fn nested(depth: Size) -> Text { "<a>".repeat(depth) + "</a>".repeat(depth) }

test "deep nesting is read up to the limit, and refused past it" {
  expect ElementTree.parse(nested(200)).tag == "a"
  expect ElementTree.parse(nested(each(201, 5000))) fails Malformed { .. }
}

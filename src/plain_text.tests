fn shown(source: Str) -> Text { from_html(source).shown }

test "words are kept, and markup is dropped" {
  expect shown("Open <b>daily</b>,  9&nbsp;to 5 &amp; later") == "Open daily, 9 to 5 & later"
  expect shown("depth <5 cm, a < b") == "depth <5 cm, a < b"
}

test "lines, paragraphs and cells stay apart" {
  expect shown("one\n\n two<br>three<p>four</p>") == "one\ntwo\nthree\nfour"
  expect shown("<table><tr><td>Owner</td><td>Tribe</td></tr></table>") == "Owner\nTribe"
}

test "a space is only added where an element might part two letters or two digits" {
  expect shown(`<a href="x">Hours</a><span>daily</span>, 9<sup>1</sup>`) == "Hours daily, 9 1"
  expect shown(`<font color="red">O</font>pen<b>s</b> the 19<sup>th</sup>`) == "Opens the 19th"
  expect shown("Tse\u{301}<span>tah</span>") == "Tse\u{301} tah"
}

test "links, pictures, comments and code leave nothing behind" {
  hidden = each(
    `<a href="#burial;flyto"></a>`,
    `<img src="burial.jpg" alt="burial">`,
    "<!-- burial -->",
    "<script>show('<b>burial</b>')</script>",
    `<style>.burial { color: red }</style>`,
    `<iframe src="burial.html"><a href="burial.html"></a></iframe>`,
  )
  expect shown("Museum{hidden}") == "Museum"
}

test "words that an element hides stay hidden" {
  hidden = each(
    `<div style="display: none"><div>north</div> burial</div>`,
    `<span style="visibility:hidden"><b>burial</b></span>`,
    "<p hidden>burial</p>",
    "<img hidden>",
  )
  expect shown("Museum<br>{hidden}Open daily") == "Museum\nOpen daily"
}

test "a self-closed tag is left open, and only a hidden element drops all that follows" {
  expect shown("Museum<div hidden><span/></div> burial") == "Museum"
  expect shown("Museum<noscript><b>scripts</noscript> hours") == "Museum hours"
}

test "words that only some viewers show are kept apart, and those that none shows are gone" {
  (source, expected) = each(
    (`a <b hidden="until-found">b</b> c`, Words { shown: "a c", with_hidden: "a b c" }),
    (
      `a <b style="visibility:collapse">b <i hidden>c</i></b>`,
      Words { shown: "a", with_hidden: "a b" },
    ),
    ("a <b hidden><i>b</b> c", Words { shown: "a", with_hidden: "a c" }),
    ("a <b hidden><b>b</b> c</b> d", Words { shown: "a d", with_hidden: none }),
    ("a <script>b</script> c", Words { shown: "a c", with_hidden: none }),
  )
  expect from_html(source) == expected
}

table Look    | attributes: Str                         | hides: Bool {
  plain       | ""                                      | false
  ruled       | `style="border-collapse: collapse"`     | false
  shown_again | `style="visibility:collapse;visibility:visible"` | false
  bare        | "hidden"                                | true
  until_found | `HIDDEN="until-found"`                  | true
  any_value   | `hidden="false" style="display: block"` | true
  not_shown   | `style="display: none"`                 | true
  invisible   | `style="visibility: hidden"`            | true
  collapsed   | `style="Visibility: /* a */ COLLAPSE !important"` | true
}

type Name = div | span | p | br
type Step = start(Name, Look) | end(Name)
type Steps = List<Step> where it.size <= 40

// Where an element's tags are among the steps. With no end tag, it ends after them all.
data Extent { name: Name, hides: Bool, start: Int, end: Int }

// An end tag belongs to the latest element of its name that hasn't had one.
fn extents_in(steps: Steps) -> List<Extent> {
  var extents = List<Extent>()
  for at, step in steps {
    match step {
      :start(name, look) =>
        extents.push(Extent { name, hides: look.hides, start: at, end: steps.size })
      :end(name) => if extents.find_last_where(open => open.name == name and open.end == steps.size)
          is some(i) {
        extents[i].end = at
      }
    }
  }

  extents.filter(extent => extent.name != :br)
}

// Whether the word that's just before this step is dropped.
fn is_dropped(at: Int, extents: [Extent]) -> Bool {
  extents.any(
    outer => outer.hides
      and outer.start < at
      and (at <= outer.end
        or extents.any(inner => outer.start < inner.start < outer.end < inner.end))
  )
}

fn expect_words(steps: Steps) {
  extents = extents_in(steps)
  var source = "w0", expected = "w0"
  for at, step in steps {
    tag = match step {
      :start(name, look) => "<{name.name} {look.attributes}>"
      :end(name) => "</{name.name}>"
    }

    source.add("{tag} w{at + 1}")
    if not is_dropped(at + 1, extents) { expected.add(" w{at + 1}") }
  }

  expect (source, one_line(shown(source))) == (source, expected)
}

test "in any order of tags, only what's hidden or follows a tag left open in it is dropped" (
  steps: Steps,
) {
  expect_words(steps)
}

// Drawn steps seldom close one hidden element inside another.
test "so it is in every order of five tags in a hidden element" {
  tags: List<Step> = [
    :start(:div, :plain),
    :start(:span, :not_shown),
    :start(:p, :plain),
    :start(:br, :bare),
    :end(:div),
    :end(:span),
    :end(:p),
  ]
  for order in 0..tags.size.pow(5) {
    inside = List.filled_by(5, at => tags[order / tags.size.pow(at) % tags.size])
    expect_words([Step.start(:div, :not_shown)] + inside)
  }
}

test "words are kept, and markup is dropped" {
  expect from_html("Open <b>daily</b>,  9&nbsp;to 5 &amp; later") == "Open daily, 9 to 5 & later"
  expect from_html("depth <5 cm, a < b") == "depth <5 cm, a < b"
}

test "lines, paragraphs and cells stay apart" {
  expect from_html("one\n\n two<br>three<p>four</p>") == "one\ntwo\nthree\nfour"
  expect from_html("<table><tr><td>Owner</td><td>Tribe</td></tr></table>") == "Owner\nTribe"
}

test "a space is only added where an element might part two letters or two digits" {
  expect from_html(`<a href="x">Hours</a><span>daily</span>, 9<sup>1</sup>`) == "Hours daily, 9 1"
  expect from_html(`<font color="red">O</font>pen<b>s</b> the 19<sup>th</sup>`) == "Opens the 19th"
  expect from_html("Tse\u{301}<span>tah</span>") == "Tse\u{301} tah"
}

test "links, pictures, comments and code leave nothing behind" {
  hidden = each(
    `<a href="#burial;flyto"></a>`,
    `<img src="burial.jpg" alt="burial">`,
    "<!-- burial -->",
    "<script>show('<b>burial</b>')</script>",
    `<style>.burial { color: red }</style>`,
    `<iframe src="burial.html"><a href="burial.html"></a></iframe>`,
  )
  expect from_html("Museum{hidden}") == "Museum"
}

test "words that an element hides stay hidden" {
  hidden = each(
    `<div style="display: none"><div>north</div> burial</div>`,
    `<span style="visibility:hidden"><b>burial</b></span>`,
    "<p hidden>burial</p>",
    "<img hidden>",
  )
  expect from_html("Museum<br>{hidden}Open daily") == "Museum\nOpen daily"
}

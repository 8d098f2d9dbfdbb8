test "an element is known by its namespace, whatever its prefix" {
  root =
    parse(`<D:a xmlns:D="DAV:" id='>'><D:b/><b/><b xmlns = 'DAV:' ></b ><D:b xmlns:D="x"/></D:a>`)
  expect root.name == "a" and root.children.map(child => copy child.name) == ["b", "", "b", ""]
}

test "text is unescaped, and comments and instructions are left out" {
  root =
    parse("\u{feff}<?xml version=\"1.0\"?>\n<a>&lt;&#65;&#xe9;<!-- <b> --><![CDATA[&<]]>&quot;</a>")
  expect root == Element { text: "<Aé&<\"" }
}

test "what's malformed is refused" {
  text = each(
    "",
    "a",
    "<a>",
    "</a>",
    "<a></b>",
    "<a b></a>",
    "<a b=c/>",
    "<a b='c/>",
    "<a>&</a>",
    "<a>&b;</a>",
    "<a>&#xd800;</a>",
    "<a><!-- </a>",
    "<!DOCTYPE a><a/>",
    "<>",
  )
  expect parse(text) fails scan.ParseError { .. }
}

expect parse("<a>".repeat(100_000) + "</a>".repeat(100_000)) fails scan.ParseError { .. }

test "no text makes the reader panic or hang" (text: Text) {
  _ = parse("<a {text}") catch _ { return }
}

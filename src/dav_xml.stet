// Reads as much of XML as a WebDAV reply uses: elements, namespaces, text and character references.
import scan { Scanner }

// A listing nests six deep. This keeps a hostile one from using up the stack.
const max_nesting = 100

const blank = ascii_set(" \t\r\n")
const ends_name = ascii_set(" \t\r\n/>=<")

// `name` has no prefix, and is empty for an element that's outside WebDAV's namespace.
pub data Element { name: Text = "", text: Text = "", children: List<Element> = [] }

pub fn Element.all(self, name: Str) -> List<Element> {
  @children.filter(child => child.name == name)
}

pub fn Element.text_of(self, name: Str) -> Str? {
  child = try @children.first_where(element => element.name == name)
  child.text.trim()
}

// An element whose end tag hasn't come yet. `namespaces` has the prefixes that it declares.
data Unclosed { tag: Text, namespaces: Map<Text, Text>, element: Element = Element {} }

// Returns the root element, once it has been closed.
pub fn parse(text: Str) -> Element {
  var input = scan.new(text), unclosed = List<Unclosed>()
  loop {
    characters = next_characters(edit input)
    if edit unclosed.last() is some(innermost) { innermost.element.text += characters }
    if not input.eat("<") { fail input.error("it ends too soon") }

    if input.eat("/") {
      if unclosed.last()?.tag != input.eat_until_one_of(ends_name) {
        fail input.error("an end tag doesn't match")
      }

      input.expect_token(">")
    } else {
      if unclosed.size == max_nesting { fail input.error("it nests too deeply") }
      unclosed.push(start_tag(edit input))
      if input.eat(">") { continue }
      input.expect_token("/>")
    }

    element = close(edit unclosed)
    edit outer = unclosed.last() else return element
    outer.element.children.push(element)
  }
}

// Reads up to the next tag, and leaves out comments and processing instructions.
fn next_characters(edit input: Scanner) -> Text {
  var characters = ""
  loop {
    raw = input.eat_until('<')
    characters += unescaped(raw) else fail input.error("a character reference is malformed")
    if input.eat("<![CDATA[") {
      characters += through(edit input, "]]>")
    } else if input.eat("<!--") {
      _ = through(edit input, "-->")
    } else if input.eat("<?") {
      _ = through(edit input, "?>")
    } else {
      return characters
    }
  }
}

// Returns what comes before `end`, and moves past that too.
fn through(edit input: Scanner, end: Str) -> Text {
  inside: Text = input.eat_until_text(end)
  if not input.eat(end) { fail input.error("it ends too soon") }
  inside
}

// Reads a tag's name and attributes, and stops at its `>` or `/>`.
fn start_tag(edit input: Scanner) -> Unclosed {
  tag: Text = input.eat_until_one_of(ends_name)
  if tag.is_empty() or tag.starts_with("!") { fail input.error("expected an element") }

  var namespaces = Map<Text, Text>()
  while input.skip_to_token() is not some('>' | '/') {
    attribute: Text = input.eat_until_one_of(ends_name)
    input.expect_token("=")
    input.skip_while(blank)
    quote = if input.eat("'") { "'" } else { "\"" }
    if quote != "'" { input.expect_token(quote) }
    value = through(edit input, quote)
    (kind, prefix) = attribute.cut(':')
    if kind == "xmlns" { namespaces[prefix else ""] = value }
  }

  Unclosed { tag, namespaces }
}

fn close(edit unclosed: List<Unclosed>) -> Element {
  tag = copy unclosed[unclosed.size - 1].tag
  (prefix, name) = if tag.cut(':') is (before, some(after)) {
    (before, after)
  } else {
    ("", tag[..])
  }

  declarer = unclosed.find_last_where(outer => outer.namespaces.has(prefix))
  is_dav = declarer is some(index) and unclosed[index].namespaces[prefix] == "DAV:"

  closed = unclosed.pop() else panic("an element is open")
  Element { ..closed.element, name: if is_dav { name } else { "" } }
}

fn unescaped(raw: Str) -> Text? {
  var text = "", rest = raw
  loop {
    (plain, after) = rest.cut('&')
    text += plain
    (reference, remainder) = (after else return text).cut(';')
    text.push_char(try referenced(reference))
    rest = try remainder
  }
}

fn referenced(reference: Str) -> Char? {
  match reference {
    "amp" => '&'
    "lt" => '<'
    "gt" => '>'
    "quot" => '"'
    "apos" => '\''
    else => {
      number = try reference.strip_prefix("#")
      code = try if number.strip_prefix("x") is some(hex) {
        hex.parse_digits(16)
      } else {
        number.parse_digits(10)
      }

      Char.of(try u32.of(code))
    }
  }
}

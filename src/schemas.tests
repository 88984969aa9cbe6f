import unicode

test "fields keep their order, and comments and blank lines are skipped" {
  schema = parse("\u{feff}# Suits\r\nversion 2\r\n\r\n9 ärmel\tadjustment in # cuff\n1 client text")
  expect schema.version == 2
  expect schema.fields.keys() == ["ärmel", "client"]
  expect schema.fields.get("ärmel") == Field { tag: 9, kind: :adjustment(:inches) }
  expect schema.fields.get("client") == Field { tag: 1, kind: :text }
}

test "a schema may have no fields, and the largest version and tag" {
  expect parse("version 0").fields.is_empty()
  expect parse("version 4294967295\n4294967295 hip length mm").fields.get("hip")
    == Field { tag: 4294967295, kind: :length(:millimeters) }
}

test "the version comes first" {
  text = each("", "1 client text", "version", "version -1", "version 4294967296", "version 1 2")
  expect parse(text) fails BadSchema { line_number: 1, mistake: :no_version }
}

fn mistake_in(line: Str) -> Mistake? {
  _ = parse("version 1\n1 client text\n{line}") catch bad {
    expect bad.line_number == 3
    return bad.mistake
  }

  none
}

test "each mistake is reported with its line" {
  expect mistake_in("2 waist length cm") is none
  expect mistake_in("version 2") == :not_a_field
  expect mistake_in("two waist text") == :bad_tag
  expect mistake_in("4294967296 waist text") == :bad_tag
  expect mistake_in("2 -waist text") == :bad_name
  expect mistake_in("2 a=b text") == :bad_name
  expect mistake_in("2 a\u{1b}b text") == :bad_name
  expect mistake_in("2 client\u{a0} text") == :bad_name
  expect mistake_in("2 waist length") == :bad_kind
  expect mistake_in("2 waist text cm") == :bad_kind
  expect mistake_in("2 waist length ft") == :bad_unit
  expect mistake_in("01 waist text") == :repeated_tag
  expect mistake_in("2 client text") == :repeated_name
}

// Unicode's categories, and not the program's own list, say what each character is.
test "a name can have letters, marks and digits of any script, and no space or control" {
  zero_width_spaces = "\u{200b}\u{2060}\u{feff}".char_list()
  var misjudged = List<Text>()
  for code in 0..=0x10ffff {
    char = Char.of(u32(code)) else continue
    category = unicode.category(char).label
    is_banned = category[0] == 'Z' or category == "Cc" or zero_width_spaces.has(char)
    if not is_banned and category[0] is not 'L' | 'M' | 'N' { continue }
    if is_banned == (mistake_in("2 a{char}b text") is none) { misjudged.push(code.hex(4)) }
  }

  expect misjudged == []
}

table Spelling  | words: Str      | kind: Kind {
  text          | "text"          | :text
  length_mm     | "length mm"     | :length(:millimeters)
  length_cm     | "length cm"     | :length(:centimeters)
  length_in     | "length in"     | :length(:inches)
  adjustment_mm | "adjustment mm" | :adjustment(:millimeters)
  adjustment_cm | "adjustment cm" | :adjustment(:centimeters)
  adjustment_in | "adjustment in" | :adjustment(:inches)
}

// The claims on parse would hold if it refused everything, and don't cover the order.
test "any sound schema is accepted, in order" (version: Version, spellings: Map<Tag, Spelling>) {
  lines = spellings.map((tag, spelling) => "{tag} field{tag} {spelling.words}\n")
  schema = parse("version {version}\n{lines.join("")}")
  expect schema.version == version
  expect schema.fields.keys() == spellings.map((tag, _) => "field{tag}")
  expect schema.fields.values() == spellings.map((tag, each) => Field { tag, kind: each.kind })
}

test "a comment that ends in a lone CR doesn't swallow the next field" {
  expect parse("version 1\n2 waist length cm # girth\r3 sleeve adjustment cm\n") fails BadSchema {
    line_number: 2,
    mistake: :bad_line_ending,
  }
}

// Everything that Unicode counts as the end of a line, and that an editor may show as one.
table Ending    | written: Str {
  lf            | "\n"
  cr_lf         | "\r\n"
  doubled_cr_lf | "\r\r\n"
  cr            | "\r"
  vertical_tab  | "\u{b}"
  form_feed     | "\u{c}"
  next_line     | "\u{85}"
  line          | "\u{2028}"
  paragraph     | "\u{2029}"
}

data Layout { has_comment: Bool, ending: Ending }

fn Layout.text(self) -> Text {
  "{if @has_comment { " # a note" } else { "" }}{@ending.written}"
}

test "however its lines end, a schema has every field or is refused" (layouts: List<Layout>) {
  // Each layout ends one line, and a field follows it.
  var text = "version 1"
  for tag, layout in layouts { text.add("{layout.text()}{tag} field{tag} text") }
  schema = parse(text) catch _ {
    expect layouts.any(layout => not layout.ending.written.ends_with("\n"))
    return
  }

  expect schema.fields.size == layouts.size
}

// A schema is a version number and the fields that this version knows.
//
//     version 2
//     1 client text
//     2 waist  length cm      # a comment
//     3 sleeve adjustment cm
import ./kinds { Kind }
import ./record { Tag, Version }
import ./values { Unit }

pub data Field { tag: Tag, kind: Kind }

// `fields` is in the order that they were declared.
pub type Schema {
  pub readonly version: Version,
  pub readonly fields: Map<Text, Field>,
  pub readonly names: Map<Tag, Text>,
}
  // Each map is the other's inverse, so no two fields share a tag.
  claim every name, field in @fields { @names.get(field.tag) == name }
  claim every tag, name in @names { @fields.get(name)?.tag == tag }

pub table Mistake | message: Str {
  no_version      | "a schema begins with `version N`, where N is from 0 to 4294967295"
  bad_line_ending | "a line has to end with LF or CR LF"
  not_a_field     | "expected a field, such as `2 waist length cm`"
  bad_tag         | "a tag is a number from 0 to 4294967295"
  bad_name        | "a name can't begin with - or contain =, a space of any kind or a control character"
  bad_kind        | "a kind is `text`, `length UNIT` or `adjustment UNIT`"
  bad_unit        | "a unit is mm, cm or in"
  repeated_tag    | "another field has this tag"
  repeated_name   | "another field has this name"
}

pub data BadSchema { line_number: Int, mistake: Mistake }

pub fn parse(text: Str) -> Schema fails BadSchema {
  // Each field has the tag, the kind and the unit that its line gives it.
  claim if succeeds {
    every name, field in result.fields {
      any line in text.lines() { declares(words_in(line), name, field) }
    }
  }

  // No line is passed over.
  claim if succeeds {
    every line in text.lines() { words_in(line).size == 0 or follows(result, words_in(line)) }
  }

  var found: Schema? = none
  for index, line in text.lines() {
    invariant if found is some(schema) {
      every name, field in schema.fields {
        any earlier in text.lines()[..index] { declares(words_in(earlier), name, field) }
      }
    }

    invariant every earlier in text.lines()[..index] {
      words_in(earlier).size == 0 or (found is some(schema) and follows(schema, words_in(earlier)))
    }

    // An editor may show a new line here, which would be lost if it came after a #.
    if line.trim().chars.any(char => is_line_break(char)) {
      fail BadSchema { line_number: index + 1, mistake: :bad_line_ending }
    }

    words = line.cut('#').0.words().list()
    if words.is_empty() { continue }
    {
      if edit found is some(schema) { schema.declare(words) } else { found = parse_heading(words) }
    } catch mistake {
      fail BadSchema { line_number: index + 1, mistake }
    }
  }

  found else fail BadSchema { line_number: 1, mistake: :no_version }
}

fn is_line_break(char: Char) -> Bool {
  char is '\r' | '\u{b}' | '\u{c}' | '\u{85}' | '\u{2028}' | '\u{2029}'
}

fn parse_heading(words: [Str]) -> Schema fails Mistake {
  claim if succeeds {
    is_heading(words.map(word => word.bytes), result.version) and result.fields.is_empty()
  }

  ["version", digits] = words else fail Mistake.no_version
  version = parse_u32(digits) else fail Mistake.no_version
  Schema { version, fields: Map(), names: Map() }
}

fn Schema.declare(edit self, words: [Str]) fails Mistake {
  claim if succeeds {
    words.size > 1
      and not (old @fields).has(words[1])
      and @fields.get(words[1]) is some(field)
      and declares(words.map(word => word.bytes), words[1], field)
  }

  claim if succeeds {
    every other: Text {
      other == words[1] or @fields.get(other) == (old @fields).get(other)
    }
  }

  claim @version == old @version

  [digits, name, _, ..] = words else fail Mistake.not_a_field
  tag = parse_u32(digits) else fail Mistake.bad_tag
  if not is_name(name) { fail Mistake.bad_name }
  kind = parse_kind(words[2..])
  if @names.has(tag) { fail Mistake.repeated_tag }
  if @fields.has(name) { fail Mistake.repeated_name }
  @fields[name] = Field { tag, kind }
  @names[tag] = name
}

// A name has to work as NAME=VALUE on a command line, typed as it's shown.
fn is_name(word: Str) -> Bool {
  not word.starts_with("-")
    and not word.chars.any(char => char == '=' or is_blank(char) or char.is_unsafe_to_print())
}

// Unicode doesn't count the spaces that have no width as white space.
fn is_blank(char: Char) -> Bool {
  char.is_space() or char is '\u{200b}' | '\u{2060}' | '\u{feff}'
}

fn parse_kind(words: [Str]) -> Kind fails Mistake {
  match words {
    ["text"] => :text
    ["length", unit] => :length(parse_unit(unit))
    ["adjustment", unit] => :adjustment(parse_unit(unit))
    else => fail Mistake.bad_kind
  }
}

fn parse_unit(word: Str) -> Unit fails Mistake {
  Unit.all.first_where(unit => unit.symbol == word) else fail Mistake.bad_unit
}

fn parse_u32(digits: Str) -> u32? { u32.of(try digits.to_u64()) }

// ## What a line means

spec fn words_in(line: [u8]) -> List<List<u8>> { line.cut('#').0.word_list() }

spec fn follows(schema: Schema, words: [[u8]]) -> Bool {
  is_heading(words, schema.version)
    or any name, field in schema.fields { declares(words, name, field) }
}

spec fn is_heading(words: [[u8]], version: Version) -> Bool {
  words.size == 2 and words[0] == "version" and parsed_int(words[1]) == Int(version)
}

spec fn declares(words: [[u8]], name: Str, field: Field) -> Bool {
  words.size >= 3
    and parsed_int(words[0]) == Int(field.tag)
    and words[1] == name
    and match field.kind {
      :text => words.size == 3 and words[2] == "text"
      :length(unit) => words.size == 4 and words[2] == "length" and words[3] == unit.symbol
      :adjustment(unit) => words.size == 4 and words[2] == "adjustment" and words[3] == unit.symbol
    }
}

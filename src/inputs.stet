// Turns what was typed into what the storage engine takes.
import cli
import io
import system
import time { Date }
import zone
import ./engine { Change, Changes }
import ./failures { Failure, bad_usage }
import ./schemas { Schema }

// If the record is left out, the first NAME=VALUE lands in its place.
pub fn check_record_name(name: Str) {
  (first_part, _) = name.cut('/')
  if first_part.has('=') {
    advice = "For a file of that name, write ./{name}"
    fail bad_usage("{name}: the record's name seems to be missing. {advice}")
  }
}

pub fn load_schema(file: cli.File) -> Schema {
  claim if succeeds {
    any io.read_text(path, _) returned text {
      path == file.path() and schemas.parse(text) returns parsed and identical(parsed, result)
    }
  }

  claim every io.read_text(_, _) returned text {
    if schemas.parse(text) returns _ { succeeds }
  }

  text = io.read_text(file.path()) catch e { fail bad_usage(e.unquoted()) }
  schemas.parse(text) catch bad {
    fail bad_usage("{file.text()}:{bad.line_number}: {bad.mistake.message}")
  }
}

// A step's date can't be corrected, so it's never guessed from UTC.
pub fn date_or_today(given: Date?) -> Date {
  claim if given is some(date) { succeeds and result == date }

  if given is some(date) { return date }
  here = zone.local(system.time_zone()) catch _ {
    fail bad_usage("this computer's time zone is unknown. Correct TZ, or give a --date")
  }

  here.to_local(Clock.now()).date
}

// Any whole number is accepted here, since only the record can say which steps there are.
pub fn parse_step(typed: Str) -> Int {
  claim if typed.to_int() is some(number) { succeeds and result == number }
  claim if succeeds and result != 0 { typed.to_int() == result }

  if typed.to_int() is some(number) { return number }
  digits = typed.strip_prefix("-") else typed.trim_prefix("+")
  if digits.is_empty() or not digits.bytes.all(byte => byte.is_digit()) {
    fail bad_usage("{typed}: expected a step's number")
  }

  0  // It's too long for an Int. No record has that step, just as none has step 0.
}

pub fn parse_changes(values: [Text], cleared: [Text]) -> Changes {
  claim if succeeds { are_asked_for(result, values, cleared) }

  var changes = Map<Text, Change>()
  for argument in values {
    (name, some(typed)) = argument.cut('=') else fail bad_usage("{argument}: expected NAME=VALUE")
    add_change(edit changes, name, :set(typed))
  }

  for name in cleared { add_change(edit changes, name, :clear) }
  changes
}

// Each NAME=VALUE sets that field, each --clear NAME clears one, and there are no other changes.
pub spec fn are_asked_for(changes: Changes, values: [Text], cleared: [Text]) -> Bool {
  (every argument in values {
    any name, change in changes { sets(argument, name, change) }
  })
    and (every name in cleared { changes.get(name) is some(:clear) })
    and every name, change in changes {
      cleared.has(name) or any argument in values { sets(argument, name, change) }
    }
}

pub spec fn sets(argument: [u8], name: [u8], change: Change) -> Bool {
  change is :set(typed) and not name.has('=') and argument == name + "=" + typed
}

fn add_change(edit changes: Changes, name: Str, take change: Change) {
  if changes.has(name) { fail named_twice(name) }
  changes[name] = change
}

pub fn parse_names(names: [Text]) -> Set<Text> {
  claim if succeeds {
    every name: Text { result.has(name) == names.has(name) }
  }

  var named = Set<Text>()
  for name in names {
    if named.has(name) { fail named_twice(name) }
    named.add(name)
  }

  named
}

fn named_twice(name: Str) -> Failure { bad_usage("{name}: the field is named twice") }

// A step is one fitting. It holds only what it changed, so the values that it left are found by
// replaying the steps up to it. Like a record, it knows no schema and never looks inside a value.
import time { Date }
import ./record as records { Record, Tag, Update, Updates, Version }

// A step has no date if it was made by the older program, which kept no history.
pub data Step { date: Date?, updates: Updates }

// What these steps leave under a tag. Before the first, nothing was taken.
pub spec fn value_after(steps: [Step], tag: Tag) -> [u8]? {
  last = steps.last() else return none
  match last.updates.get(tag) {
    some(:put(value)) => value
    some(:remove) => none
    none => value_after(steps[..steps.size - 1], tag)
  }
}

// These steps leave exactly this record's values.
pub spec fn lead_to(steps: [Step], record: Record) -> Bool {
  every tag: Tag { record.get(tag) == value_after(steps, tag) }
}

// The order of a step's updates makes no difference.
pub proof fn equal_steps_leave_equal_values(first: [Step], second: [Step], tag: Tag) {
  claim if first == second { value_after(first, tag) == value_after(second, tag) }
}

pub fn replay(steps: [Step], version: Version) -> Record {
  claim lead_to(steps, result) and result.version == version

  // Applying each step by itself would go over the whole record each time.
  var latest = Map<Tag, Update>()
  for at, step in steps {
    invariant sums_up(latest, steps[..at])

    play(edit latest, step)
  }

  var record = Record.new(version)
  record.apply(latest)
  record
}

// These updates alone would leave the same values as the steps do.
spec fn sums_up(latest: Updates, steps: [Step]) -> Bool {
  every tag: Tag {
    if latest.get(tag) is some(:put(value)) {
      value_after(steps, tag) == value
    } else {
      value_after(steps, tag) is none
    }
  }
}

fn play(edit latest: Updates, step: Step) {
  claim every tag: Tag {
    latest.get(tag) == (step.updates.get(tag) else (old latest).get(tag))
  }

  for tag, update in step.updates { latest[tag] = update }
}

// One value that a step changed.
pub data Revision { tag: Tag, before: List<u8>?, after: List<u8>? }

// Returns what each step changed.
pub fn revisions(steps: [Step]) -> List<List<Revision>> {
  claim result.size == steps.size
  claim every at, revised in result { are_revisions(revised, steps[..at], steps[at]) }

  var all = List<List<Revision>>(), latest = Map<Tag, Update>()
  for at, step in steps {
    invariant sums_up(latest, steps[..at]) and all.size == at

    all.push(step.updates.map((tag, update) => Revision {
      tag,
      before: value_of(latest.get(tag) else :remove),
      after: value_of(update),
    }))

    play(edit latest, step)
  }

  all
}

// There's one for each of the step's updates, with the values from just before and after it.
spec fn are_revisions(revised: [Revision], earlier: [Step], step: Step) -> Bool {
  revised.map(revision => revision.tag) == step.updates.keys() and every revision in revised {
    revision.before == value_after(earlier, revision.tag)
      and revision.after == value_after(earlier + [step], revision.tag)
  }
}

fn value_of(update: Update) -> List<u8>? {
  if update is :put(value) { copy value } else { none }
}

// Returns the updates that turn one record's values into the other's.
pub fn difference(before: Record, after: Record) -> Updates {
  // There's one for each value that differs, and no others.
  claim every tag: Tag {
    match result.get(tag) {
      some(:put(value)) => after.get(tag) == value and before.get(tag) != value
      some(:remove) => after.get(tag) is none and before.get(tag) is not none
      none => after.get(tag) == before.get(tag)
    }
  }

  var updates = Map<Tag, Update>()
  for at, entry in after.entries {
    invariant every tag, update in updates {
      update is :put(value) and after.get(tag) == value and before.get(tag) != value
    }

    invariant every done in after.entries[..at] {
      updates.has(done.tag) or before.get(done.tag) == done.value
    }

    if before.get(entry.tag) != entry.value { updates[entry.tag] = :put(entry.value) }
  }

  for at, entry in before.entries {
    invariant every tag, update in updates {
      match update {
        :put(value) => after.get(tag) == value and before.get(tag) != value
        :remove => after.get(tag) is none and before.get(tag) is not none
      }
    }

    invariant every done in after.entries {
      updates.has(done.tag) or before.get(done.tag) == done.value
    }

    invariant every done in before.entries[..at] {
      updates.has(done.tag) or after.get(done.tag) is not none
    }

    if after.get(entry.tag) is none { updates[entry.tag] = :remove }
  }

  updates
}

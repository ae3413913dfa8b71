// Why adding each row's replacement in turn groups the rows into updates.
part of updates_file

spec fn has_room(updates: Updates, added: Replacement) -> Bool {
  match updates.find_where(update => update.name == added.name) {
    some(known) => not updates[known].replacements.has(added.from)
    none => updates.size < 12
  }
}

spec fn is_added(before: Updates, after: Updates, added: Replacement) -> Bool {
  changed = before.find_where(update => update.name == added.name) else before.size
  after.size == max(before.size, changed + 1)
    and after[changed].name == added.name
    and (every at in 0..before.size { at == changed or identical(after[at], before[at]) })
    and every from: Digest {
      after[changed].replacements.get(from)
        == if from == added.from {
          some(added.to)
        } else if changed < before.size {
          before[changed].replacements.get(from)
        } else {
          none
        }
    }
}

proof fn room_is_as_rows_say(rows: [Row], updates: Updates, row: Row, added: Replacement) {
  require groups(rows, updates), spells(row, added)
  require every earlier in rows { is_replacement(earlier) }
  claim has_room(updates, added)
    == (names_of(rows + [row]).size <= 12 and every earlier in rows {
      name_of(earlier) != name_of(row) or old_of(earlier) != old_of(row)
    })

  prove every earlier in rows {
    if name_of(earlier) == name_of(row) and old_of(earlier) == old_of(row) {
      not has_room(updates, added)
    }
  } by {
    if parse_digest(earlier[2]) is some(to) {
      prove any update in updates {
        update.name == added.name and update.replacements.get(added.from) == some(to)
      }
    }
  }
}

proof fn groups_one_more(
  rows: [Row],
  before: Updates,
  row: Row,
  added: Replacement,
  after: Updates,
) {
  require groups(rows, before),
    spells(row, added),
    has_room(before, added),
    is_added(before, after, added)
  claim groups(rows + [row], after)

  prove names_of(rows + [row])
    == if names_of(rows).has(name_of(row)) {
      names_of(rows)
    } else {
      names_of(rows) + [name_of(row)]
    }

  prove before.map(update => update.name.bytes) == names_of(rows)
  prove every update in before { gives(rows, update) }
  prove after.map(update => update.name.bytes) == names_of(rows + [row])
  prove every at in 0..after.size { gives(rows + [row], after[at]) } by {
    cases after[at].name == added.name
  }
}

// Proves that a snapshot brings back what was saved. The server never calls these functions.
part of coast

// **Snapshots.** Saving a coast and restoring it loses nothing, and adds nothing.
pub fn save_and_restore(saved: Coast) -> Coast {
  claim result.is_copy_of(saved)

  restore_all(collect_rows(saved), saved)
}

spec fn Coast.is_copy_of(self, saved: Coast) -> Bool {
  @retracted == saved.retracted
    and @survey_days == saved.survey_days
    and @former_dates == saved.former_dates
    and (every name: Name { @line_of(name) == saved.line_of(name) })
    and (every name, restored in @transects {
      saved.transects.get(name) is some(original)
        and restored.points == original.points
        and restored.totals.rates() == original.totals.rates()
    })
    and @revision == saved.revision
    and @follows(saved)
}

// ## Saving

fn collect_rows(coast: Coast) -> List<Row> {
  claim result == coast.rows()

  var rows = List<Row>()
  spec var count = 0
  coast.each_row(row => {
    invariant count == rows.size and count <= coast.rows().size and rows == coast.rows()[..count]

    // Each row is the next of the coast's own, by the claim of `each_row`.
    proof one_more(coast.rows(), rows, row)
    rows.push(row)
    spec count += 1
  })

  rows
}

proof fn one_more(all: [Row], some_rows: [Row], row: Row) {
  require all.get(some_rows.size) == row, some_rows == all[..some_rows.size]
  claim some_rows + [row] == all[..some_rows.size + 1]
}

// The rows of a snapshot, in the order that `each_row` saves them.
spec fn Coast.rows(self) -> [Row] {
  @retracted.keys().map(survey => Row.retracted(survey))
    + transect_rows(@transects.entry_list())
    + @former_dates.keys().map(former => Row.former_date(former))
    + [Row.revision(@revision)]
}

spec fn transect_rows(entries: [MapEntry<Name, Transect>]) -> [Row] {
  entries.flat_map(entry => rows_of(entry.key, entry.value))
}

spec fn rows_of(name: Name, transect: Transect) -> [Row] {
  [Row.transect(name, transect.line)]
    + transect.points.entry_list().map(entry => Row.point(name, entry.key, entry.value))
}

proof fn rows_are_in_place(coast: Coast, index: Int) {
  require 0 <= index < coast.transects.size

  spec entries = coast.transects.entry_list()
  spec own = rows_of(entries[index].key, entries[index].value)
  spec start = coast.retracted.size + transect_rows(entries[..index]).size
  claim transect_rows(entries[..=index]).size == transect_rows(entries[..index]).size + own.size
  claim every at, row in own { coast.rows().get(start + at) == row }

  prove transect_rows(entries)
    == transect_rows(entries[..index]) + own + transect_rows(entries[index + 1..])
}

// ## Restoring

// The engine does this when it starts, so a panic here would lock everyone out of the data.
fn restore_all(rows: [Row], saved: Coast) -> Coast {
  proved require rows == saved.rows()
  claim never panics
  claim result.is_copy_of(saved)

  proof rows_are_true(saved)
  proof rows_are_in_order(saved)
  var loaded = Coast.new()
  for index, row in rows {
    // What's loaded is always part of what was saved, so no row conflicts with it or exceeds a
    // quota.
    invariant loaded.is_part_of(saved)
    invariant every earlier in rows[..index] { loaded.has_row(earlier) }
    invariant if index < rows.size {
      loaded.revision <= index
    } else {
      loaded.is_marked_as(saved.revision)
    }

    restore_one(edit loaded, row, saved)
  }

  proof rows_are_complete(saved, loaded)
  proof parts_are_equal(saved, loaded)
  prove every name, restored in loaded.transects {
    saved.transects.get(name) is some(original)
      and restored.marks_changes_since(original, saved.revision)
  } by {
    transect.loading_keeps_marks(restored, saved.transects[name], saved.revision)
  }

  loaded
}

fn restore_one(edit loaded: Coast, row: Row, saved: Coast) {
  proved require loaded.is_part_of(saved) and saved.has_row(row)
  proved require loaded.revision <= 1 << 56
  proved require if row is :point(name, _, _) { loaded.transects.has(name) }
  claim never panics
  claim loaded.is_part_of(saved) and loaded.has_row(row) and (old loaded).is_part_of(loaded)
  claim if row is :revision(revision) {
    loaded.is_marked_as(revision)
  } else {
    loaded.revision <= old loaded.revision + 1
  }

  proof has_room_for(loaded, saved, row)
  loaded.restore(row)
}

spec fn Coast.is_marked_as(self, revision: Int) -> Bool {
  @revision == revision and @marks.freed_at == revision and every _, transect in @transects {
    transect.changed_at == revision
      and transect.appeared_at == revision
      and transect.last_correction is none
  }
}

spec fn Coast.has_row(self, row: Row) -> Bool {
  match row {
    :retracted(survey) => @retracted.has(survey)
    :transect(name, line) => @line_of(name) == line
    :point(name, survey, point) => @point_at(name, survey) == point
    :revision(revision) => @revision == revision
    :former_date(former) => @former_dates.has(former)
  }
}

spec fn Coast.is_part_of(self, whole: Coast) -> Bool {
  (every survey in @retracted { whole.retracted.has(survey) })
    and (every former in @former_dates { whole.former_dates.has(former) })
    and (every name: Name {
      @line_of(name) is none or whole.line_of(name) == @line_of(name)
    })
    and every name: Name {
      every survey: SurveyId {
        @point_at(name, survey) is none or whole.point_at(name, survey) == @point_at(name, survey)
      }
    }
}

// ## Lemmas

proof fn dates_are_part(part: Coast, whole: Coast) {
  require part.is_part_of(whole)
  claim every survey, day in part.survey_days { whole.survey_days.get(survey) == day } by {
    prove every name, transect in part.transects {
      if transect.points.has(survey) {
        part.point_at(name, survey) is some(point)
          and point.day == day
          and whole.point_at(name, survey) == point
      }
    }
  }
}

proof fn transect_is_part(part: Coast, whole: Coast, name: Name) {
  require part.is_part_of(whole), part.transects.has(name)
  claim whole.transects.has(name) and every survey, point in part.transects[name].points {
    whole.transects[name].points.get(survey) == point
  }

  prove part.line_of(name) is not none
  prove every survey, point in part.transects[name].points {
    part.point_at(name, survey) == point and whole.point_at(name, survey) == point
  }
}

// Nothing in a coast conflicts with the rest of it, and a part has room for what it lacks.
proof fn has_room_for(part: Coast, whole: Coast, row: Row) {
  require part.is_part_of(whole), whole.has_row(row)
  claim part.transects.size <= whole.transects.size
  claim if row is :transect(name, line) {
    if part.line_of(name) is some(existing) {
      existing == line
    } else {
      part.transects.size < max_transects
    }
  }

  claim if row is :point(name, survey, point) and part.transects.get(name) is some(target) {
    part.refusal_of_point(target, survey, point) is none
  }

  claim if row is :point(_, survey, _) {
    part.survey_days.has(survey) or part.survey_days.size < whole.survey_days.size
  }

  claim if row is :retracted(survey) {
    part.retracted.has(survey) or part.retracted.size < whole.retracted.size
  }

  claim if row is :former_date(former) {
    part.former_dates.has(former) or part.former_dates.size < whole.former_dates.size
  }

  prove every name, _ in part.transects {
    part.line_of(name) is not none and whole.transects.has(name)
  }

  subset_is_smaller(part.transects.keys(), whole.transects.keys())
  subset_is_smaller(part.retracted.keys(), whole.retracted.keys())
  subset_is_smaller(part.former_dates.keys(), whole.former_dates.keys())
  dates_are_part(part, whole)
  prove if row is :point(_, survey, point) {
    whole.survey_days.get(survey) == point.day and whole.survey_days.keys().has(survey)
  }

  subset_is_smaller(part.survey_days.keys(), whole.survey_days.keys())
  if row is :point(name, survey, point) and part.transects.get(name) is some(target) {
    transect_is_part(part, whole, name)
    subset_is_smaller(target.points.keys(), whole.transects[name].points.keys())
    prove not whole.retracted.has(survey) and whole.survey_days.get(survey) == point.day
    prove whole.transects[name].points.size <= 20_000
    prove whole.transects[name].points.keys().has(survey)
    prove target.points.has(survey) or target.points.size < 20_000
  }
}

proof fn subset_is_smaller<K: Exact>(some_keys: [K], keys: [K]) {
  require some_keys.all_distinct(key => key), every key in some_keys { keys.has(key) }
  claim some_keys.size <= keys.size
  claim every key in keys { some_keys.has(key) or some_keys.size < keys.size }

  pigeonhole(some_keys, key => key, keys)
}

proof fn rows_are_true(coast: Coast) {
  claim every row in coast.rows() { coast.has_row(row) }
}

proof fn rows_are_in_order(coast: Coast) {
  spec rows = coast.rows()
  claim every index, row in rows { (row is :revision(_)) == (index == rows.size - 1) }
  claim defines_first(rows)

  transects_come_first(coast.transects.entry_list())
}

// A transect's row comes before those of its points.
spec fn defines_first(rows: [Row]) -> Bool {
  every index, row in rows {
    if row is :point(name, _, _) {
      any earlier in 0..index { rows[earlier] is :transect(defined, _) and defined == name }
    }
  }
}

proof fn transects_come_first(entries: [MapEntry<Name, Transect>]) {
  claim defines_first(transect_rows(entries))

  if entries.last() is some(last) {
    spec rest = entries[..entries.size - 1]
    transects_come_first(rest)
    prove rows_of(last.key, last.value)[0] == :transect(last.key, last.value.line)
  }
}

proof fn rows_are_complete(saved: Coast, loaded: Coast) {
  require every row in saved.rows() { loaded.has_row(row) }
  claim saved.is_part_of(loaded)

  prove every index, entry in saved.transects.entry_list() {
    loaded.line_of(entry.key) == entry.value.line
      and every survey, point in entry.value.points { loaded.point_at(entry.key, survey) == point }
  } by {
    rows_are_in_place(saved, index)
    spec own = rows_of(entry.key, entry.value)
    prove loaded.has_row(own[0])
    prove every at, each in entry.value.points.entry_list() {
      loaded.has_row(own[at + 1]) and loaded.point_at(entry.key, each.key) == each.value
    }
  }
}

proof fn parts_are_equal(a: Coast, b: Coast) {
  require a.is_part_of(b), b.is_part_of(a)
  claim a.retracted == b.retracted and a.survey_days == b.survey_days
  claim a.former_dates == b.former_dates
  claim every name, transect in b.transects {
    a.transects.get(name) is some(other)
      and transect.points == other.points
      and transect.totals.rates() == other.totals.rates()
  } by {
    transect_is_part(b, a, name)
    transect_is_part(a, b, name)
    only_surviving_points_count(transect, a.transects[name])
  }

  dates_are_part(a, b)
  dates_are_part(b, a)
}

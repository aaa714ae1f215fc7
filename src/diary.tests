import ./helpers { jan }

test "a late line joins its own date" {
  var diary = Diary.new()
  diary.write(jan(3), :line("first"))
  diary.write(jan(7), :line("today"))
  diary.write(jan(3), :line("late"))
  expect diary.notes_on(jan(3)) == [:line("first"), :line("late")]
  expect diary.pages.size == 2
  expect not diary.is_written(jan(4))
}

test "a file with two pages for a date, or an empty page, isn't a diary" {
  page = `"2027-01-03":[{"line":"a"}]`
  expect json.decode_saved<Diary>("\{\"pages\":\{{page}}}").is_written(jan(3))
  expect json.decode_saved<Diary>("\{\"pages\":\{{page},{page}}}") fails json.Error { .. }
  expect json.decode_saved<Diary>(`{"pages":{"2027-01-03":[]}}`) fails json.Error { .. }
}

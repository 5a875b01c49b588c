import ./helpers { gap_of }

fn expect_answers_as_row(gap: Gap, row: [Sign]) {
  for sign in Sign.all {
    expect gap.has(sign) == row.has(sign)
    expect gap.starts_with(sign) == (row.first() == sign)
    expect gap.ends_with(sign) == (row.last() == sign)
  }

  expect gap.is_empty() == row.is_empty()
  expect gap.ends_with_space_and_dash() == (row.last_items(2) is [:space, :dash])
  expect gap.has_dash_or_slash() == row.any(sign => sign is :dash | :slash)
  expect gap.has_punctuation()
    == row.any(sign => sign is not :space | :dash | :slash | :word_mark | :filler)
  expect gap.is_one_dash() == (row is [:dash])
  expect gap.is_at_most_one_dash() == (row is [] | [:dash])
  expect gap.is_at_most_spaces_and_one_dash()
    == (row.filter(sign => sign != :space) is [] | [:dash])
}

test "a gap of up to four signs answers as their row does, wherever its two parts meet" {
  var rows: List<List<Sign>> = [[]]
  for _ in 0..=4 {
    for row in rows {
      for at in 0..=row.size {
        var gap = gap_of(row[..at])
        gap.append(gap_of(row[at..]))
        expect_answers_as_row(gap, row)
      }
    }

    rows = rows.flat_map(row => Sign.all.map(sign => row + [sign]))
  }
}

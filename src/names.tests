// Numbers the batches, and compares the result with a search of a plain list.
fn check_against_list(batches: [List<Text>], hash_mask: u32) {
  var numbering = Numbering(), seen = List<Text>()
  for batch in batches {
    var keys = Keys(), expected = List<u32>()
    for name in batch {
      keys.push(name)
      if name.is_empty() or not seen.has(name) { seen.push(name) }
      expected.push(u32(seen.find_last_where(other => other == name) else panic("it's there")))
    }

    for edit hash in keys.hashes { hash |= hash_mask }
    expect numbering.number_all(keys) == expected
  }

  expect List.filled_by(numbering.names.count(), at => Text(numbering.names.at(at))) == seen
}

type Short = Int where 0 <= it < 12

test "the numbers are those of a plain list, even if hashes collide" (
  batches: List<List<Short>>,
  hash_mask: u32,
) {
  check_against_list(batches.map(batch => batch.map(size => "é".repeat(size))), hash_mask)
}

test "names keep their numbers as the table grows, and when a search wraps around its end" {
  batches = List.filled_by(8, batch => List.filled_by(100, at => "donor {(batch * 70 + at) % 450}"))
  check_against_list(batches, each(0, 0xffff_fff0, 0xffff_ffff))
}

import ./hashing { hash_of }
import ./records { page_bytes, slack }

// Numbers the names, and compares the result with a search of a plain list.
fn check_against_list(names: [Text], hash_mask: u32) {
  var numbering = Numbering(), seen = List<Text>()
  for name in names {
    text = name + "?".repeat(slack)
    hash = hash_of(name) | hash_mask
    expected = seen.find(name).map(at => u32(at))
    found = numbering.find(text, name.size, hash)
    expect found.map(place => numbering.records.number_at(place)) == expected

    likely = numbering.prefetch_record(hash, name.size)
    expect numbering.records.is_at(likely, text, name.size) == (found == likely)
    place = found else numbering.add(name, hash, u32(seen.size))
    numbering.set_note(place, numbering.records.note_at(place) + 1)
    if expected is none { seen.push(name) }
  }

  // Each note has counted its name.
  numbering.close()
  (notes, numbers) = numbering.records.notes()
  expect notes == seen.map(wanted => u32(names.count(name => name == wanted)))
  expect numbers == List.filled_by(seen.size, at => u32(at))
  expect List.filled_by(seen.size, at => Text(numbering.records.name_of(at))) == seen
  expect numbering.records.names(seen.size).map(name => Text(name)) == seen
}

type Short = Int where 0 <= it < 12

test "the numbers are those of a plain list, even if hashes collide" (
  sizes: List<Short>,
  hash_mask: u32,
) {
  check_against_list(sizes.map(size => "é".repeat(size)), hash_mask)
}

test "names keep their numbers as the table grows, and when a search wraps around its end" {
  names = List.filled_by(800, at => "donor {(at / 100 * 70 + at % 100) % 450}")
  check_against_list(names, each(0, 0xffff_fff0, 0xffff_ffff))
}

test "names that differ in any one byte are told apart" {
  size = each(1, 31, 32, 33, 63, 64, 65, 100)
  names = List.filled_by(size + 1, at => Text(("a".repeat(at) + "b" + "a".repeat(size))[..size]))
  check_against_list(names + names, 0xffff_ffff)
}

test "a name may be longer than a page" {
  long = "x".repeat(each(page_bytes - 40, page_bytes, 3 * page_bytes))
  check_against_list(["a", long, "b", long + "y", "", long, "b", "a", ""], each(0, 0xffff_ffff))
}

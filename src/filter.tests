import ./columns { block_rows }
import ./hashing { hash_of }

test "a filter has every hash that it was made of" (hashes: List<u32>) {
  filter = Filter.of(hashes)
  expect hashes.all(hash => filter.may_have(hash))
}

test "sifting keeps the rows that the filter may have, and few that it wasn't given" {
  hashes = List.filled_by(block_rows, at => hash_of("donor {at}"))
  filter = Filter.of(hashes[..100])
  var column = [u32(0); block_rows], cents = [ShortCents(7); block_rows]
  column.copy_from(hashes)
  filter.sift(column, block_rows, edit cents)
  expect cents.list() == hashes.map(hash => if filter.may_have(hash) { i32(7) } else { 0 })
  expect cents.count(amount => amount != 0) < 105
}

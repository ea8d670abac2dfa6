// Decides when two spellings are the same donor.

// People type their e-mail address in either case, but the case of an id can matter. So an address
// is kept in small letters, and any other name as it's written.
pub inline fn copy_folded(written: [u8], edit kept: [u8]) {
  require kept.size == written.size
  claim kept == if written.has('@') { written.map(byte => byte.lower_ascii()) } else { written }

  kept.copy_from(written)
  if written.has('@') {
    for edit byte in kept { byte = byte.lower_ascii() }
  }
}

// What one run has worked out, which the report, the list and their notes are all written from.
import ./books { Books }
import ./bridge { Bridge }
import ./period { Comparison }

pub data Analysis {
  books: Books,
  comparison: Comparison,
  bridge: Bridge,
  is_as_of_given: Bool,  // If it isn't, the file's own dates chose it.
}

// The exports that tests of several subjects share.
import ../model { Question, Row }

pub const up_to_mid_june =
  "date,donor,amount\n2024-01-01,ann,50\n2024-12-20,bo,200\n2025-06-15,ann,60\n"

// An export in which ten ordinary donors give 100 in 2024 and `usual` in 2025, beside these others.
pub fn ten_donors_and(usual: Int, others: [(Str, Int, Int)]) -> Text {
  var file = "date,donor,amount\n"
  for n in 1..=10 { file.add("2024-01-01,d{n},100\n2025-12-31,d{n},{usual}\n") }
  for (name, earlier, current) in others {
    if earlier != 0 { file.add("2024-01-01,{name},{earlier}\n") }
    if current != 0 { file.add("2025-12-31,{name},{current}\n") }
  }

  file
}

pub type Few = Int where 0 <= it <= 3

// Adds a crowd of small anonymous gifts. They bring the median down, so that several donors can be
// large.
pub fn with_crowd(
  rows: [Row],
  question: Question,
  crowd: Few,
  appeal: model.Appeal = :general,
) -> List<Row> {
  start = model.When { year: 2025, month: question.first_month, day: :first }
  rows + List.filled(2 * crowd, Row { who: :nobody, appeal, sum: :small, when: start })
}

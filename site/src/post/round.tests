import ../rules/solver { beginners_luck }
import ./pick { Pick }

test "each letter of a round leaves less to luck than the one before" {
  set_time_limit(120s)
  (first, count) = each((1, first_round.size), (first_round.size + 1, second_round.size))
  lucks = List.filled_by(count, i => {
    sheet = Pick.round(first + i).letter().sheet
    beginners_luck(sheet, sheet.flat())
  })

  for i in 1..lucks.size { expect lucks[i] < lucks[i - 1] }
}

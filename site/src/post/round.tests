import ../rules/dealer { deal }
import ../rules/solver { beginners_luck }

test "each letter of the round leaves less to luck than the one before" {
  set_time_limit(120s)
  lucks = stops.map(stop => {
    sheet = deal(stop.format, stop.story.gossip, stop.seed).sheet
    beginners_luck(sheet, sheet.flat())
  })

  for i in 1..lucks.size { expect lucks[i] < lucks[i - 1] }
}

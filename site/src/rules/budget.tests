import ./session { session_of }

test "a session that runs past a season's last midnight counts toward that season" {
  june = calendar.month_start(2027, 6)
  sessions = [session_of(june - 1, [20], [1]), session_of(june + 60, [21], [1])]
  expect by_season(sessions).map(season => season.requested) == [37, 42, 0, 0]
  expect by_season(sessions)[1] == Budget.of(sessions[1..])
  expect Activity.all.map(activity => Budget.of(sessions).minutes_of(activity)) == [41, 22, 16]
}

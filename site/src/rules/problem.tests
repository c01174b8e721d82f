import ./plan
import ./samples { Crowd, deepest_within, just_beyond }
import ./survey

test "a target is booked up to the room that a flag states, and flagged beyond it" (crowd: Crowd) {
  set_time_limit(120s)
  scene = crowd.scene()
  room = most_room(scene.target, scene.year, scene.taken)
  if deepest_within(scene.target, room) is some(deepest) {
    expect room - deepest.exposure() <= room / 80  // A tenth of a microjansky can be 1.1% of it.
    expect scene.outcome(deepest) is :booked(_)
  }

  deeper = just_beyond(scene.target, room)
  :flagged(problem) = scene.outcome(deeper) else panic("it needs more than the room")
  if problem is :crowded_out(stated) {
    // It's told that the others are to blame, so it has to fit without them.
    expect stated == room and not plan.Plan([deeper], scene.year).entries[0].is_flagged()
  } else {
    expect plan.Plan([deeper], scene.year).entries[0].outcome == :flagged(problem)
  }
}

test "the room is what a look at every minute finds, less the margins" (crowd: Crowd) {
  set_time_limit(120s)
  scene = crowd.scene()
  (least, most) = survey.room_between(scene.target, scene.year, scene.taken)
  expect least <= most_room(scene.target, scene.year, scene.taken) <= most
}

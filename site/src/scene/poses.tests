import ../city/terrain
import ../rules/summer { Summer }
import ./ground

test "people never jump, and a swimmer is drawn in the water, going down to their next spot" {
  var summer = Summer(), last_seen = Map<Int, Vec2>()
  while not summer.evening.is_over() {
    summer.tick()
    for id in 0..60 {
      person = summer.evening.people[id]
      pose = pose_of(person, id, F32(summer.evening.now)) else continue
      before = last_seen.get(id) else pose.at
      expect (pose.at - before).length() < 2

      // The first two strokes are the wade out from the slipway.
      if person.stage is :afloat(swim) and person.trail.size > 2 {
        expect pose.at.x >= before.x and (pose.at - terrain.place_of(swim.spot)).length() < 95
        expect ground.sound(terrain.to_chart(pose.at)).depth > 0
      }

      last_seen[id] = pose.at
    }
  }

  expect last_seen.size == 60
}

import ../rules/helpers { site }
import ../world/poses
import ./helpers as scene_helpers { click_with, is_in_water }

fn click_gate(edit world: World, channel: Channel) {
  click_with(edit world, :channel, [terrain.channel_line(channel)[40]])
}

// Swimmers have been using a channel, and steps this far down it, until it was shut just now.
fn just_shut(channel: Channel, columns: Int, seconds_open: Int) -> World {
  var world = World()
  click_gate(edit world, channel)
  click_with(edit world, :steps, [site(channel.first + columns, channel.lane()).waterline()])
  for _ in 0..seconds_open { world.advance(1.0) }
  click_gate(edit world, channel)
  world
}

// Where those who have been down a channel are drawn, if they still look afloat.
fn swimmers_from(channel: Channel, world: World) -> List<Vec2> {
  var places = List<Vec2>()
  for id, person in world.summer.evening.people {
    pose = poses.pose_of(person, id, world.now()) else continue
    if pose.wetness < 1 or not person.trail.any(spot => spot.lane == channel.lane()) { continue }
    places.push(pose.at)
  }

  places
}

fn is_at_shut_gate(at: Vec2, world: World) -> Bool {
  shut_gates(world).any(bar => bar.outline.distance(at) < 0)
}

fn is_on_dry_bed(at: Vec2, channel: Channel, world: World) -> Bool {
  reaches = reaches_of(channel, world.levels[Int(channel)], false)
  not is_in_water(at, [])
    and reaches.all(reach => reach.start > reach.front or reach.outline.distance(at) > 4)
}

test "nobody is seen to swim through a gate that has just been shut" {
  var world = just_shut(:dyers_leat, 14, 15)
  for _ in 0..200 {
    world.advance(1.0 / 60.0)
    expect not swimmers_from(:dyers_leat, world).any(at => is_at_shut_gate(at, world))
  }
}

test "a pause doesn't leave a shut channel's last swimmer on its dry bed" {
  var world = just_shut(:dyers_leat, 14, 15)
  while world.levels[Int(Channel.dyers_leat)] == 1 { world.advance(1.0 / 60.0) }
  world.set_speed(:paused)
  world.advance(2.0)
  expect not swimmers_from(:dyers_leat, world).any(at => is_on_dry_bed(at, :dyers_leat, world))
}

test "any channel keeps its water and its gate open for those inside, and then shuts and drains" {
  set_time_limit(2m)
  channel = Channel.all[each(0..4)]
  var world = just_shut(channel, 10, each(20, 31))
  expect not swimmers_from(channel, world).is_empty()

  // Without its steps, they leave by the outlet.
  if each(false, true) {
    click_with(edit world, :steps, [site(channel.first + 10, channel.lane()).waterline()])
  }

  // The longest takes 14 seconds to swim, about two to get clear of, and under two to drain.
  for _ in 0..19 * 30 {
    world.advance(1.0 / 30.0)
    for at in swimmers_from(channel, world) {
      expect not is_at_shut_gate(at, world) and not is_on_dry_bed(at, channel, world)
    }
  }

  expect world.levels == [0, 0, 0, 0] and shut_gates(world).size == 4
}

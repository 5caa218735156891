// The rest of someone's way home, if no steps send them on.
import ../city/districts { AddressId }
import ../city/streets { CornerId }
import ./commuter { Commuter }
import ./guide { Guide }
import ./river { Spot }

pub data Itinerary { swim: List<Spot> = [], walk: List<CornerId> = [] }

// Nobody has a plan until they're in the water.
pub fn Itinerary.new(person: Commuter, guide: Guide) -> Itinerary {
  home = person.habits.home
  match person.stage {
    :leaving_work | :to_river(_) | :home => Itinerary {}
    :queueing(_, corner) | :climbing(_, corner) => Itinerary {
      walk: walk_from(corner, home, guide),
    }
    :to_home(leg) => Itinerary { walk: walk_from(leg.to, home, guide) }
    :afloat(now) => {
      way = guide.landings[now.landing]
      var spot = now.spot, swim: List<Spot> = [now.spot]
      while not way.course.exit.is_at(spot) {
        spot = way.course.stroke_from(spot, person.habits.favorite_lane)
        swim.push(spot)
      }

      Itinerary { swim, walk: walk_from(way.corner, home, guide) }
    }
  }
}

fn walk_from(start: CornerId, home: AddressId, guide: Guide) -> List<CornerId> {
  var walk: List<CornerId> = [start]
  while guide.leg_home(walk[walk.size - 1], home) is some(leg) { walk.push(leg.to) }
  walk
}

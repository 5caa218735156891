// The Follow tool, which picks someone out of the crowd and keeps the camera on them.
import shading { Vec2 }
import ../rules/commuter { Commuter }
import ./camera { Camera }
import ./hand
import ./poses

// The camera `is_chasing` the person until the player moves it. Their card stays up after that.
pub type Following { pub readonly person: Size? = none, is_chasing: Bool = false }

pub fn Following.new() -> Following { Following {} }

// This follows nobody if nobody is within reach.
pub fn Following.nearest(at: Vec2, reach: F32, people: [Commuter], now: F32) -> Following {
  ids: List<Size> = List.filled_by(people.size, id => id)
  person = hand.nearest(ids, reach, id => {
    poses.place_of(people, id, now).map(place => (place - at).length()) else reach
  })

  Following { person, is_chasing: true }
}

pub fn Following.chase(self, edit camera: Camera, seconds: F32, people: [Commuter], now: F32) {
  if @is_chasing and @person is some(id) and poses.place_of(people, id, now) is some(at) {
    camera.chase(at, seconds)
  }
}

pub fn Following.stop_chasing(edit self) { @is_chasing = false }

// What the player has built, and the coins that are left to build with.
import json { Json }
import ../city/streets { Site }
import ../city/walking { Footpath }
import ./river { Channel }

pub type Work = steps(Site) | channel(Channel) | footpath(Footpath)
pub data TooDear { price: Size }

const steps_price = 2
const channel_price = 3
const footpath_length_per_coin = 140

pub fn Work.price(self) -> Size {
  claim 1 <= result <= 3

  match self {
    :steps(_) => steps_price
    :channel(_) => channel_price
    :footpath(path) => 1 + path.length / footpath_length_per_coin
  }
}

pub fn Work.is_on_map(self) -> Bool {
  :steps(site) = self else return true
  streets.sites.has(site)
}

pub type Works {
  pub readonly built: List<Work>,
  pub readonly coins: Size,
  pub readonly granted: Size,
}
  // Every coin that the city has granted is either in the purse or in something that stands.
  claim @coins + @built.sum(work => work.price()) == @granted
  // Nothing is built twice.
  // allow(slow-guard): a summer's coins buy at most 64 works.
  claim every later in 0..@built.size {
    every earlier in 0..later { @built[earlier] != @built[later] }
  }
  claim every work in @built { work.is_on_map() }

pub Works is Json

pub fn Works.new(coins: Size) -> Works { Works { built: [], coins, granted: coins } }

pub fn Works.grant(edit self, coins: Size) {
  claim @coins == old @coins + coins and @built == old @built

  @coins += coins
  @granted += coins
}

// Builds something, or takes it away for a full refund if it's there already.
pub fn Works.toggle(edit self, work: Work) {
  require work.is_on_map()
  spec was_built = (old @built).has(work)
  claim fails == (not was_built and work.price() > old @coins)
  claim if fails { identical(self, old self) }
  claim if succeeds {
    @coins == old @coins + (if was_built { 1 } else { -1 }) * work.price()
  }

  claim @granted == old @granted
  claim if succeeds { @built.has(work) == not was_built }
  claim every other: Work {
    other == work or @built.has(other) == (old @built).has(other)
  }

  if @built.find(work) is some(position) {
    _ = @built.remove(position)
    @coins += work.price()
    return
  }

  if work.price() > @coins { fail TooDear { price: work.price() } }
  @built.push(work)
  @coins -= work.price()
}

pub fn Works.steps(self) -> List<Site> {
  claim every site: Site { result.has(site) == @built.has(:steps(site)) }

  @built.filter_map(work => if work is :steps(site) { some(site) } else { none })
}

pub fn Works.channels(self) -> List<Channel> {
  claim every channel: Channel { result.has(channel) == @built.has(:channel(channel)) }

  @built.filter_map(work => if work is :channel(channel) { some(channel) } else { none })
}

pub fn Works.footpaths(self) -> List<Footpath> {
  claim every path: Footpath { result.has(path) == @built.has(:footpath(path)) }

  @built.filter_map(work => if work is :footpath(path) { some(path) } else { none })
}

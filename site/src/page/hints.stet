// What the page says about the tool in hand.
import ../city/walking { BadFootpath }
import ../rules/works { Work }
import ../world/hand { Hand }
import ../world/world { World }

pub fn hint(world: World) -> Text {
  match world.aim() {
    :nothing | :anchor(_) => instructions(world.hand)
    :bad_footpath(_, why) => objection(why)
    :toggle(work) if world.summer.works.built.has(work) =>
      "{undoing(work)}, and get {coins(work.price())} back."
    :toggle(work) => "{doing(work)} for {coins(work.price())}."
  }
}

pub fn coins(count: Int) -> Text { count.with_noun("coin", "coins") }

pub fn too_dear(price: Int) -> Text {
  "That takes {coins(price)}. Take something away to get its coins back."
}

pub fn objection(why: BadFootpath) -> Text {
  match why {
    :not_upstream => "One end of a footpath has to be further upstream."
    :too_long => "That's too far for one footpath."
  }
}

fn instructions(held: Hand) -> Text {
  match held.tool {
    :steps => "Get everyone home sooner: click a bank to build steps. Crossed ones are full."
    :channel => "Click a dry channel to open it, and then build steps along its towpath."
    :footpath if held.anchor is none =>
      "Click both ends of a quick path back upstream. It can cross water."
    :footpath => "Now click its other end."
    :follow => "Click anyone to follow them home."
  }
}

fn doing(work: Work) -> Text {
  match work {
    :steps(_) => "Build steps here"
    :channel(channel) => "Open {channel.title}"
    :footpath(_) => "Build this footpath"
  }
}

fn undoing(work: Work) -> Text {
  match work {
    :steps(_) => "Take these steps away"
    :channel(channel) => "Shut {channel.title}"
    :footpath(_) => "Take this footpath away"
  }
}

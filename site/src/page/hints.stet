// What the page says about the tool in hand.
import ../hand { Hand }
import ../rules/works { Work }
import ../world { World }

pub fn hint(world: World) -> Text {
  match world.aim() {
    :nothing => instructions(world.hand)
    :toggle(work) if world.summer.works.built.has(work) =>
      "{undoing(work)}, and get {coins(work.price())} back."
    :toggle(work) => "{doing(work)} for {coins(work.price())}."
  }
}

pub fn coins(count: Int) -> Text { count.with_noun("coin", "coins") }

fn instructions(held: Hand) -> Text {
  match held.tool {
    :steps => "Click a bank to build steps. A red lamp means that people are being sent on."
    :channel => "Click a dry channel to open it, and then build steps along its towpath."
  }
}

fn doing(work: Work) -> Text {
  match work {
    :steps(_) => "Build steps here"
    :channel(channel) => "Open {channel.title}"
    :footpath(_) => "Build this footpath"
  }
}

fn undoing(work: Work) -> Text {
  match work {
    :steps(_) => "Take these steps away"
    :channel(channel) => "Shut {channel.title}"
    :footpath(_) => "Take this footpath away"
  }
}

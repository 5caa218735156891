# Swim Home from Work

On a summer evening, three thousand people leave the office, put their clothes in bright bags and
float home down the river. Each bag has the color of the roofs that its owner is making for. The
water is fast in midstream and slow by the banks, so swimmers stay out as long as they dare, and
then edge over to their steps. If those are full, the current carries them on, trailing a long
ribbon, to the next steps or to the beach and a long walk back. The sun sets, the bags light up, and
each house glows as its people come in.

    stet run    # serves it at http://127.0.0.1:8080, for a browser that has WebGPU

## What you can do

Get the city home sooner. An evening takes about four minutes, and its score is the average trip.
The same people come back the next evening, and for a week you get six more coins each time.

| Key | Tool | |
|-|-|-|
| 1 | Steps, 2 coins | Click a bank. Dots show the water from which they could be reached. Their lamp turns red when they're full. |
| 2 | Channel, 3 coins | Click a dry channel to let fast water into a district, and then build steps on its towpath. |
| 3 | Footpath, 1 to 3 coins | Click both ends. It leads back upstream, is three times as quick as a street, and can cross water. |
| 4 | Follow | Click anyone to see who they are and the way that they mean to go. |

Click something again with its tool to take it away and get its coins back. Drag, scroll or pinch to
look around. P pauses, H hurries, and Escape lets go. Nothing is saved when the page is reloaded.

## The rules

These are **proved**, in site/src/rules, for whatever is built or taken away, and whenever:

- **Nobody swims against the current.** Each stroke goes one column downstream, and crosses at most
  one lane, which makes three lanes to a block. None passes through an island or a shut gate.
- **Nobody is afloat without an exit that they can reach,** from the moment that they wade in. They
  get out only at that exit.
- **The beach takes everyone.** It can be reached from all of the water, and sends nobody on.
- **Swimmers choose the exit that gets them home soonest,** counting the swim, the climb and the
  walk. They choose as they wade in, when they're sent on, and when the exits change, and no swim to
  that exit is quicker than theirs. They can't foresee queues. That the walking times are the
  shortest is only tested.
- **The numbers walking, swimming and home add up to 3,000.** Those who have yet to leave the office
  count as walking, and those in a queue as swimming.
- Steps send a swimmer on just when the wait would be over four minutes of the city's time.
- Every coin is either in the purse or in something that's built, and nothing is bought on credit.

These are **only tested**:

- Everyone gets home in the end, without a panic, even while things are built and taken away at random.
- What the player builds is what swimmers are told about, and steps take one climber every half minute.
- Walkers take the quickest way, and use a footpath only upstream.
- The scores, and the figures and hints that the page shows.
- People are drawn where the rules put them, and never jump. Tests with a GPU find the lanes,
  swimmers, walkers, ribbons, steps, channels, footpaths, buildings, lamps and fireworks in the picture.

It has only been run on Chromium's software GPU, so its frame rate on a real one isn't known.

## The code

It's all in site/src. rules/ is the game, city/ is the map and its streets, scene/ draws, and page/
has the panels. world.stet runs the rules against real time, and app.stet is the page.

The page uses Stet's look, icons, toasts, tooltips, shortcuts, gestures and zoom buttons. It leaves
out extra/zoomable's frame, which magnifies finished markup, because the GPU draws the map afresh at
each zoom. The end of an evening is a plain panel and not a dialog, since a dialog would stop you
building.

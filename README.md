# Swim Home from Work

On a summer evening, 3,000 people leave the office, put their clothes in bright bags and float home
down the river. Your job is to get them home sooner, by building places where they can climb out. A
**flight** is one set of steps out of the water. You start with five flights and 12 coins.

Each bag has the color of the roofs that its owner is making for. The water is fast in midstream and
slow by the banks, so swimmers stay out as long as they dare, and then edge over to their steps. If
those are full, the swimmer is **sent on**, to later steps or to the beach and a long walk back. An
evening takes about four minutes, and its score is the average trip.

## Your first evening

    stet run

Open http://127.0.0.1:8080 in a browser that has WebGPU, in a window that's wider than it's tall.
The river runs from the gray offices on the left to the beach on the right.

1. Press P to pause. You've joined a Monday at 6:50 pm, with the Steps tool in hand. Each of your
   five flights has a lamp, and the two with a red cross are crowded.
2. The top bank has red, yellow and green roofs, and the bottom bank has violet, pink and orange.
   Point at the water's edge in front of the middle of the yellow ones. When the hint says "Build
   steps here for 2 coins.", click.
3. Do the same for the other five colors, which leaves you 0 coins. If the hint offers to take steps
   away, you're on one of the first five flights, so move along a little.
4. Press H to hurry. In about a minute, "Everyone's home" gives an average trip of around 66 min,
   which earns one star or two. With nothing built, it would have been 99 min and no star.
5. After the fireworks, Tuesday waits for you, with six more coins.

## Words used below

- A **tick** is a second of the city's time. At normal speed, 60 of them pass in a real second.
- The river is divided across into **lanes**, and along into **columns**, which count from 0 at the
  offices to 60 at the beach. The page doesn't show their numbers. A **stroke** takes a swimmer from
  one column to the next. Three columns make a **block**, which is 90 of the map's units.
- A **slipway** is one of the four ramps by the offices where people wade in.
- A **site** is a place where a flight can stand, which the Steps tool marks with a small dot.
- An **exit** is a flight or the beach. Your **works** are your flights, open channels and footpaths.

## Playing

| Key | Tool | How to use it |
|-|-|-|
| 1 | Steps, 2 coins | Click a bank. Dots show the water from which they could be reached, for four blocks back. Their lamp turns into a red square with a cross when the queue has one place left, or none. |
| 2 | Channel, 3 coins | Click a dry channel to let fast water into a district, and then build steps on the towpath beside it. |
| 3 | Footpath, 1 to 3 coins | Click both ends, at most 400 units apart. It leads back upstream, is three times as quick as a street, and can cross water. People take it to the river as well as home. |
| 4 | Follow | Click anyone to see who they are, and once they've waded in, the way that they mean to go. |

Click something again with its tool to take it away and get its coins back. Each of the first seven
evenings brings six more coins, which makes 64 in all, counting the ten in the first five flights.

Drag, scroll or pinch to look around. P pauses, H hurries, and Escape lets go of a footpath's first
end or of the person that you're following. Once the last swimmer is out, the rest of the evening
hurries by itself. To play by keyboard, Tab to the map. The arrow keys then move a crosshair, Enter
or Space clicks, Shift with an arrow moves the map, and + and - zoom. A held key acts only once,
unless it moves something.

A press acts on the map or on a panel, whichever it began on, and never on both. For half a second
after a click, a tap or a key closes or folds a panel, a question or a notice, the map ignores a
click or a tap in that place, so a double tap can't build what it was hiding.

### The week

The same people come back each evening. The days run from Monday to Friday, and then repeat.

| Day | How it differs from Monday | Minutes for one, two and three stars |
|-|-|-|
| Monday | This is an ordinary evening. | 80, 65, 50 |
| Tuesday, street party | Every second person, starting with the first, stays with friends in Dyers' Quarter, and they take its addresses in turn. That's their home for the evening, for their bag and the districts' times too. | 70, 55, 45 |
| Wednesday, low water | Steps on the river and its islands take one climber a minute. Those on a towpath still take one every half minute. | 85, 70, 50 |
| Thursday, high water | Wading in and every stroke take half as long, in channels too. Swimmers cross only one lane to a block, on the stroke that starts in column 0, 3, 6 and so on. Channels are entered and left as ever. The dots for new steps go all the way back past the slipways, since some of those are too far across. | 65, 55, 45 |
| Friday, early closing | Everyone is due to leave work after a third of their usual time past six, rounded down to a tick. | 75, 65, 55 |

The summer's first evening is joined at 6:50 pm. Every other one waits at six o'clock until you press
"Start the evening", which sets it going at normal speed. Pause and Hurry don't start it. Meanwhile
the map has tonight's water, and you can build, take away and look around. The panel with that
button is the **plan**, and a click on its heading folds it away.

### Scores and stars

An evening is **finished** the moment that its last person is home, and its score, stars and coins
count from then on. Each trip is timed from when that person was due to leave work.

An evening earns a star for each of its day's targets that it meets or beats, going by the nearest whole minute,
as the page shows it. A day holds the stars of its best evening, and only starting over takes one
away. Stars buy nothing. The evening that brings the fifteenth wins the summer, and play goes on.

### Another go

While an evening waits, a button in the plan such as "Try Monday again" brings back the last
finished evening, with its own number and rules. It waits at six, even if it's the summer's first.
Until you start it, "Go on to Tuesday" returns to the evening that was due. The button folds away
with the plan, leaves the works and the purse as they are, and saves nothing. There's no limit on goes.

It's still the same evening, so it has one score and brings no more coins. Only when the go is finished
does its score replace the earlier one, better or worse, unless that would cost the day a star. Then the
earlier score stands, and "Everyone's home" says so. That panel gives the go's own time and stars,
and compares it with the day's best as it stood when the go began. A go can bring the fifteenth
star. After its fireworks, the evening that was due waits again.

### Saving

The browser keeps your works, your purse and each finished evening's day and score. A tab saves all
of those whenever it builds, takes away or finishes an evening, even a go that leaves the score as it
was. Just opening a tab saves nothing.

- **A reload** never makes or loses a coin, a work, a star or a finished evening's score. It gives
  up an unfinished evening or go, and opens the one that's due, as if what's now built had stood
  since six. So a reload during the fireworks opens the next evening, with its new coins.
- **"Start over"** asks first. A yes erases whatever is saved, and gives a new player's summer.
- **Each tab plays on undisturbed,** but saves only if nothing is saved, or if what's saved is just
  what it opened or last saved itself. Otherwise it says once that the summer has changed in another
  tab, and says it again only if it has saved or started over since. After starting over, it saves
  again.
- **If the browser won't save,** the game goes on, and the page says so once.
- **If what's saved can't be read,** or couldn't have come from play, the page says so and starts a
  new summer, whose first save replaces it without asking. This notice and the two above stay until
  they're dismissed.
- **A summer from before there were days** has each finished evening counted as a Monday. So if it
  has any, Tuesday is next.

A summer couldn't have come from play if its works aren't for sale or stand twice, if they and the
purse don't add up to the coins that its evenings brought, if its days are out of order, or if a
score is quicker than that day's fast water could carry everyone down to their doors. That's about
18 minutes, but 14 on Tuesday and 9 on Thursday. Scores aren't replayed, so a made-up one above that
is believed.

The summer is in the browser's local storage, where a browser that's killed can lose the last
minute's changes. That has no lock, so two tabs that save within a few milliseconds can miss each
other.

## What's proved

These rules are proved for every day of the week, whatever the player builds or takes away, and
whenever they do it. Their times are the city's.

- **Nobody swims against the current.** Each stroke goes one column downstream, and crosses at most
  one lane. None passes through an island or a shut gate, and a channel is entered and left only at
  its two ends. Only an island or Thursday's rule keeps a swimmer from the river's next lane, and an
  open channel can always be entered.
- **Nobody is afloat without an exit that they can reach,** from the moment that they wade in at
  their slipway. They get out only at that exit.
- **The beach takes everyone.** It can be reached from all of the water, has no queue, and sends
  nobody on.
- **Swimmers choose the exit that gets them home soonest,** counting the swim, the climb and the
  walk. No other exit, lanes, streets or footpaths would be quicker. They choose as they wade in,
  when they're sent on, and when the player changes anything. They can't foresee queues, and one
  who's sent on can't choose the same steps again.
- **They get home exactly when they expected to,** plus their wait in a queue, unless they're sent
  on or the player changes something. Each stroke takes the time of the water that it starts in, or
  half of that on Thursday. The climb takes 70 seconds at steps and four minutes at the beach, and
  ends at that exit's own corner. From there they walk the quickest way to their door.
- **A flight takes one climber every half minute,** or one a minute on the river on Wednesday. No two
  people start up it any closer together, and nobody waits while it's free. A swimmer is sent on if
  their wait would be over four minutes, and never otherwise.
- **Everyone takes the quickest walk to their own slipway,** by streets and footpaths. Walkers think
  again at each corner, on the way to the river as on the way home.
- **People plan their way by what's standing now.** A footpath is walked only upstream. Building
  moves nobody, so whoever is on a footpath, in a channel or in a queue when it's taken away isn't
  turned out of it.
- **Everyone gets home,** without a panic, once the player stops changing things.
- **The numbers walking, swimming and home add up to 3,000.** Those who have yet to leave the office
  count as walking, and those in a queue as swimming.

These parts of "Playing" are proved too.

- Every coin is in the purse or in a work, nothing is bought on credit, and only an evening's six
  add to the total, up to 64. Each work costs one to three coins, and no footpath is too long.
- An evening starts afresh, keeps its own day's rules and habits to the end, and is scored as that
  day. The next takes the next day.
- Each evening that should wait does, and neither time, building nor following someone starts it.
- Scores and stars are worked out as described, no star is lost, and a summer is won only once.
- Another go is begun or left only while an evening waits, and changes no work, coin or score, but
  for replacing its own evening's score as described.
- A summer that's written out reads back the same, and goes on from its first unfinished evening,
  with each finished one counted once. It's erased only after a yes.
- A tab doesn't save over another's summer, unless that's saved between its looking and its writing.

## What's checked as it runs

The proofs rest on three rules that are checked each time, and that panic if they're broken.

- Whenever walks are worked out, every corner has to be within four hours' walk of the goal. A test
  tries every pair of corners on this map.
- An evening's score has to be one that a saved summer may have. A test finds no street or water
  that's quick enough to break that.
- Steps have to be built at one of the map's sites, which are all that a click offers.

## What's only tested

The proofs don't check the map, the drawing or the page's controls.

- **The map** is tested for which water is fast or slow, how long streets and footpaths take to walk,
  and that each site's corner is beside its water.
- **The week** is tested for its order, its targets, which is next, and each guest's address. Two
  cities are scored on all five days, and the example above is played.
- **Building** is tested for each price, that every footpath within the limit is for sale, and that
  random changes in the rush hour don't panic.
- **Saving** is tested for when the page saves, what it opens or refuses, that a tab remembers which
  save is its own, the three notices, and what a yes or a no to "Start over" does.
- **The controls and the words** on every panel are only tested. That includes the speeds, the plan's
  buttons, held keys, the half second, and that a press on the map doesn't also start the evening. A
  click builds what it points at, and nothing through a panel or on a blank screen, and the keyboard
  can do the same.
- **The fit** is tested with touch and a mouse, in Chromium's own fonts. From 320 by 568 and 568 by
  320 up, every panel is inside the window and clear of the others, and no button covers a panel's
  words. Notices and the question float over the panels. With the whole city showing, from 1020 by
  640 up, each district's label is whole, and clear of the panels that are always up.
- **The picture** is tested for the water, people, works, scenery and each day's look, and for both
  kinds of dots. People are drawn where the rules put them, and never jump. A swimmer, even in a
  queue, is never drawn going upstream, through a shut gate, or out of the water between wading in
  and climbing out.

The game hasn't been tried on a real phone, only with Chromium's emulated touch. It has only been run
on Chromium's software GPU, so its frame rate on a real one isn't known. There, the party and the two
waters make no difference to a frame's time that could be measured by hand.

## The code

The code is in site/src, where app.stet is the page. Check it with `stet prove` and `stet test`.

- rules/ is the game. Its moves.stet, turns.stet and homecoming.stet never run, and state what's
  proved. The other claims are beside their code.
- city/ is the map, world/ plays the rules against real time, scene/ draws, and page/ has the panels.
- app_tests/ tests the whole page, with a file to each subject.

A saved summer (rules/progress.stet) names corners and sites, so saved/ records the map with its
types, and `stet check` compares any change with that.

The page uses Stet's look, icons, dialog, toasts, tooltips, shortcuts, gestures and zoom buttons. It
leaves out extra/zoomable's frame, which magnifies finished markup, because the GPU draws the map
afresh at each zoom, and storage.slot, which would make each tab follow the others. The plan and the
end of an evening are plain panels and not dialogs, since a dialog would stop you building. The
week's stars are a list of five and not an extra/data_table, as there's nothing to sort or search.

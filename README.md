# Swim Home from Work

On a summer evening, three thousand people leave the office, put their clothes in bright bags and
float home down the river. Each bag has the color of the roofs that its owner is making for. The
water is fast in midstream and slow by the banks, so swimmers stay out as long as they dare, and
then edge over to their steps. If those are full, the current carries them on, trailing a long
ribbon, to the next steps or to the beach and a long walk back. The sun sets, the bags light up, and
each house glows as its people come in.

    stet run    # serves it at http://127.0.0.1:8080, for a browser that has WebGPU

## What you can do

Get the city home sooner. An evening takes about four minutes, and its score is the average trip.
The same people come back the next evening, and each of the first seven brings you six more coins.

| Key | Tool | |
|-|-|-|
| 1 | Steps, 2 coins | Click a bank. Dots show the water from which they could be reached. Their lamp turns into a red square with a cross when the queue has one place left, or none. |
| 2 | Channel, 3 coins | Click a dry channel to let fast water into a district, and then build steps on its towpath. |
| 3 | Footpath, 1 to 3 coins | Click both ends. It's at most 400 units long, where a block is 90. It leads back upstream, is three times as quick as a street, and can cross water. People take it to the river as well as home. |
| 4 | Follow | Click anyone to see who they are, and once they've waded in, the way that they mean to go. |

Click something again with its tool to take it away and get its coins back. Drag, scroll or pinch to
look around. P pauses, H hurries, and Escape lets go. Each acts once, however long it's held. Once
the last swimmer is out, the rest of the evening hurries by itself.

One press acts on the map or on a panel, whichever it began on, and never on both. For half a second
after a press closes or folds a panel, a question or a notice, a click or tap where it stood does
nothing to the map, so a double tap can't build what it was hiding. That goes for a key's press too.
Elsewhere, and afterwards, the map answers as ever.

With a keyboard, Tab to the map. The arrow keys then move a crosshair, and Enter or Space clicks.
Shift with an arrow moves the map, and + and - zoom.

## The week

The days run from Monday to Friday, and then repeat. Each differs from Monday only as given here.

| Day | What's different | Minutes for one, two and three stars |
|-|-|-|
| Monday | Nothing. | 80, 65, 50 |
| Tuesday, street party | Every second person, starting with the first, stays with friends in Dyers' Quarter, and they take its addresses in turn. That's their home for the evening, for their bag and the districts' times too. | 70, 55, 45 |
| Wednesday, low water | Steps on the river and its islands take one climber a minute. Those on a towpath still take one every half minute. | 85, 70, 50 |
| Thursday, high water | Wading in and every stroke take half as long, in channels too. Swimmers cross only one lane to a block, on the stroke that starts in column 0, 3, 6 and so on. Channels are entered and left as ever. | 65, 55, 45 |
| Friday, early closing | Everyone is due to leave work after a third of their usual time past six, rounded down to a tick. | 75, 65, 55 |

- An evening earns a star for each target that it meets or beats, going by the whole minutes that
  the page shows. A day holds the stars of its best evening. Stars buy nothing.
- The evening that brings the fifteenth star wins the summer, and play goes on.
- Every evening but the summer's first waits at six o'clock until you press "Start the evening",
  which sets it going at normal speed. Pause and Hurry don't start it. Meanwhile the map has
  tonight's water, and you can build, take away and look around. A click on the panel's heading
  folds it away from the map.
- Stars and bests count an evening from the moment that its last person is home.
- On Thursday the dots for new steps go all the way back past the slipways, since some of those are
  too far across. On other days they go back four blocks.

## Another go

- While an evening waits, "Try Monday again" brings back the last finished evening, whatever its
  day was. It has its own number and rules, and waits at six, even if it's the summer's first. The
  works and the purse stay as they are. Until it's started, "Go on to Tuesday" returns to the
  evening that was due. The button folds away with the panel, and pressing it saves nothing.
- It's still the same evening, so it has one score, and brings no more coins. The earlier score
  stands until the new go's last person is home. Then the new one takes its place, better or worse.
- **The exception is a go that would cost its day a star.** Then the earlier score goes on standing,
  and "Everyone's home" says so. That's because a day's stars are just those of its best evening,
  and only starting over may take one away.
- "Everyone's home" gives the go's own time and stars, and compares it with the day's best as it
  stood when the go began. It can bring the fifteenth star.
- After the fireworks, the evening that was due waits again. There's no limit on goes.
- A reload gives up an unfinished go, and opens the evening that was due, with what's now built.
  A go that's finished is saved as any evening is, even if it leaves the score as it was.

## Your summer is kept

- The browser keeps what's built, the purse and every evening's day and score, from the moment that
  they change. A reload never makes or loses a coin, a work, a star or a finished evening's score.
- After a reload, an evening that has no score starts again, with what was standing there from six
  o'clock. The first evening is joined at 6:50 pm, and later ones wait at six.
- An evening is finished as soon as its last person is home, so a reload during the fireworks opens
  the next, with that score and the new coins.
- In a summer that was saved before there were days, every finished evening counts as a Monday. So
  if it has any, Tuesday is next.
- "Start over" asks first, and then gives the summer that a new player gets.
- If what's saved can't be read, or couldn't have come from play, the page says so and starts a new
  summer. If the browser won't save, the game goes on, and the page says so once. Both notices stay
  until they're dismissed.
- Each tab plays on undisturbed. It saves its whole summer when it builds, takes away or finishes an
  evening, but only if nothing is saved, or if what's saved is just what it opened or last saved
  itself. Just opening a tab saves nothing.
- Otherwise the tab plays on without saving, and says once that the summer has changed in another
  tab. That stays until it's dismissed, and comes again only if the tab has saved or started over
  since. A yes to "Start over" erases whatever is saved, and that tab then saves again.

A saved summer is refused if its works aren't for sale or stand twice, if they and the purse don't
add up to the coins that its evenings brought, if its days are out of order, or if a score is
quicker than that day's fast water could carry everyone down to their doors. That's about 18
minutes, but 14 on Tuesday and 9 on Thursday. Scores aren't replayed, so a made-up one above that is
believed. It's kept in the browser's local storage, where a browser that's killed can lose the last
minute's changes. That has no lock, so two tabs that save within a few milliseconds can miss each
other.

## The rules

A tick is a second of the city's time, and the times below are the city's.

These are **proved** for every day of the week, whatever the player builds or takes away, and
whenever they do it.

- **Nobody swims against the current.** Each stroke goes one column downstream, and crosses at most
  one lane, which makes three lanes to a block. On Thursday only a block's first stroke crosses.
  None passes through an island or a shut gate, and a channel is entered and left only at its two
  ends. Only an island or Thursday's rule keeps a swimmer from the river's next lane, and an open
  channel can always be entered.
- **Nobody is afloat without an exit that they can reach,** from the moment that they wade in at
  their slipway. They get out only at that exit.
- **The beach takes everyone.** It can be reached from all of the water, has no queue, and sends
  nobody on.
- **Swimmers choose the exit that gets them home soonest,** counting the swim, the climb and the
  walk. They choose as they wade in, when they're sent on, and when the player changes anything. No
  other exit, lanes, streets or footpaths would be quicker. They can't foresee queues, and one who's
  sent on can't choose the same steps again.
- **They get home exactly when they expected to,** plus their wait in a queue, unless they're
  sent on or the player changes something. Each stroke takes the time of the water that it starts
  in, or half of that on Thursday. The climb takes 70 seconds at steps and four minutes at the
  beach, and ends at that exit's own corner. From there they walk the quickest way to their door.
- **Steps take one climber every half minute,** or one a minute on the river on Wednesday. No two
  people start up one flight any closer together, and nobody waits for steps that are free. A
  swimmer is sent on if their wait would be over four minutes, and never otherwise.
- **Everyone takes the quickest walk to their own slipway,** by streets and footpaths. Walkers think
  again at each corner, on the way to the river as on the way home.
- **People plan their way by what's standing now.** A footpath is walked only upstream. Building
  moves nobody, so whoever is already on a footpath, in a channel or in a queue when it's taken away
  isn't turned out of it.
- **Everyone gets home,** without a panic, once the player stops changing things.
- **The numbers walking, swimming and home add up to 3,000.** Those who have yet to leave the office
  count as walking, and those in a queue as swimming.
- An evening is scored only when everyone is home, and its score is their average trip, counted from
  when each was due to leave work. The next then starts afresh, with the same people.
- **An evening is played by its own day's rules from start to finish,** and is scored as that day.
  A new evening takes the next day, and another go keeps the same one. On Tuesday every second
  person is bound for Dyers' Quarter. On Friday everyone is due to leave after a third of their
  usual time. Otherwise people keep their usual habits.
- **However often it's tried, an evening is counted once, and brings its coins once.** The player
  can switch between another go and the evening that's due only while one waits. Switching starts
  afresh at six, and changes no work, coin or score. When the go's last person is home, its score
  replaces the earlier one, unless that would cost the day a star. No other score changes.
- **Each day has the stars of its best finished evening.** An evening has a star for each
  target that its time, to the nearest minute, meets or beats. No later evening, no further go and
  no building takes one away, and a summer that has all 15 isn't won again.
- **Each evening after the first waits at six,** also after a reload, and so does another go.
  Time passing doesn't start it, at any speed, and nor does building, taking away or following
  someone. That a press on the map doesn't also work "Start the evening" is only tested.
- Every coin is either in the purse or in something that's built, and nothing is bought on credit.
  Building makes no coins, and each evening brings six until there are 64 in all.
- A footpath is at most 400 units long, and nothing costs less than one coin or more than three.
- **A summer that's written out and read back has the same works, purse, days and scores,** and goes
  on from its first unfinished evening. An evening whose last person is home is counted once, with
  its score and its coins, whether or not the next had started.
- **A tab doesn't save over another tab's summer.** It writes only when it has just found that
  nothing is saved, or that what's saved is what it opened or last saved itself. What it opened may
  be a save that it couldn't read, and that's replaced without asking. That the page holds on to
  that knowledge from one save to the next is only tested, and the proof doesn't cover another tab's
  save in the instant between looking and writing.
- The page deletes the saved summer only after a yes. That saying no to "Start over" leaves it
  unchanged is only tested.

Three rules are **checked at run time**, and panic if they're broken. The proofs rest on them.

- Whenever walks are worked out, every corner has to be within four hours' walk of the goal. A test
  tries every pair of corners on this map.
- An evening's score has to be one that a saved summer may have. A test finds no street or water
  that's quick enough to break that.
- Steps have to be built at one of the map's sites, which are all that a click offers.

The proofs don't check the map, the drawing or the page's controls. These are **only tested**:

- The map: which water is fast or slow, how long a street or a footpath takes to walk, and that each
  site's corner is beside its water.
- The order of the days, each day's targets and which is next, which address each guest takes, and
  that the fifteenth star is announced. Two cities' scores are checked on all five days.
- That "Start the evening" starts it at normal speed, and that the plan folds and works by keyboard.
- That the button for another go brings the evening that it names, with its own number, and what
  "Everyone's home" then says.
- Just what each thing costs, and that every footpath within the limit is for sale.
- That the page saves when it should and only then, and opens what it saved, with one tab or two.
  That an impossible summer is refused, that an older one opens as Mondays, the three notices, and
  what "Start over" gives.
- That building doesn't panic, with things built and taken away at random in the rush hour.
- That a click builds what it points at, and nothing through a panel or on a blank screen. That the
  keyboard can do the same, that a held key acts once unless it moves something, and that the page
  runs the clock at the right speed.
- That a press that begins on the map works no button and folds no panel, and that one that begins
  on a panel does nothing to the map. The half second in which the map ignores the place of
  something that's been closed or folded.
- The figures and hints that the page shows, what someone's card says, the way that's dotted
  ahead of them, and the dots for new steps.
- The fit, with touch and with a mouse, in Chromium's own fonts. From 320 by 568 and 568 by 320 up,
  every panel is inside the window and clear of the others, and no button covers a panel's words.
  Notices and the question float over the panels. With the whole city showing, in a window of 1020
  by 640 or more, each district's label is whole, and clear of the panels that are always up.
- People are drawn where the rules put them, and never jump. A swimmer, even in a queue, is never
  drawn going upstream, or through a shut gate, or out of the water between wading in and climbing
  out. Tests with a GPU find the lanes, swimmers, walkers, ribbons, steps, channels, footpaths,
  buildings, lamps, fireworks, party, low water and high water in the picture.

It has only been run on Chromium's software GPU, so its frame rate on a real one isn't known. There,
the party and the two waters make no difference to a frame's time that could be measured by hand.

## The code

It's all in site/src. rules/ is the game, city/ is the map and its streets, scene/ draws, and page/
has the panels. world.stet runs the rules against real time, and app.stet is the page. In rules/,
moves.stet, turns.stet and homecoming.stet never run: they state what the game is proved to do.
The other claims are beside the code, in rules/, city/walking.stet, world.stet, page/keeping.stet
and app.stet. page/presses.stet keeps presses on the map apart from presses on the panels.

rules/week.stet has the days, and rules/scores.stet the stars, which are worked out from the scores.
rules/progress.stet has what's saved, and page/keeping.stet stores it. A saved summer names corners
and sites, so saved/ records the map with its types, and `stet check` compares any change with that.

The page uses Stet's look, icons, dialog, toasts, tooltips, shortcuts, gestures and zoom buttons. It
leaves out extra/zoomable's frame, which magnifies finished markup, because the GPU draws the map
afresh at each zoom, and storage.slot, which would make each tab follow the others. The plan and the
end of an evening are plain panels and not dialogs, since a dialog would stop you building. The
week's stars are a list of five and not an extra/data_table, as there's nothing to sort or search.

# Reviews

## 2027-01-08, at d3be37f

I played the served page in Chromium, on its software GPU, with a mouse, keys and emulated touch.

- A separate model of README.md's rules, given only the map and the people, got the page's exact
  score and number sent on for 15 random cities, three on each day. Five were another go.
- Some 4,300 random clicks, keys and presses, over a dozen evenings, brought no panic. The headcount
  and the coins always added up, and no star was lost.
- I also tried reloads, two tabs, a damaged save, blocked storage, pinching, doing things twice, and
  some 70 window sizes.

I found no fault in the rules, scores, coins or stars. The three bugs are all in the page.

### Bugs

1. **On a touch screen, the panels don't fit, and on a narrow phone Hurry is nearly off the screen.**
   - Input: open the page at 360 by 640 with touch. In a test, that's `tab.add_touch_screen()` before
     `tab.visit("/")`.
   - Right: README.md says that the panels fit the window, and that from 1020 by 640 up none that's
     always up covers a district's label. The tickets ask that the plan and its buttons fit a phone.
   - Seen: the toolbar ends at x = 395. Hurry is at 346 to 390, so its icon is off the screen, and a
     swipe doesn't bring it in. A blank strip of 14 pixels is left to tap, and a phone has no H key.
     The toolbar also runs off at widths of 320, 375, 390 and 393.
   - Also seen with touch: while Wednesday waits at 844 by 390, 667 by 375 or 568 by 320, "Start the
     evening" covers the top of the plan's first line, and "Try Tuesday again" overlaps the
     three-star target. On phones either way up, "Everyone's home" overlaps the hint. At 1020 by
     640, the toolbar covers the bottom of Rosemarket's label.

2. **A double tap on "Start the evening" builds or takes away steps that the panel was hiding.**
   - Input: at 390 by 844, while Tuesday waits with 18 coins and Steps in hand, tap the middle of
     "Start the evening" twice, 0.1 s apart.
   - Right: the evening starts, and nothing else changes. README.md says that a click builds what it
     points at, and nothing through a panel.
   - Seen: the evening starts, steps are built at column 50, lane 10, the purse falls to 16, and
     that's saved. If those steps stood already, they're taken away, also with 0.25 s between taps.
     Nothing is said. It built steps at 12 of 13 phone sizes.
   - The same happens with a double click on "Yes, start over" at 1366 by 768, which leaves the new
     summer 10 coins and not 12, and on "No, keep playing" at 390 by 800, which should change nothing
     and costs 2 coins.

3. **Holding P flips between paused and playing.**
   - Input: hold P down until the key repeats.
   - Right: README.md says that P pauses. Enter on the map acts once however long it's held.
   - Seen: each repeat switches Pause on or off, so the game may be running when the key comes up.

### For the owner to decide

README.md gives each of these as a rule, so they aren't counted as bugs.

- **A forgotten tab can wipe out a won summer, without a click.** Leave a first evening unfinished
  in one tab, and reach 15 stars in another. Go back to the first, and let its evening run out. The
  saved summer is now that one evening, and a reload of the second tab shows 0 stars. Nothing asks
  or warns. Should a tab ask before it saves over a summer that it didn't load?
- **A save that can't be read is gone for good a few minutes later.** The page says that it's
  starting a new summer. That first evening runs by itself, and its end saves over the old text. I
  lost a 15-star summer that lacked only its last brace. Should a copy be kept?
- **A go that would cost a star doesn't replace the earlier score,** though the ticket says that the
  new score takes its place. With the first five flights, another go at a Monday of 4,000 ticks
  scores 5,936, and 4,000 stays. If that Monday was 5,000, which has no star, 5,936 replaces it, and
  the day's best goes from 83 min to 99. Is that the rule that you want?

## 2027-01-08, at f81d22f

This looks where the review above didn't. The code hasn't changed since, so its three bugs stand. I
played the built page in Chromium, on its software GPU, with a mouse, keys and emulated touch.

- **The summer can be won.** A search found a three-star city for each day, within the 64 coins. As
  a new player I built them by clicking, and won on evening 12. Monday to Friday scored 3,021,
  2,704, 3,026, 2,728 and 3,319, just as in a native build. Rebuilding any one flight of those
  cities changes no score.
- I opened 28 made-up saves, with impossible works, bad numbers, unknown versions or 3,000 evenings.
  Each opened, or was refused with the notice, and none panicked.
- On all five days, I followed where 600 people are drawn while things were built and taken away at
  random. Nobody jumped, swam upstream or swam on land.
- I also tried a real crash of the GPU's process, leaving the page and coming back, windows from 1 by
  1 to 7680 by 2160, keys while "Start over" asks, a drag that ends on a panel, and whether a double
  tap on "Start over" can land on its yes. Memory stayed level over five evenings.

I found one new bug. It's in the page, and not in the rules.

### Bugs

1. **One tap on the map can start an evening that's waiting.**
   - Input: at 844 by 390 with touch, while Tuesday waits with 18 coins, tap Footpath. Tap the map at
     (350, 140), wait a second, and tap it at (290, 200). That's on Minster Island's south side,
     15 pixels clear of the plan. It happens in a test too, with `tab.add_touch_screen()`,
     `tab.finger_down` and `tab.finger_up`.
   - Right: the footpath is built, and Tuesday goes on waiting at 6:00 pm. README.md says that an
     evening waits until you press "Start the evening", and calls it **proved** that no click on the
     map starts it.
   - Seen: the footpath is built, and the evening starts. The plan goes, and "Try Monday again" goes
     with it. Only a reload before Tuesday ends brings back the chance of another go at Monday.
   - It happens all along the strip of map above that button, about 20 pixels deep, even if the
     footpath isn't built. A tap at (150, 200) folds the plan instead. It also started the evening at
     360 by 640, 667 by 375, 852 by 393, 768 by 1024 and 820 by 1180, but not at 375 by 667, 390 by
     844, 412 by 915 or 1024 by 768.
   - The plan is seen to move between the two taps, by 16 to 34 pixels. With a mouse at 880 by 700,
     it moves 34 pixels when you point at a bank.

### For the owner to decide

- **A tap on a phone builds without showing the dots or the price.** At 390 by 844, hold a finger on
  a bank while Thursday waits. No dots come, the hint doesn't change, and lifting it builds. Those
  dots are how the map shows that a slipway is too far across. Should a phone have a way to see them?
- **The keyboard builds through a panel, where the mouse doesn't.** At 390 by 844, while Tuesday
  waits, Tab to the map, and press Right 5 times, Down 21 times and Enter. Steps are bought at column
  54, lane 13, hidden under the plan. The hint does say so first. Should Enter be refused there?
- **Refusals pile up over the map.** With no coins, each tap on a bank adds another "That takes 2
  coins" for five seconds. At 390 by 844, four of them cover a third of the screen's height. The
  notice that the summer isn't being saved covers "Try Monday again" until it's dismissed.

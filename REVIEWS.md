# Reviews

## 2027-01-09, after "Send a friend my game" (52ca1a2)

**No bug was found.** The page was built and played in Chromium, with mouse, key and touch events. No other browser or real phone was tried, and nobody listened to the sound.

### What was tried

- **Every cave,** the twelve and all 2,997 wild ones, in a separate model of the rules. Each par is the fewest rains, cracks are numbered from the left, and a fork's odd unit goes left. The wild caves all differ, the bats matter in each, and random presses win less than one game in five in each.
- **About 3,300 random steps in two tabs,** on a desktop and a phone's screen: rains, forecasts, hints, Undo, Restart, good and bad links, Copy game, Caves, Next cave and reloads. The figures, notices, address and saved progress matched that model after every step.
- **750 quick presses that interrupt falling rains,** in 25 games that came by links. Each that was then copied opened in a new browser with the same stones and figures.
- **Odd links,** such as a full stop at the end, `%ff`, a wide digit, two `rains`, a fragment and 8,000 rains. The last opened in 1.1 s.
- **Doing things twice or at a bad time:** double presses on clouds, Undo, Next cave and each of the twelve in Caves, a held Enter, keys in a dialog or while a cave is made, Back and Forward, a frozen tab, a refused clipboard, and storage that's blocked, full or damaged.

### For the owner to decide

README.md allows each of these, so none is counted as a bug. All were seen. The worst is first.

1. **One press on a friend's game loses your own for good.** In Deep 42, rain 1, 1, 1, 1, 2, 4, 4, which is one rain from a star. Open `?wild=deep-42&rains=11`, and press Restart and then Undo. You get the friend's two rains, and your seven are gone, even by the plain link. A rain or Undo replaces them too. The page does warn "Playing on replaces your own rains here.", but Restart may not sound like playing on, and nothing there says how to get back to your own game. Should your rains be recoverable?
2. **A friend's win can become your star, without a rain of your own.** With nothing saved, open `?wild=shallow-7&rains=11112`, and press Restart and then Undo. A perfect record of 5 rains is saved, and no control clears a record.
3. **After one failed save, a tab can stay unable to save.** Make saves fail, and rain 1, 1, 1, 1 in Shallow 7. Let saves work again, rain in Deep 42 in a second tab, and win Shallow 7 with 2 in the first. It says that it couldn't save, though storage now works, and a reload loses the rains and the star.
4. **Damage to one cave's save resets every cave, without a word.** Set "progress" to `{"current":"ladder","moves":{"ladder":[0,"x"]},"best":{"first-drip":3}}`, and reload. The page opens as new, without First Drip's star. The next save, even from opening a link, moves the old text to "progress.unread", which a player can't reach from the page.
5. **Two tabs that save at the same instant lose a rain, even in different caves.** With timers pressing a cloud in Deep 42 and in Abyss 999 together, one of the two rains was lost in 10 tries of 10. A person is unlikely to manage that timing.

## 2027-01-09, a second look (e7c2bf8)

**One small bug was found,** which loses nothing. This review looked where the first didn't: the focus, other screens and inputs, the twelve's hints and lessons, and long use. It used the released page in Chromium. No other browser, real phone or screen reader was tried, and nobody listened to the sound.

### The bug

1. **Enter doesn't go on after a win that came while a dialog was open.**
   - **Input:** With nothing saved and motion not reduced, press the keys 1, 1, 1 in First Drip, and press C while the last rain is falling. Wait five seconds, press Escape, and then Enter.
   - **Right answer:** Turning Water opens, as it does without the C and Escape. README.md says of a win, "Enter goes on to the next cave."
   - **What it did:** It showed "The stones have met", and Enter did nothing, in every try. How to play (the key ?) does the same. Next cave is still shown, but doesn't have the focus.

### What was tried

- **720 positions in the twelve,** with the page's hints, mineral figures, bats and spoken description checked against a separate model. All matched. The lessons' counts of rains are true, and the twelve's opening pictures were looked over.
- **Hints chosen to be slow,** from 400 random games in each of the twelve. The slowest took 0.2 s, and 1.1 s with the processor slowed six times.
- **Screens** from 320 by 256 to 1280 by 800, phones on their sides, large text, forced colors, and a change of pixel ratio.
- **Inputs:** a pen, a broad finger at a cloud's edge, a drag, a long press, two fingers, the number pad, Caps Lock, Ctrl and Alt, other keyboard layouts, and 18 odd cave numbers.
- **The focus:** on cloud 5 when a cave of three cracks is entered, on a button that becomes disabled, and on a win from Caves or another tab.
- **Long use and failures:** 120 wild caves in one tab, which added 2 MB and no workers or drawing loops; closing the browser during a winning rain; storage that's really full and then freed; and a worker's file that's missing, cut short or stalled.
- **Sound,** by the notes sent to the browser: turned off, after a reload, and after a stalled frame.

### For the owner to decide

No rule forbids these, so none is counted as a bug. All were seen. The worst is first, and the five above still stand.

1. **On a phone, Hint can seem to do nothing.** At 360 by 640, rain 3 in Parting Ways, and tap Hint. "This cave can't be won from here. Undo 1 rain." is wholly below the screen's edge, the page doesn't scroll, and nothing in sight says that the game is lost. It's the same at 375 by 667 and 390 by 664. At 360 by 640, "The bats are shut in" is out of sight too. Should the news be brought into view?
2. **A stalled download holds up a wild cave.** With the worker's file held back, "Making Deep 42…" was still showing after a minute, until the file came. When that file is missing, the page makes the cave itself in under a second.
3. **The page works only at the top of a site.** Served from a folder, as in /dist/, it says only "This page did not load fully." That's Stet's default, but README.md doesn't mention it.
4. **Some keyboards lose shortcuts.** With a Russian layout the U key doesn't undo, and with a French one the digits need Shift.
5. **The spoken description leaves out the bats.** It gives the cracks and stones, but not the roost, the mouth or which stones the way out passes. A player who can't see the picture learns of the danger only one rain ahead, from a forecast.

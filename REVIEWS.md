# Reviews

## 2027-01-09, after "Send a friend my game" (52ca1a2)

**No bug was found.** The page was built and played in Chromium, with mouse, key and touch events. No other browser or real phone was tried, and nobody listened to the sound.

### What was tried

- **Every cave,** the twelve and all 2,997 wild ones, in a separate model of the rules. Each par is the fewest rains, cracks are numbered from the left, and a fork's odd unit goes left. The wild caves all differ, the bats matter in each, and random presses win less than one game in five in each.
- **About 3,300 random steps in two tabs,** on a desktop and a phone's screen: rains, forecasts, hints, Undo, Restart, good and bad links, Copy game, Caves, Next cave and reloads. The figures, notices, address and saved progress matched that model after every step.
- **750 quick presses that interrupt falling rains,** in 25 games that came by links. Each that was then copied opened in a new browser with the same stones and figures.
- **Odd links,** such as a full stop at the end, `%ff`, a wide digit, two `rains`, a fragment and 8,000 rains. The last opened in 1.1 s.
- **Doing things twice or at a bad time:** double presses on clouds, Undo, Next cave and each of the twelve in Caves, a held Enter, keys in a dialog or while a cave is made, Back and Forward, a frozen tab, a refused clipboard, and storage that's blocked, full or damaged.

### For the owner to decide

README.md allows each of these, so none is counted as a bug. All were seen. The worst is first.

1. **One press on a friend's game loses your own for good.** In Deep 42, rain 1, 1, 1, 1, 2, 4, 4, which is one rain from a star. Open `?wild=deep-42&rains=11`, and press Restart and then Undo. You get the friend's two rains, and your seven are gone, even by the plain link. A rain or Undo replaces them too. The page does warn "Playing on replaces your own rains here.", but Restart may not sound like playing on, and nothing there says how to get back to your own game. Should your rains be recoverable?
2. **A friend's win can become your star, without a rain of your own.** With nothing saved, open `?wild=shallow-7&rains=11112`, and press Restart and then Undo. A perfect record of 5 rains is saved, and no control clears a record.
3. **After one failed save, a tab can stay unable to save.** Make saves fail, and rain 1, 1, 1, 1 in Shallow 7. Let saves work again, rain in Deep 42 in a second tab, and win Shallow 7 with 2 in the first. It says that it couldn't save, though storage now works, and a reload loses the rains and the star.
4. **Damage to one cave's save resets every cave, without a word.** Set "progress" to `{"current":"ladder","moves":{"ladder":[0,"x"]},"best":{"first-drip":3}}`, and reload. The page opens as new, without First Drip's star. The next save, even from opening a link, moves the old text to "progress.unread", which a player can't reach from the page.
5. **Two tabs that save at the same instant lose a rain, even in different caves.** With timers pressing a cloud in Deep 42 and in Abyss 999 together, one of the two rains was lost in 10 tries of 10. A person is unlikely to manage that timing.

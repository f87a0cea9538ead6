# When the Stones Meet

This is a slow puzzle that you play in a browser. Each move sends a thousand years of rain down a crack, where it grows the spikes that it drips from and the mounds beneath them. You win by making a column of every golden spike and its mound, while leaving the bats a way out. There are twelve caves to learn in, and 2,997 wild ones that you can send to a friend.

## Start it, and win the first cave

You need Stet, and Node 22.15 or later. Run this in the project's folder, and open the address that it prints.

    stet run --watch

The page opens in First Drip. Point at the cloud over crack 1, and it says "Crack 1 brings 3 units: 2 for the stones, and 1 for the river." Now press that cloud three times, or the key 1. On a touch screen, tap it once to look, and three more times to rain. When the last rain ends, the page says:

> The stones have met
>
> It took 3,000 years, and the bats fly free. It can't be done sooner.

That's the fewest rains possible, which is called the cave's *par*, so it earns a star. Press Enter for the next cave. If you get stuck, Undo (U) takes back any number of rains, Restart (R) takes back all, and Hint (H) names the next rain or says how far to go back. The keys 1 to 5 rain, C opens Caves, and ? opens How to play.

## What's proved, and what's only tested

Stet's prover shows that these hold for any cave and any rains. It shows that the answers are right, but not that an answer always comes.

- **No mineral is lost or invented.** Each unit is deposited or reaches the river, by the rules below, and a forecast has the same amounts as its rain. Stone never shrinks.
- **The bats are judged fairly.** Their way is found whenever open cells make one, and a forecast warns exactly when its rain would close it. A game is won exactly when every golden column is whole and that way is open.
- **A hint is right.** It names the first rain of a quickest win. It says to undo only when the game is lost, and then by the fewest rains, provided that the cave can be won at all.
- **Undo is exact.** It takes back just the last rain, or gives back just the game that Restart dropped, unless another tab has played that cave since.
- **A save keeps your game.** It gives the same game back, and changes no other cave's rains or record. Only rains that win set a record, and a slower win never replaces a better one. This is proved of one tab's copy of the progress.
- **A link's rains give the same game that was copied,** in a cave of up to nine cracks. That game isn't saved until the visitor rains on it.
- **A wild cave can be won in its par, and no sooner.** This is checked on every call, since the proved solver plays each cave before it's given out.

The rest is only tested.

- **The caves are tested** for being read rightly from their maps, and the twelve for their pars, on which their stars rest. A second, plain version of the rules is compared with the game in every position that a player can reach in the twelve and in some wild ones. A fork's odd unit going left is only tested too.
- **Making a wild cave is tested** for always ending, always giving the same cave, and giving a real puzzle.
- **The page is tested** for what each button, key, tap and link does, for its words, figures, picture and notes, and for fitting a small window.
- **The browser's part is tested,** which means keeping the progress in storage, sharing it between tabs, and passing a link through the clipboard and the address. So is the rule that only a move changes saved rains and records. [Limits](#limits) says when rains or records can be lost.

Stet's pages are experimental, and this one has been tried only in Chromium. Nobody has tried it on a real phone or with a screen reader, or checked its sound by ear.

## The rules

### Water, stone and bats

- Each crack's rain carries a fixed, whole number of mineral units, shown as grains in its cloud.
- A spike keeps one unit of each rain that reaches it, which adds a cell to the spike and a cell to its mound. The rest overflows to a lower chamber. A rain ends where its last unit is kept, or else drains into the river at the bottom.
- A spike that meets its mound is a column. It keeps nothing, and turns the water into another channel. From the lowest chambers, water goes to the river either way.
- Water follows the cave as it stood when the rain began, so a new column diverts only later rains.
- A fork halves the units, and an odd one goes left. Streams that meet make one drip.
- Bats need open cells that share sides, all the way from their roost to the cave's mouth. Shutting them in stops play until it's undone, even if that rain finished the last golden column. Their drawn way is a shortest one.

### Playing

- **A mouse, a pen and the keys rain at one press.** Pointing at a cloud, or tabbing to it, shows its forecast, whose numbers are clear of all others. A forecast that would shut the bats in says so in the news, and over its cloud, clear of all grains and numbers.
- **A finger's first tap chooses a cloud,** and its forecast stays. A tap on the chosen cloud rains, even during another rain, and it stays chosen. A tap elsewhere on the picture, or entering a cave, leaves none chosen.
- **A Hint chooses the cloud that it names,** or none. If it wasn't a finger that asked, that choice goes when the hint does.
- **One cloud is forecast at a time.** A hint comes first, until a cloud is pointed at or tapped. Then comes the cloud that's pointed at, and then the chosen one. No forecast shows while a rain falls, so until that ends the chosen cloud only shines.
- **Undo takes back the last rain, even a falling one, or else a Restart.** It then brings back all the dropped rains, with a falling one as ended. That offer stands through hints and forecasts, and ends when this cave's rains change in any tab, when a cave is entered, or at a reload. A Restart with no rains to drop changes nothing.
- **A win never scrolls the page.** In a small window its news and Next cave are a bar along the foot, clear of the cave's mouth, and what's under the bar can be scrolled out. Enter goes on to the next cave. If Caves or How to play was open when the win came, it keeps the focus until it closes, and Next cave then gets it.
- **Next cave** leads through the twelve to Shallow 1, and from a wild cave to its depth's next number, or from 999 to 1. Wild caves don't count toward the twelve. A cave that's entered is in sight, even in a small window.
- **In a narrow window, a strip along the picture's foot repeats** a hint, a Restart's offer or "The bats are shut in", for as long as it stands. Of two, the newer shows. It moves nothing, and covers no cloud, spike's number or button. A screen reader hears it from the news alone, and only what's new there.
- **The spoken description ends with the bats' way out,** as in "The bats' way out passes D, C, A and B." Those are the stones that the drawn way passes between spike and mound, in order from the roost. It may pass "no stone", and with no way it's "The bats are shut in."
- **The picture comes back** if the browser resets its graphics.
- **With reduced motion a rain is over at once,** and its notes sound as one chord, with the power of a single note. Undo, a reload, a link's rains and another tab's are silent.

### Wild caves

The page makes a wild cave from a depth and a number from 1 to 999, as in "Deep 42". The same two always give the same cave, and it's played just like the twelve.

| Depth | Tiers of chambers | Cracks | Golden spikes | Par |
|-|-|-|-|-|
| Shallow | 2 | 3 | 2 | 4 to 6 |
| Deep | 3 | 4 | 3 | 7 to 9 |
| Abyss | 3 | 4 or 5 | 3 or 4 | 10 to 14 |

- **Each is a real puzzle.** It starts with the bats' way open. Ignoring the bats, the golden columns could be finished sooner than its par. No crack wins alone, and pressing clouds at random wins at most one game in five. Its channels don't cross or run under another spike's number, and a depth's first fifty caves all differ.
- **Caves has a wild section.** Choose a depth, and type a number or press Surprise me. That picks a cave that you've neither won nor have rains in, or any if none is left. The others are listed there, by depth and then number. A number is digits alone, and spaces around it or zeros before it don't matter.
- **While a cave is being made,** the page says so in place of the picture, and no key plays the cave that was left. Caves and How to play still work, and the latest choice wins. The cave opens within ten seconds even if the worker's download never ends, and a late download changes nothing.

### Saving, and several tabs

- **The browser keeps each cave's own rains and its record,** which is the fewest rains that have won it. Every rain, Undo and Restart in your own game is saved at once, even a rain that's still falling.
- **Entering a cave changes no rains and no record,** even by a link. It saves only which cave that was. The plain address opens the cave that was last entered or played, in any tab.
- **Tabs in one cave share one game,** and each shows what the others play. If undoing a Restart finds rains that this tab hadn't heard of yet, it shows them and changes nothing.
- **Damage is passed over.** Saved rains are played up to the first that can't be. A saved record below the par is ignored, until a real win replaces it.

### Links

- **The address names the wild cave,** as in `?wild=deep-42`, from the moment that it's asked for. In the twelve it names none. Changing caves adds no step for Back.
- **Copy link copies that plain link,** which opens the cave with the visitor's own rains. **Copy game adds your rains,** as in `?wild=deep-42&rains=112`, where each digit is a crack's number. A falling rain counts, and those taken back don't. Copy game is disabled while there are no rains or the cave is being made, and what it said shows only while the rains are those that it copied. If the browser refuses to copy either link, the page shows it.
- **A link with rains shows its game at once.** The page says "This game came by a link." in place of the cave's lesson, until the next rain, or until a cave is chosen. If the visitor has other rains there, it warns "Your own game is in Caves. A rain replaces it." The plain link or Caves opens those.
- **Looking at a link's game costs nothing.** Undo and Restart work as usual on what's shown, but nothing is saved, no other tab sees it, and its win sets no record. The address follows the rains that are shown, so a reload shows them again, or the visitor's own game if none is left. If another tab changes that cave's rains, its game takes the link's place.
- **Only a rain makes it the visitor's own game.** The shown game is saved with that rain added, and replaces their rains in that cave for good. The rains leave the address, so a reload keeps what they did, and from then on a win counts as any does.
- **If a link's rains can't all be played, none is.** The cave opens as by its plain link, and the page says "That link's rains can't be played." in place of the lesson, until the next rain, Undo or Restart, or until a cave is chosen. An empty `rains=` is the plain link.
- **A link names no cave unless it's spelled just as the page would spell it.** Any other opens as the plain address does, with its rains ignored, and the page says so until another cave is chosen.

## Limits

- The page works only when it's served from a site's top, and not from a folder.
- Shortcuts go by the character that's typed, so a Russian layout loses U, and a French one needs Shift for digits.
- On a phone that's on its side, the strip along the picture's foot can be below the window's edge.
- If any part of the saved text can't be read, every cave starts afresh, and that text is kept under "progress.unread".
- If a save fails and another tab then saves, the first tab says that it couldn't save, and what it plays is lost at a reload.
- A browser has no lock on its storage. If two tabs save within a few milliseconds, even in different caves or just to enter one, one save may be lost.
- A frozen tab sees only what's saved when it wakes. So its offer to undo a Restart outlasts rains that another tab played and then took back.
- If the page can't load its worker within two seconds, as when it's offline or on a weak signal, it makes a wild cave itself and doesn't respond meanwhile.
- On a desktop, the slowest wild cave opens in about a second, and the slowest hint that was found takes a third of one. The tests allow three seconds and one.
- A link can have any number of rains, though a host may refuse a very long address. On a desktop, one with 8,000 rains opens within two seconds, and each Undo takes about as long.
- In the Squeeze, the rim of one twin's mound covers a speck of the other's drain.

## Working on the code

The tests need Chromium, and the scripts in test/ need Python too.

    stet prove          # proves the claims
    stet test           # runs the tests, and with --scripts those scripts
    stet release        # writes the site to site/dist

The tests try the puzzles and drawing of each depth's first wild caves. slow/every_wild_cave.sh tries them all, in a few minutes, so run it after changing how caves are made or drawn.

| In site/src/ | What it has |
|-|-|
| rules/ | The cave, the water, the bats, the game and the solver. The claims refer to the rules in laws.stet |
| caves/ | A text map for each cave, in the format that rules/survey.stet describes |
| wild/ | Making a wild cave. Links and saved rains rely on this never giving other caves |
| shapes/, picture/ | Where walls, channels and numbers go, and the painting |
| attempt, progress, place, link | The rules of playing, saving, going on and links, with no vars or views |
| session, play, rain_clock, aim | The game on the page, the player's moves, a falling rain, and which cloud is forecast |
| travel, arrival | Which cave is chosen, and what became of the link that opened the page |
| news, words | What the news says, and its sentences. The views are beside these |

Each .tests file is named for its subject. Their helpers are in driver.tests, pixels.tests and caves/, which has the plain version of the rules. Indexes, sums and crack numbers that the compiler can't prove safe are checked at run time.

The page draws on a 2D canvas, and uses Stet's look, icons, dialog and shortcuts. It leaves out extra/undo, because the saved list of rains is already a history, and one that outlasts a reload. It leaves out toasts and tooltips too, since a hint or a forecast should stay in view without covering the chambers or the buttons, and a Restart's offer, a win or a link that has to be copied by hand shouldn't time out. The wild list is a list of buttons in one fixed order, so it isn't an extra/data_table, and the depths aren't tabs, since they share one list. The warning over a cloud isn't a widgets/floating panel, which would flip onto the numbers where the sky is low.

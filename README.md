# When the Stones Meet

A slow puzzle of rain, stone and bats, in twelve caves and 2,997 wild ones. Press a cloud to send a thousand years of rain down its crack. Make a column of every golden spike and its mound, and leave the bats a way out.

Point at a cloud, or tab to it, to see what its rain would do. With a finger, tap once to look and again to rain. Undo is unlimited, Hint gives the next rain or says how far to go back, and a win in the fewest possible rains earns a star. The keys are 1 to 5, U, R, H, C and ?. Progress is kept in the browser.

It's written in Stet and drawn on a 2D canvas. Stet's pages are experimental, and this one has been tried only in Chromium. You need Node 22.15 or later, and Chromium for the tests. The scripts in test/ need Python too.

    stet run --watch    # serves the page, and prints its address
    stet prove          # proves the claims
    stet test           # runs the tests, and with --scripts those scripts
    stet release        # writes the site to site/dist

slow/every_wild_cave.sh checks every wild cave, in a few minutes. Run it after changing how caves are made or drawn.

## The rules

- Each crack's rain carries a fixed, whole number of mineral units, shown as grains in its cloud.
- A spike keeps one unit of each rain that reaches it, which adds a cell to the spike and a cell to its mound. The rest overflows to a lower chamber. A rain ends where its last unit is kept, or else drains into the river at the bottom.
- A spike that meets its mound is a column. It keeps nothing, and turns the water into another channel. From the lowest chambers, water goes to the river either way.
- Water follows the cave as it stood when the rain began, so a new column diverts only later rains.
- A fork halves the units, and an odd one goes left. Streams that meet make one drip.
- Bats need open cells that share sides, all the way from their roost to the cave's mouth. Shutting them in stops play until it's undone, even if that rain finished the last golden column.

## How the page plays

- **Undo takes back a Restart,** and saves all the rains that it brings back, with a falling one as ended. A Restart with no rains to drop changes nothing. The offer stands through hints and forecasts, and ends when this cave's rains change in any tab, when a cave is entered, or at a reload. If Undo finds rains that this tab hadn't heard of yet, it shows them and changes nothing. In a link's game it only brings back what was shown.
- **A finger's first tap chooses a cloud,** and its forecast stays. A tap on the chosen cloud rains, even during another rain, and it stays chosen. No forecast shows while a rain falls, so until that ends the chosen cloud only shines. A tap elsewhere on the picture, or entering a cave, leaves none chosen. A mouse, a pen and the keys rain at one press.
- **A Hint chooses the cloud that it names,** or none. If it wasn't a finger that asked, that choice goes when the hint does.
- **A forecast that would shut the bats in says so** in the news, and over its cloud, clear of all grains and numbers.
- **In a narrow window, a hint, a Restart's offer or "The bats are shut in" is repeated along the picture's foot,** for as long as it stands. Of two, the newer shows. It moves nothing, and covers no cloud, spike's number or button. A screen reader hears it from the news alone, and only what's new there.
- **The spoken description ends with the bats' way out,** as in "The bats' way out passes D, C, A and B." Those are the stones that the drawn way passes between spike and mound, in order from the roost. It may pass "no stone", and with no way it's "The bats are shut in."
- **A win never scrolls the page.** In a small window its news and Next cave are a bar along the foot, clear of the cave's mouth, and what's under the bar can be scrolled out. Enter goes on to the next cave. If Caves or How to play was open when the win came, it keeps the focus until it closes, and Next cave then gets it.
- **With reduced motion a rain is over at once,** and its notes sound as one chord, with the power of a single note. Undo, a reload and another tab's rains are silent.
- **Tabs in one cave share one game.** Each shows what the others play. A link's game joins in once it's rained on.
- **A saved record below the par is ignored,** until a real win replaces it.

## Wild caves

The page makes a wild cave from a depth and a number from 1 to 999, as in "Deep 42". The same two always give the same cave. It's played just like the twelve, and keeps its own rains and record.

| Depth | Tiers of chambers | Cracks | Golden spikes | Par |
|-|-|-|-|-|
| Shallow | 2 | 3 | 2 | 4 to 6 |
| Deep | 3 | 4 | 3 | 7 to 9 |
| Abyss | 3 | 4 or 5 | 3 or 4 | 10 to 14 |

- **Each is a real puzzle.** It starts with the bats' way open, and its par is the fewest rains that win. Ignoring the bats, the golden columns could be finished sooner. No crack wins alone, and pressing clouds at random wins at most one game in five.
- **Caves has a wild section.** Choose a depth, and type a number or press Surprise me. That picks a cave that you've neither won nor have rains in, or any if none is left. The others are listed there, by depth and then number. A number is digits alone, and spaces around it or zeros before it don't matter.
- **Next cave** leads from The Cathedral to Shallow 1, and from a wild cave to its depth's next number, or from 999 to 1. Wild caves don't count toward the twelve.
- **While a cave is being made,** the page says so in place of the picture, and no key plays the cave that was left. Caves and How to play still work, and the latest choice wins. The cave opens within ten seconds even if the worker's download never ends, and a late download changes nothing.
- **The address names the wild cave,** as in `?wild=deep-42`, from the moment that it's asked for. In the twelve it names none. Changing caves adds no step for Back. Copy link copies the cave's link with no rains, or shows it if the browser refuses.
- **A plain link opens its cave with the visitor's own rains.** The plain address opens the cave that was last entered or played, in any tab. So does a link that isn't spelled just as the page would spell it, and the page says so until another cave is chosen.
- **Entering any cave changes no rains and no record,** even by a link that has rains. It saves only which cave that was.

## Sending a game

- **Copy game copies a wild cave's link with your rains,** as in `?wild=deep-42&rains=112`, or shows it if the browser refuses. Each digit is a crack's number. A falling rain counts, and those taken back don't. It's disabled while there are no rains or the cave is being made, and what it said shows only while the rains are those that it copied.
- **That link shows the game at once and in silence.** The page says "This game came by a link." in place of the cave's lesson, until the next rain, or until a cave is chosen.
- **Looking at a link's game costs nothing.** Undo and Restart work as usual on what's shown, and save nothing. The visitor's own rains stay saved, and the plain link or Caves opens them. A link's win sets no record, even one that Undo brings back after a Restart.
- **The address follows the rains that are shown,** so a reload shows them again. With none left it's the plain link, and a reload opens the visitor's own game.
- **Only a rain makes the game the visitor's own.** The shown game is saved with that rain added, in place of their rains in that cave. While they have others there, the page warns "Your own game is in Caves. A rain replaces it." The rains leave the address, so a reload keeps what they did, and from then on a win counts as any does.
- **Other tabs don't see a link's game until it's rained on.** If one of them changes that cave's rains first, its game takes the link's place.
- **If a link's rains can't all be played, none is.** The cave opens as by its plain link, and the page says "That link's rains can't be played." in the same place, until the next rain, Undo or Restart, or until a cave is chosen. An empty `rains=` is the plain link, and rains are ignored in a link that names no cave.

## Limits

- The page works only when it's served from a site's top, and not from a folder.
- Shortcuts go by the character that's typed, so a Russian layout loses U, and a French one needs Shift for digits.
- On a phone that's on its side, the strip along the picture's foot can be below the window's edge.
- If any part of the saved text can't be read, every cave starts afresh, and that text is kept under "progress.unread".
- If a save fails and another tab then saves, the first tab says that it couldn't save, and what it plays is lost at a reload.
- A frozen tab sees only what's saved when it wakes. So its offer to undo a Restart outlasts rains that another tab played and then took back.
- A browser has no lock on its storage. If two tabs save within a few milliseconds, even just to enter a cave, one save may be lost.
- If the page can't load its worker within two seconds, as when it's offline or on a weak signal, it makes a wild cave itself and doesn't respond meanwhile.
- A link can have any number of rains, though a host may refuse a very long address. On a desktop, one with 1,000 rains opens in half a second and one with 8,000 in two, and each Undo takes about as long.
- In the Squeeze, the rim of one twin's mound covers a speck of the other's drain.

## What's proved

These hold for any cave, wild or not, and any rains. The claims refer to the rules in site/src/rules/laws.stet. The proofs have three gaps:

- They show that the game's answers are right, but not that an answer always comes.
- The page around the game is only tested: reading a cave from its map, which button, key or link does what, and the words and picture that show an answer.
- The rules on saving are proved of one tab's copy of the progress. Keeping that in the browser and sharing it between tabs are only tested, and [Limits](#limits) says when rains or records can be lost, even those of another cave.

**Water and stone**

- Every unit of a rain is deposited or reaches the river, and a game's totals always balance.
- Each spike, column and fork gets just the units that were sent to it, and divides them by the rules above, as the cave stood before the rain. That a fork's larger share is the left one is only tested.
- A forecast has the same amounts as the rain would, and grows the same stones.
- Every way that water can take has a channel, and those that lead to the river carry just the units that aren't deposited.
- A rain never shrinks a stone or adds more than a unit to one, and no spike grows through its mound.
- A spike fills cells down from the roof and its mound up from the floor, and only a column has no gap. A cell is open exactly when it's neither bedrock nor stone, and open cells only ever close.

**Bats, winning and hints**

- A passage that's found is open and unbroken from roost to mouth. If none is found, there is none.
- The stones listed for a passage are just those that it passes between spike and mound, and however the others grow, they can't shut the bats in. The list's order, and that the description and the picture use the same passage, are only tested.
- A forecast warns exactly when that rain would leave the bats no passage.
- A game is won exactly when every golden column is whole and there's a passage. The count of golden columns so far, as in "2 of 3", is only tested.
- The solver, which gives the hints, finds a win whenever there is one, and in the fewest rains.
- A hint names the first rain of a quickest win, and how many rains that win takes. It says to undo only when the game can't be won, and then by the fewest rains that let it be won again. That last part assumes that the cave can be won at all, which for the twelve is only tested, as their pars are.

**Playing and saving**

- The page's game is always just what its list of rains makes of the untouched cave, and none of them fell after a win or after the bats were shut in.
- A rain is refused only when the game has ended. Undo takes back just the last rain, even one that's falling, and Restart takes back all.
- Undo straight after Restart gives back just the game that was on the page, even if Restart was pressed twice. In the player's own game, if another tab has since saved a game with rains in that cave, Undo shows that game and changes nothing that's saved. A new rain, or entering a cave, ends the chance to undo a Restart.
- Entering a cave gives the game of its saved rains, and changes no rains or record.
- Saving the player's own game and coming back to it gives the same game. If its saved rains are damaged but readable, they're played up to the first that can't be.
- A save replaces that cave's rains, and changes no other cave's rains or record.
- Only rains that win set a record, which is the better of the old and new results. All but the last of those rains may have come by a link. A saved record that beats the par is damage, so it's ignored until a real win replaces it.

**Wild caves**

- A wild cave starts with the bats' way open, can be won in its par, and can't be won sooner. This is checked on every call: the proved solver plays each cave before it's given out, and the search goes on if it disagrees. That the search ends is only tested, for every name.
- The par is in its depth's range.
- Caves lists a wild cave exactly when it has a record or rains. The list's order is only tested.
- Surprise me always has caves to pick from, all of the chosen depth, and none that's been tried while an untried one is left.

**Sending a game**

- A link's rains give a game exactly when each is the digit of one of the cave's cracks, and none comes after the game's end. It's then the game of all those rains, in order.
- Writing a game's rains for a link and reading them back gives the same stones and figures, with a falling rain as ended, in any cave of up to nine cracks. The trip through the clipboard and the address is only tested, and so is that the friend gets the same cave.
- A link's game stays the link's through any Undo, Restart or refused rain, and until a rain is accepted it's never saved and sets no record. That the page changes saved rains and records in no other way is only tested. A rain replaces the visitor's own rains for good.

## What's only tested

In this list, "every cave" is the twelve and at least the first wild cave of each depth. The slow script checks the walls, channels and numbers of all the wild caves.

- That each of the twelve can be won, and that its par is the fewest rains. Their stars and "It can't be done sooner" rest on that. Two searches check all twelve: the proved solver, and one that plays a second, plain version of the rules.
- That the game agrees with that plain version in every position that a player can reach, in all twelve caves and the first four of each depth. This checks reading the maps, that the bats' passage is a shortest one, and that the description names the stones on the line that's drawn.
- That the page's game is the replay of its saved rains, whichever tab saved them, unless it came by a link and hasn't been rained on. Only session.stet can change the game, and its claims are tested after each event of every page test. In two caves, the figures and the storage are compared with the plain version after each step of random play, in one tab and in two.
- That a name always gives the same wild cave. Making one uses only whole numbers, and no clock or storage. A test compares all 2,997 with recorded digests, and the slow script does so in JavaScript too.
- That a wild cave has its depth's tiers, cracks and golden spikes, that the bats matter, and that no crack wins alone. That its channels don't cross or run under another spike's tag, and that its tags are clear. The gate tries each depth's first fifty, and the slow script tries them all.
- That each depth's first fifty differ, and that random presses win at most one game in five there.
- Links, the address, the wait for a cave, Copy link and Copy game. What a link's game does to the visitor's own and to the address, in one tab and in two, and that it's silent and fits a phone.
- That the slowest wild cave opens within three seconds, and that the slowest hint that was found comes within one. On a desktop they took 1.1 and 0.3 seconds. No phone has been timed.
- That a wild cave opens within ten seconds, by each way in, while the worker's download is held back.
- Every cave's walls, where each channel starts and ends, and that a fork's odd unit is drawn going left.
- That no forecast's number is under a tag or another number, for every rain in every cave, at eight sizes of label.
- The picture of every cave, by reading pixels: the stones, their tags and the bats' way through one winning game, the red cells after one lost game, and the drains and their forecast numbers in one position. The clouds, the forecast's stones and a falling rain are read only in the first cave, and grains in the river only in the fourth.
- The page: its words and keys, interrupted rains, and damaged or full storage.
- That looking at a forecast never changes the game, and which cloud a tap rains from, in random mixes of taps, clicks and keys.
- Where the warning about the bats goes, for every crack that can give one, in every cave and four windows.
- That a hint, an offer and the bats' being shut in are in sight, and move and cover nothing, in every cave at 360 by 640, 375 by 667 and 390 by 664. A script that follows the page's live regions hears each once, but no real screen reader has been tried.
- That a win moves nothing and is in sight, in four caves and seven windows, at the top of the page, partway down and at its foot.
- The focus after a win behind either dialog, by each way of opening and closing it.
- That a cave is in sight when it's entered in a small window, and that every canvas is painted again after the browser resets its graphics.
- Which notes a rain plays, that a chord has the same ones through a winning game of every cave, and how loud it is. The tests listen before the browser's audio, and nobody has checked it by ear.

Indexes, sums and crack numbers that the compiler can't prove safe are checked at run time.

## The code

| In site/src/ | What it has |
|-|-|
| rules/ | The cave, the water, the bats, the game and the solver, with no vars or views |
| caves/ | A text map for each cave, in the format that rules/survey.stet describes |
| wild/ | Making a wild cave: a plan, its chambers, and a search for a good puzzle there. Links and saved rains rely on this never giving other caves |
| shapes/ | Where walls, channels and numbers go in the picture |
| picture/ | The painting |
| attempt.stet, progress.stet, place.stet, link.stet | The rules of playing, saving, going on and links, with no vars or views |
| session.stet, play.stet, travel.stet | The page's state. The views are beside them |

The page uses Stet's look, icons, dialog and shortcuts. It leaves out extra/undo, because the saved list of rains is already a history, and one that outlasts a reload. It leaves out toasts and tooltips too, since a hint or a forecast should stay in view without covering the chambers or the buttons, and a Restart's offer, a win or a link that has to be copied by hand shouldn't time out. The wild list is a list of buttons in one fixed order, so it isn't an extra/data_table, and the depths aren't tabs, since they share one list. The warning over a cloud isn't a widgets/floating panel, which would flip onto the numbers where the sky is low.

# When the Stones Meet

A slow puzzle of rain, stone and bats, in twelve caves. Press a cloud to send a thousand years of rain down its crack. Make a column of every golden spike and its mound, and leave the bats a way out.

Point at a cloud, or tab to it, to see what its rain would do. Undo is unlimited, Hint gives the next rain or says how far to go back, and a win in the fewest possible rains earns a star. The keys are 1 to 5, U, R, H, C and ?. Progress is kept in the browser.

It's written in Stet and drawn on a 2D canvas. Stet's pages are experimental, and this one has been tried only in Chromium. You need Node 22.15 or later, and Chromium for the tests.

    stet run --watch    # serves the page, and prints its address
    stet prove          # proves the claims
    stet test           # runs the tests
    stet release        # writes the site to site/dist

## The rules

- Each crack's rain carries a fixed, whole number of mineral units, shown as grains in its cloud.
- A spike keeps one unit of each rain that reaches it, which adds a cell to the spike and a cell to its mound. The rest overflows to a lower chamber. A rain ends where its last unit is kept, or else drains into the river at the bottom.
- A spike that meets its mound is a column. It keeps nothing, and turns the water into another channel. From the lowest chambers, water goes to the river either way.
- Water follows the cave as it stood when the rain began, so a new column diverts only later rains.
- A fork halves the units, and an odd one goes left. Streams that meet make one drip.
- Bats need open cells that share sides, all the way from their roost to the cave's mouth. Shutting them in stops play until it's undone, even if that rain finished the last golden column.

## What's proved

These hold for any cave and any rains, for calls that return. The claims are in site/src/rules/, and the last is in site/src/progress.stet.

- Every unit of a rain is deposited or reaches the river, and a game's totals always balance.
- Each spike, column and fork gets just what was sent to it, and divides that as above, by the state that it was in before the rain.
- A rain never shrinks a stone or adds more than a unit to one, and no spike grows through its mound.
- A cell is open exactly when it's neither bedrock nor part of a stone. Which cells a stone of a given length fills is only tested.
- A passage that's found is open and unbroken from roost to mouth. If none is found, there is none.
- A game is won exactly when every golden column is whole and there's a passage.
- Recording a win keeps the better of the old and new results, and loses no other record.

## What's only tested

- Reading the caves from their maps, and that a fork's odd unit is drawn going left.
- That each cave can be won in the number of rains that it states, and that the solver finds no quicker way. The solver and its hints aren't proved, and nor is it proved that the bats' passage is the shortest.
- That the rules agree with a second, plain version of them, on generated rains in three caves.
- The picture: every cave's walls and channels, and, by reading pixels in the first cave, the stones, their tags, the clouds, the forecast and the bats' way.
- The page: its figures, words and keys, interrupted rains, saving, damaged or full storage, and two tabs. If two tabs play the same cave, the one that moved last is saved.
- Which notes a rain plays. Nobody has checked them by ear.

## The code

| In site/src/ | What it has |
|-|-|
| rules/ | The cave, the water, the bats, the game and the solver, with no vars or views |
| caves/ | A text map for each cave, in the format that rules/survey.stet describes |
| shapes/ | Where walls and channels go in the picture |
| picture/ | The painting |
| play.stet | The page's state. The views are beside it |

The page uses Stet's look, icons, dialog and shortcuts. It leaves out extra/undo, because the saved list of rains is already a history, and one that outlasts a reload. It leaves out toasts and tooltips too, since a hint or a forecast should stay in view without covering the cave.

// The rules, as the player reads them.
import icons { Icon }
import widgets/dialog
import widgets/shortcuts
import ./keys

pub view Help(on.close) {
  <dialog.Dialog class="help" aria-label="The rules" on.close={on.close()}>
    <header>
      <h2>"Rain, stone and bats"</h2>
      <button class="ghost icon" aria-label="Close" on.click={on.close()}>
        <Icon name={icons.x}/>
      </button>
    </header>
    <p>"Make a column of every golden spike and its mound, and leave the bats a way out."</p>
    <ul>
      <Rule name="Rain.">
        "Each grain in a cloud is a unit of mineral. Point at a cloud to see where its units would go."
      </Rule>
      <Rule name="Taps.">
        "On a touch screen, tap a cloud once to see where its units would go, and tap it again to make it rain."
      </Rule>
      <Rule name="Drips.">
        "A spike keeps one unit of each rain that reaches it, which adds a cell to the spike and a cell to its mound. The rest overflows down the blue channel, until it's spent or drains into the river."
      </Rule>
      <Rule name="Columns.">
        "A column keeps nothing. From the next rain on, it turns all the water into its dashed channel."
      </Rule>
      <Rule name="Forks.">"A fork halves the units, and an odd one goes left."</Rule>
      <Rule name="Bats.">
        "They need open cells, joined side to side, all the way from their roost to the sky. The dotted line is the shortest such way."
      </Rule>
      <Rule name="Wild caves.">
        "After the twelve, or at any time from Caves, choose a depth and a number from 1 to 999. The same two make the same cave for everyone, and it can always be won. Copy link gives you its address, to send to a friend."
      </Rule>
      <Rule name="Sending a game.">
        "In a wild cave, Copy game gives you a link with your rains in it. Your friend sees the cave as you left it, and can look through it with Undo and Restart, which save nothing. Only a rain makes it their game, in place of their own in that cave."
      </Rule>
    </ul>
    <shortcuts.Sheet class="wide-only" commands={keys.commands}/>
  </dialog.Dialog>
}

view Rule(name: Str, children: view()) {
  <li><strong>"{name} "</strong>children()</li>
}

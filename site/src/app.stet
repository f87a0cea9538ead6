import icons { Icon }
import ./caves/catalog { levels }
import ./chooser { Chooser }
import ./panel { Panel }
import ./play
import ./stage { Stage }

var is_choosing = false

view Page() {
  <main class="dark">
    <header>
      <h1>"When the Stones Meet"</h1>
      <hgroup>
        <p>"Cave {play.level_number + 1} of {levels.size}"</p>
        <h2>{play.level.title}</h2>
      </hgroup>
      <button on.click={@is_choosing = true}><Icon name={icons.map}/>"Caves"</button>
      <p class="lesson">{play.level.lesson}</p>
    </header>
    <Stage/>
    <Panel/>
    if @is_choosing { <Chooser on.close={@is_choosing = false}/> }
  </main>
}

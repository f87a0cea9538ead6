import ./caves/catalog { levels }
import ./panel { Panel }
import ./play
import ./stage { Stage }

view Page() {
  <main class="dark">
    <header>
      <h1>"When the Stones Meet"</h1>
      <hgroup>
        <p>"Cave {play.level_number + 1} of {levels.size}"</p>
        <h2>{play.level.title}</h2>
      </hgroup>
      <p class="lesson">{play.level.lesson}</p>
    </header>
    <Stage/>
    <Panel/>
  </main>
}

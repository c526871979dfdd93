// The Cassette Pet, whose whole memory is one short loop of tape.
import widgets/tooltips
import ./cassette { Cassette }
import ./diary { Diary, Narration }
import ./mind { Mind }
import ./offers { Offers }
import ./room
import ./tools { Workbench }

view Page() {
  <div class="desk" class.dark={room.is_dark}>
    <header>
      <h1>"The Cassette Pet"</h1>
      <p>"All it knows is on one short loop of tape."</p>
    </header>
    <main>
      <Cassette/>
      <section class="panel care" aria-label="Today">
        <Diary/>
        <Narration/>
        <Mind/>
        <Offers/>
      </section>
      <Workbench/>
    </main>
    <tooltips.Tooltips/>
  </div>
}

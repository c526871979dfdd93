// The Cassette Pet, whose whole memory is one short loop of tape.
import widgets/toasts
import widgets/tooltips
import ./album { Album }
import ./cassette { Cassette }
import ./diary { Diary, Narration }
import ./mind { Mind }
import ./offers { Offers }
import ./room
import ./tools { Workbench }

view Page() {
  <div class="desk" class.dark={room.is_dark}>
    <header>
      <h1>"The Cassette Pet"</h1>
      <p>"All it knows is on one short loop of tape."</p>
    </header>
    <main>
      <Cassette/>
      <section class="panel care" aria-label="Today">
        <Diary/>
        <Narration/>
        <Mind/>
        <Offers/>
      </section>
      <Workbench/>
      <Album/>
    </main>
    <toasts.ToastList/>
    <tooltips.Tooltips/>
  </div>
}

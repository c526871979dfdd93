// The Cassette Pet, whose whole memory is one short loop of tape.
import ./cassette { Cassette }
import ./offers { Offers }
import ./pet
import ./room

view Page() {
  <div class="desk" class.dark={room.is_dark}>
    <header>
      <h1>"The Cassette Pet"</h1>
      <p>"All it knows is on one short loop of tape."</p>
    </header>
    <main>
      <Cassette/>
      <section class="panel care" aria-label="Today">
        <h2>"Day {pet.life.day}"</h2>
        if pet.life.is_night() {
          <button class="primary" on.click={pet.wake()}>"Wake up"</button>
        }
        <Offers/>
      </section>
    </main>
  </div>
}

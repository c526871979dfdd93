// The inlay card, which explains the toy.
import widgets/dialog
import ./bench
import ./keys { KeyList }
import ./life
import ./pet
import ./recall
import ./tape

pub view Guide(on.close) {
  <dialog.Dialog class="guide" aria-label="How it works" on.close={on.close()}>
    <h2 tabindex="-1" autofocus>"How it works"</h2>
    <p>
      "{pet.name} has no memory but a loop of {tape.length} moments. Each day records "
      "{life.moments_per_day} new ones, over whatever comes next on the loop."
    </p>
    <p>
      "To decide what to do, it looks for the longest run of tape that matches its last "
      "few moments, up to {recall.span}, and repeats what came next. If runs tie, it "
      "trusts the one that was recorded latest, which ends at the highest number."
    </p>
    <ul>
      <li><strong>"Wind"</strong>" by turning the pencil, to choose what gets recorded over."</li>
      <li>
        <strong>"Splice"</strong>
        " by dragging along the unrolled tape. Put a bath after a dance, and it may learn to dance its way into the tub."
      </li>
      <li><strong>"Protect"</strong>" a stretch, and recording will pass it by."</li>
    </ul>
    <p>
      "Each button shows what would follow it. Scissors mark a habit that comes from a join in the tape."
    </p>
    <KeyList/>
    <footer>
      <button class="ghost" on.click={if await start_over() { await on.close() }}>
        "Start a new pet"
      </button>
      <button class="primary" on.click={on.close()}>"Back to {pet.name}"</button>
    </footer>
  </dialog.Dialog>
}

fn start_over() -> Bool {
  is_sure = await dialog.confirm(
    "Say goodbye to {pet.name}?",
    detail: "You'll get a new cassette. This one's tape and stickers will be gone for good.",
    accept: "Say goodbye",
    is_destructive: true,
  )
  if not is_sure { return false }
  pet.start_over()
  bench.deselect()
  true
}

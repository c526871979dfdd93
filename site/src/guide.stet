// The inlay card, which explains the toy.
import widgets/dialog
import ./bench
import ./card { Metal }
import ./keys { KeyList }
import ./life
import ./pet
import ./recall
import ./tape

pub view Guide(on.close) {
  <dialog.Dialog class="guide" aria-label="How it works" on.close={on.close()}>
    <h2 tabindex="-1" autofocus>"How it works"</h2>
    <p>
      "{pet.name} has no memory but a loop of {tape.length} moments. Each day records "
      "{life.moments_per_day} new ones, over whatever comes next on the loop."
    </p>
    <p>
      "To decide what to do, it looks for the longest run of tape that matches its last "
      "few moments, up to {recall.span}, and repeats what came next. If runs tie, it "
      "trusts the one that was recorded latest, which ends at the highest number."
    </p>
    <ul>
      <li><strong>"Wind"</strong>" by turning the pencil, to choose what gets recorded over."</li>
      <li>
        <strong>"Splice"</strong>
        " by dragging along the unrolled tape. Put a bath after a dance, and it may learn to dance its way into the tub."
      </li>
      <li><strong>"Protect"</strong>" a stretch, and recording will pass it by."</li>
    </ul>
    <p>
      "Each button shows what would follow it. Scissors mark a habit that comes from a join in the tape."
    </p>
    <h3>"Taking back a press"</h3>
    <p>
      <strong>"Take back"</strong>
      ", above the offers, puts everything as it was just before your last press, during the turn or "
      "afterwards. The moments and the counts return, any thunder is still to come, and you have that "
      "turn again. Only a ribbon or a sticker that the press won stays."
    </p>
    <p>
      "It goes back one press only. The chance ends when you edit the tape, add or drop a trick, name "
      "or wake the pet, start a new one or reload, or when another tab changes the pet. Undo is for "
      "edits alone."
    </p>
    <h3>"Tricks"</h3>
    <p>
      "Put up to {card.capacity} tricks on the card. Each is a cue, and an answer of one or two "
      "activities. {pet.name} knows a trick when the cue's button begins with that answer."
    </p>
    <ul>
      <li>
        <strong>"The count"</strong>
        " goes up with each turn that a trick stays known, thunder's included. Offering the cue or "
        "forgetting the trick puts it back to 0. It waits while fewer than {card.least_free} moments "
        "are unprotected. Edits never change it, so you can mend a trick before the next turn."
      </li>
      <li>
        <strong>"Ribbons"</strong>
        " are won by offering the cue of a known trick: bronze from a count of {Metal.bronze.count}, "
        "silver from {Metal.silver.count} and gold from {Metal.gold.count}. They stay if you drop the trick."
      </li>
      <li>
        <strong>"Warnings"</strong>
        " on a button show the cue of each trick that it, or the thunder after it, would make "
        "{pet.name} forget. Choose another, or wind, splice or protect until the warning goes."
      </li>
    </ul>
    <KeyList/>
    <footer>
      <button class="ghost" on.click={if await start_over() { await on.close() }}>
        "Start a new pet"
      </button>
      <button class="primary" on.click={on.close()}>"Back to {pet.name}"</button>
    </footer>
  </dialog.Dialog>
}

fn start_over() -> Bool {
  is_sure = await dialog.confirm(
    "Say goodbye to {pet.name}?",
    detail: "You'll get a new cassette. This one's tape, stickers, tricks and ribbons will be gone for good.",
    accept: "Say goodbye",
    is_destructive: true,
  )
  if not is_sure { return false }
  pet.start_over()
  bench.deselect()
  true
}

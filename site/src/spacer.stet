// Keeps room for the longest words that a place can show, so that nothing moves as they change.

// This goes beside the real words, in an element of class `steady`, which lays its children over
// one another. Its own words are never seen, read aloud or copied.
pub view Spacer(words: Str, heading: Str? = none, ...span) {
  <span class="spacer" data-heading={heading} data-words={words} ...></span>
}

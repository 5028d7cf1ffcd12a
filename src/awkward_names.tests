// Draws names that are allowed, and full of what means something in a URL.
import random { Rng }
import ./names { Name }

const pieces: List<Text> = [
  "a", "Z", "parts", "/", "/", ".", "..", " ", "%", "%2F", "+", "@", "&", "?", "#", ";", "\\", "=",
]

// Returns different names, in order. The last one drawn is as long as a name may be.
pub fn draw(edit rng: Rng, count: Size) -> List<Text> {
  var found = Set<Text>()
  while found.size < count {
    var text: Text = ""
    for _ in 0..=rng.below(4) { text.add(pieces[rng.below(pieces.size)]) }
    if found.size == count - 1 { text = text.pad_end(200, '/') }
    if Name.of(text) is not none { found.add(text) }
  }

  found.keys().sorted()
}

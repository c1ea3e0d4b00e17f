// Helpers that build the inputs of several modules' tests.

// Splits a file into small chunks, so that rows and cells cross their ends.
pub fn chunks(text: Str) -> Deque<List<u8>> {
  var found = Deque<List<u8>>()
  for chunk in text.bytes.chunks(50) { found.push_back(copy chunk) }
  found
}

// The names of accounts, duties, licenses and components. They're compared exactly as spelled.
import codec
import error
import server/http

pub type Name = Text
  where is_name(it), "must have 1 to 200 printable ASCII characters, with no space at either end"

// A client would take "." or ".." in a path for a folder, and so could never send it.
fn is_name(text: Str) -> Bool {
  1 <= text.size <= 200
    and text.bytes.all(byte => byte is ' '..='~')
    and text.trim() == text
    and text != "."
    and text != ".."
}

pub fn are_distinct(names: [Name]) -> Bool { Set.of(names).size == names.size }

// The server library refuses a path that a proxy might misread, however it's escaped. That rules
// out names like ../shared and https://host/lib, so any name may also be written in hex, after
// this. No name begins with a space, so the two spellings can't be confused.
const hex_mark: Str = " hex:"

// Reads a name from a path, where a slash in it is written %2F.
pub fn from_path(segment: http.WithSlashes) -> Name {
  claim if succeeds and not segment.text.starts_with(hex_mark) { result == segment.text }

  read_either_spelling(segment.text) else fail error.bad_request(
    "a name must have 1 to 200 printable ASCII characters, with no space at either end",
    code: "bad_name",
  )
}

fn read_either_spelling(text: Str) -> Name? {
  digits = text.strip_prefix(hex_mark) else return Name.of(text)
  bytes = try codec.from_hex(digits)
  Name.of(try bytes.into_text())
}

// Tells a client whose path the library refused what to send instead.
pub fn suggest_hex(failure: error.Error) -> error.Error {
  if failure.client_code() != "odd_path" { return failure }
  error.bad_request(
    "the path is ambiguous. If a name made it so, write that as %20hex: and then its bytes in hex",
    code: "odd_path",
  )
}

expect ["MIT", "@scope/pkg@1.2.3", "GPL-2.0 WITH Classpath-exception-2.0"].all(
  name => is_name(name)
)

expect not ["", " MIT", "MIT ", "a\nb", "..", "МIT"].any(name => is_name(name))
expect is_name("x".repeat(200)) and not is_name("x".repeat(201))

expect read_either_spelling(" hex:2e2E2f61") == "../a"
  and read_either_spelling("hex:61") == "hex:61"

expect [" hex:", " hex:6", " hex:zz", " hex:00", " hex:ff", " hex:2e2e", " hex:2061"].all(
  text => read_either_spelling(text) is none
)

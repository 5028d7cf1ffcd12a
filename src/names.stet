// The names of accounts, duties, licenses and components. They're compared exactly as spelled.
import error
import server/http

pub type Name = Text
  where is_name(it), "must have 1 to 200 printable ASCII characters, with no space at either end"

// A client would take "." or ".." in a path for a folder, and so could never send it.
fn is_name(text: Str) -> Bool {
  1 <= text.size <= 200
    and text.bytes.all(byte => byte is ' '..='~')
    and text.trim() == text
    and text != "."
    and text != ".."
}

pub fn are_distinct(names: [Name]) -> Bool { Set.of(names).size == names.size }

// Reads a name from a path, where a slash in it is written %2F.
pub fn from_path(segment: http.WithSlashes) -> Name {
  Name.of(segment.text) else fail error.bad_request(
    "a name must have 1 to 200 printable ASCII characters, with no space at either end",
    code: "bad_name",
  )
}

expect ["MIT", "@scope/pkg@1.2.3", "GPL-2.0 WITH Classpath-exception-2.0"].all(
  name => is_name(name)
)

expect not ["", " MIT", "MIT ", "a\nb", "..", "МIT"].any(name => is_name(name))
expect is_name("x".repeat(200)) and not is_name("x".repeat(201))

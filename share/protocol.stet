// What the server and its callers say to each other. README.md describes it.
import ./layout { Layout }

// No line in either direction is longer than this.
pub const max_line_size = 256

// The version changes when the file does, so that nobody resumes into a different file.
pub data Edition { layout: Layout, version: Text }

pub fn Edition.line(self) -> Text {
  "file {@layout.file_size} {@layout.block_size} {@layout.block_count()} {@version}\n"
}

// What a caller may say before it has joined.
pub type Request = info

pub fn parse_request(line: [u8]) -> Request? {
  match (try line.utf8()).words().list() {
    ["info"] => :info
    else => none
  }
}

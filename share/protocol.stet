// What the server and its callers say to each other. README.md describes it.
import crc
import ./layout { BlockSize, Layout }

// No line in either direction is longer than this.
pub const max_line_size = 256

// The version changes when the file does, so that nobody resumes into a different file.
pub data Edition { layout: Layout, version: Text }

pub fn Edition.line(self) -> Text {
  "file {@layout.file_size} {@layout.block_size} {@layout.block_count()} {@version}\n"
}

// A folder has at most this many files to serve.
pub const max_file_count = 1000

const name_characters =
  ascii_set_where(c => c is 'a'..='z' | 'A'..='Z' | '0'..='9' | '.' | '_' | '-')

pub fn is_valid_name(name: Str) -> Bool {
  1 <= name.size <= 100
    and name.bytes.all(byte => name_characters.has(byte))
    and not name.starts_with(".")
    and not name.ends_with(".part")
}

expect is_valid_name(
  each("a", "-", "Az09._-", "part", "a.part.7z", "a.PART", "a.", "x".repeat(100))
)

expect not is_valid_name(each("", ".a", "..", "a.part", "a b", "a/b", "a\n", "é", "x".repeat(101)))

// One line of the reply to `list`.
pub data Entry { name: Text, size: Size, callers: Size }

pub fn Entry.line(self) -> Text { "entry {@name} {@size} {@callers}\n" }

// What a caller may say before it has joined.
pub type Request = info | stats | list | open(name: Text) | have(first: Size, last: Size) | join

pub fn parse_request(line: [u8]) -> Request? {
  match (try line.utf8()).words().list() {
    ["info"] => :info
    ["stats"] => :stats
    ["list"] => :list
    ["open", name] => :open(name)
    ["have", first, last] => :have(try parse_size(first), try parse_size(last))
    ["join"] => :join
    else => none
  }
}

// What a caller says about each block that it's sent.
pub type Answer = ok(Size) | again(Size)

pub fn parse_answer(line: [u8]) -> Answer? {
  match (try line.utf8()).words().list() {
    ["ok", number] => :ok(try parse_size(number))
    ["again", number] => :again(try parse_size(number))
    else => none
  }
}

// What the server says, apart from its stats. A block's line is followed by `size` bytes.
pub type Reply =
  | file(Edition)
  | entry(Entry)
  | end
  | block(number: Size, size: Size, checksum: u32)
  | done
  | error(word: Text)

pub fn parse_reply(line: [u8]) -> Reply? {
  match (try line.utf8()).words().list() {
    ["file", file_size, block_size, _, version] => {
      layout = Layout {
        file_size: try parse_size(file_size),
        block_size: try BlockSize.of(try parse_size(block_size)),
      }

      :file(Edition { layout, version })
    }
    ["entry", name, size, callers] =>
      :entry(Entry { name, size: try parse_size(size), callers: try parse_size(callers) })
    ["end"] => :end
    ["block", number, size, sum] =>
      :block(try parse_size(number), try parse_size(size), try u32.of(try sum.parse_digits(16)))
    ["done"] => :done
    ["error", word] => :error(word)
    else => none
  }
}

fn parse_size(digits: Str) -> Size? { Size.of(try digits.parse_digits(10)) }

// This covers the number too, so that good bytes can't be put in the wrong place.
pub fn checksum(number: Size, contents: [u8]) -> u32 {
  crc.crc32(crc.crc32(0, u64(number).be_bytes()), contents)
}

// This leaves out the checksum, which is tested against zlib's.
pub spec fn is_frame_of(frame: [u8], number: Size, contents: [u8]) -> Bool {
  opening = "block {number} {contents.size} "
  frame.size == opening.size + 9 + contents.size
    and appears_at(frame, opening, 0)
    and appears_at(frame, "\n".bytes + contents, opening.size + 8)
}

pub fn block_frame(number: Size, contents: [u8]) -> List<u8> {
  claim is_frame_of(result, number, contents)

  concat(["block {number} {contents.size} {checksum(number, contents).hex(8)}\n", contents])
}

// The checksum is from zlib.
expect block_frame(1, "efgh") == "block 1 4 6fc24b76\nefgh"

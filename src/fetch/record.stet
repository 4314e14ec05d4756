// What fetch writes down about a download, so that a later run can carry on with it. A header says
// which of the server's files it is, and a slot for each block gets its checksum when it arrives.
//
// No block is believed to be there until it has been read back and checked. So it does no harm if
// either file is torn or edited, or if their writes reach the disk in any order.
import bitset { BitSet }
import crc
import io
import /share/download { CheckedBlock }
import /share/layout { Layout }
import /share/protocol { Edition, max_line_size }
import ./locked_file { LockedFile }

const signature = "midway fetch 1\n"
const max_header_size = 3 * max_line_size
const slot_size = 8
const slots_per_read = 4096

// The server's file that a download is of.
pub type Source {
  pub readonly layout: Layout,
  header: Text,
  tag: u32,  // begins each filled slot, since a power cut can leave another source's in place
}

// Two files in a folder can have the same version, so the name counts too.
pub fn Source.new(wanted: Text?, edition: Edition) -> Source {
  header = "{signature}{wanted else ""}\n{edition.line()}"
  Source { layout: edition.layout, header, tag: crc.crc32(0, header) | 1 }  // An empty slot has 0.
}

fn Source.slot_offset(self, number: Size) -> Int { @header.size + number * slot_size }

pub type Record { locked: LockedFile }

pub fn Record.new(take locked: LockedFile) -> Record { Record { locked } }

pub fn Record.check_in_place(self) { @locked.check_in_place() }

pub fn Record.sync(self) {
  claim if succeeds { io.File.sync(@locked.file) returned _ }

  @locked.file.sync()
}

pub fn Record.remove(self, durable: Bool = true) { @locked.remove(durable) }

// Forgets everything, unless it's already the record of that source.
pub fn Record.begin(self, source: Source) {
  if @starts_with(source.header) { return }
  @locked.file.resize(0)
  @locked.file.write_at(0, source.header)
}

// A file that has a record's name may be new, or something of the user's.
pub fn Record.has_signature(self) -> Bool { @starts_with(signature) }

// Whether any slot follows the header, whichever source that names.
pub fn Record.has_any_block(self) -> Bool {
  if not @has_signature() { return false }
  size = @locked.file.size()
  start =
    @locked.file.read_exact(0, min(size, max_header_size)) else fail @locked.file.error(:changed)
  header_size_in(start) is some(header_size) and header_size < size
}

// A header has three lines: the signature, the server's name for the file, and its edition.
fn header_size_in(start: [u8]) -> Int? {
  lines = start.split('\n').list()
  if lines.size > 3 { lines[..3].sum(line => line.size + 1) } else { none }
}

fn Record.starts_with(self, text: Str) -> Bool {
  @locked.file.read_exact(0, text.size) is some(start) and start == text.bytes
}

pub fn Record.add(self, source: Source, block: CheckedBlock) {
  slot = (u64(source.tag) << 32) | u64(block.checksum)
  @locked.file.write_at(source.slot_offset(block.number), slot.be_bytes())
}

// The blocks of that source which `saved` holds, just as they arrived.
pub fn Record.blocks_in(self, source: Source, saved: io.File) -> BitSet {
  claim every number: Size {
    if succeeds and result.has(number) {
      number < source.layout.block_count()
        and Record.starts_with(_, source.header) returned true
        and has_block(saved, source.layout, number, _) returned true
    }
  }

  var found = BitSet.new()
  if not @starts_with(source.header) { return found }

  count = min(source.layout.block_count(), (@locked.file.size() - source.header.size) / slot_size)
  for first in 0..count by slots_per_read {
    end = min(first + slots_per_read, count)
    slots = @locked.file.read_exact(source.slot_offset(first), (end - first) * slot_size) else break
    for number in first..end {
      at = (number - first) * slot_size
      if slots.be32(at) == source.tag
          and slots.be32(at + 4) is some(checksum)
          and has_block(saved, source.layout, number, checksum) {
        found.add(number)
      }
    }
  }

  found
}

// Whether `saved` is all of that source's file, and nothing more.
pub fn Record.matches(self, source: Source, saved: io.File) -> Bool {
  @starts_with(source.header)
    and saved.size() == source.layout.file_size
    and @blocks_in(source, saved).count() == source.layout.block_count()
}

// A block that can't be read is as good as missing.
fn has_block(saved: io.File, layout: Layout, number: Size, checksum: u32) -> Bool {
  require number < layout.block_count()

  claim never uses files except [files.read]
  claim every whole: List<u8> {
    if result and io.holds(saved.name, whole) {
      start = number * layout.block_size
      end = min(start + layout.block_size, layout.file_size)
      end <= whole.size and protocol.checksum(number, whole[start..end]) == checksum
    }
  }

  contents = saved.read_exact(layout.offset_of(number), layout.size_of(number)) catch _ { none }
  contents is some(bytes) and protocol.checksum(number, bytes) == checksum
}

import file_details
import system { FakeDisk, FileTime }

with Fs, Disk, FileInfo, FileControl = FakeDisk.new()

const mebibyte = 1 << 20

fn version_of(contents: [u8], seconds: Int = 0) -> Text {
  io.save("dump", contents)
  file_details.set_times("dump", FileTime.from_seconds(seconds), FileTime.from_seconds(0))
  Dump.new(0, io.open("dump"), 65_536).edition.version
}

// A file of that size is told from one that differs in one byte, if that's near either end.
fn check_change(size: Size, at: Size) {
  var contents = List.filled(size, u8(7))
  version = version_of(contents)
  contents[at] = 8
  expect (version_of(contents) != version) == (at < mebibyte or at >= size - mebibyte)
}

type Place = Size where it < 3 * mebibyte

test "the version depends on each byte of the first and last MiB" (one: Place, other: Place) {
  check_change(max(one, other) + 1, min(one, other))
}

test "the version covers the first and last MiB to the byte" {
  size = each(mebibyte + 1, 2 * mebibyte, 2 * mebibyte + 1, 3 * mebibyte)
  check_change(
    size,
    each(0, mebibyte - 1, mebibyte, size - mebibyte - 1, size - mebibyte, size - 1),
  )
}

test "the version is one word, which a copy shares until it's touched" (contents: List<u8>) {
  version = version_of(contents)
  expect version.words().list() == [version]
  expect version_of(contents) == version and version_of(contents, seconds: 1) != version
}

expect smallest_block_size_for(0) == 1 and smallest_block_size_for(67_108_864) == 1
expect smallest_block_size_for(1 << 40) == 16_384 and smallest_block_size_for(1 << 50) == 16 << 20
expect smallest_block_size_for((1 << 50) + 1) is none
expect "{TooManyBlocks { smallest_block_size: none }}".ends_with("no block size would do")

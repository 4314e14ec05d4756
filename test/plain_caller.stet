// A caller for tests and scripts. Unlike fetch, it makes one connection and saves nothing.
import net
import /share/download { Download }

// Opens the file and receives the rest of it, calling `store` with each block's offset and bytes.
pub fn receive_rest<E>(edit transfer: Download, socket: net.Conn, store: fn(Size, [u8]) fails E) {
  opened = transfer.open(socket)
  layout = opened.edition.layout
  transfer.receive(opened, block => store(layout.offset_of(block.number), block.contents))
}

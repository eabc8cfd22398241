import ./helpers { sample_bytes }
import ./keys { Key }

type CellCount = Int where 0 <= it <= max_cells

fn sealed(keys: SessionKeys, sender: Sender, header: Header, body: [u8]) -> List<u8> {
  var out = [u8(0); max_datagram_size]
  size = seal(keys, sender, header, body, edit out)
  copy out[..size]
}

fn sample_cells(count: CellCount) -> List<u8> { sample_bytes(count * cell_size) }

fn sample_keys() -> SessionKeys { SessionKeys([1; 16]) }

test "a packet opens as it was sealed" (key: Key, sender: Sender, header: Header, n: CellCount) {
  keys = SessionKeys(key)
  cells = sample_cells(if body_of(sender, header) == :cells { n } else { 0 })
  packet = try open(keys, sender, sealed(keys, sender, header, cells))
  expect packet.header == header and packet.cells == cells and packet.reason.is_empty()
}

test "a notice opens with its reason and no cells, unless the reason is too large" {
  reason = sample_bytes(each(0..=640))
  header = Header { number: 1, is_notice: true }
  datagram = sealed(sample_keys(), :server, header, reason)
  opened = open(sample_keys(), :server, datagram)
  expect datagram.size == 72 + reason.size and (opened is not none) == (reason.size <= 600)
  if opened is some(packet) { expect packet.reason == reason and packet.cells.is_empty() }
}

test "padding is never taken for cells" {
  header = Header { number: 1, is_padded: true }
  datagram = sealed(sample_keys(), :phone(7), header, sample_bytes(each(64, 144)))
  packet = try open(sample_keys(), :phone(7), datagram)
  expect packet.header == header and packet.cells.is_empty() and packet.reason.is_empty()
}

test "a packet with part of a cell doesn't open" {
  datagram = sealed(sample_keys(), :server, Header { number: 1 }, sample_bytes(each(1, 63, 65)))
  expect open(sample_keys(), :server, datagram) is none
}

test "a packet with any bit flipped, or any other size, doesn't open" {
  sender = each(Sender.phone(7), :server)
  keys = sample_keys()
  has_cells = each(true, false)
  body = if has_cells { sample_cells(each(0, 2, max_cells)) } else { sample_bytes(each(0, 3, 600)) }
  header = Header { number: 1, is_notice: not has_cells, is_padded: not has_cells }
  var datagram = sealed(keys, sender, header, body)
  for bit in 0..datagram.size * 8 {
    datagram[bit / 8] ^= u8(1) << (bit % 8)
    expect open(keys, sender, datagram) is none
    datagram[bit / 8] ^= u8(1) << (bit % 8)
  }

  size = datagram.size
  datagram.grow_to(2 * max_datagram_size, 0)
  for end in 0..=datagram.size {
    expect (open(keys, sender, datagram[..end]) is not none) == (end == size)
  }
}

test "a packet doesn't open with another key, under another label or at its own sender" {
  keys = sample_keys()
  var datagram = sealed(keys, :phone(0), Header { number: 1 }, [])
  expect open(SessionKeys([2; 16]), :phone(0), datagram) is none
  expect open(keys, :server, datagram[label_size..]) is none
  datagram.store_le64(0, 8)
  expect open(keys, :phone(8), datagram) is none
}

test "consecutive packets under different labels have no word in common" {
  first = sealed(sample_keys(), :phone(7), Header { number: 1 }, [])
  second = sealed(sample_keys(), :phone(8), Header { number: 2 }, [])
  for at in 0..first.size by 8 { expect first.load_le64(at) != second.load_le64(at) }
}

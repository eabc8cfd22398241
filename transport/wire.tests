import ./keys { Key }

type CellCount = Int where 0 <= it <= max_cells

fn sealed(keys: SessionKeys, sender: Sender, header: Header, cells: [u8]) -> List<u8> {
  var out = [u8(0); max_datagram_size]
  size = seal(keys, sender, header, cells, edit out)
  copy out[..size]
}

fn sample_cells(count: CellCount) -> List<u8> {
  List.filled_by(count * cell_size, i => u8.wrap(i * 7))
}

fn sample_keys() -> SessionKeys { SessionKeys([1; 16]) }

test "a packet opens as it was sealed" (key: Key, sender: Sender, header: Header, n: CellCount) {
  keys = SessionKeys(key)
  datagram = sealed(keys, sender, header, sample_cells(n))
  packet = try open(keys, sender, datagram)
  expect packet.header == header and packet.cells == sample_cells(n)
}

test "a packet with any bit flipped, or any other size, doesn't open" {
  sender = each(Sender.phone(7), :server)
  keys = sample_keys()
  var datagram = sealed(keys, sender, Header { number: 1 }, sample_cells(each(0, 2, max_cells)))
  for bit in 0..datagram.size * 8 {
    datagram[bit / 8] ^= u8(1) << (bit % 8)
    expect open(keys, sender, datagram) is none
    datagram[bit / 8] ^= u8(1) << (bit % 8)
  }

  size = datagram.size
  datagram.grow_to(2 * max_datagram_size, 0)
  for end in 0..=datagram.size {
    expect (open(keys, sender, datagram[..end]) is not none) == (end == size)
  }
}

test "a packet doesn't open with another key, under another label or at its own sender" {
  keys = sample_keys()
  var datagram = sealed(keys, :phone(0), Header { number: 1 }, [])
  expect open(SessionKeys([2; 16]), :phone(0), datagram) is none
  expect open(keys, :server, datagram[label_size..]) is none
  datagram.store_le64(0, 8)
  expect open(keys, :phone(8), datagram) is none
}

test "consecutive packets under different labels have no word in common" {
  first = sealed(sample_keys(), :phone(7), Header { number: 1 }, [])
  second = sealed(sample_keys(), :phone(8), Header { number: 2 }, [])
  for at in 0..first.size by 8 { expect first.load_le64(at) != second.load_le64(at) }
}

// The packet format. Numbers are little-endian.
//
//     label    8 bytes      only from the phone, so that the server can find the session
//     tag      8 bytes      authenticates all of the packet, and which end sent it
//     header   64 bytes     masked, or its counters would link one label to the next
//     body     up to 17 cells of 64 bytes, or else a notice's reason or a ping's padding
import ./keys { SessionKeys }

must not panic

// This fits in the smallest MTU that IPv6 allows, so no path has to be measured.
pub const max_datagram_size = 1200
pub const cell_size = 64
pub const max_reason_size = 600

pub const label_size = 8
const tag_size = 8
const header_words = 8
const header_size = header_words * 8

// The size of a packet from the server that has no body.
pub const empty_packet_size = tag_size + header_size
pub const max_cells = (max_datagram_size - label_size - empty_packet_size) / cell_size

// At a million packets a second in one session, a counter lasts for nearly nine years. If they're
// all full of cells, the count of those lasts for six months.
pub type Counter = Int where 0 <= it < 1 << 48

pub type DatagramSize = Int where 0 <= it <= max_datagram_size

pub type Sender = phone(label: u64) | server

// Tells the other end which of its cells have arrived.
pub data Receipt {
  read: Counter = 0,  // The app has read every cell before this one.
  held: u64 = 0,      // Bit i says that cell read + i has arrived.
}

pub data Header {
  number: Counter,  // Each packet has a higher one than the last, even if its cells are repeats.
  nonce: u64 = 0,  // Says which Client wrote the packet, or which one it's for.
  label_number: Counter = 0,  // The label that the phone is using, as far as the sender knows.
  first_cell: Counter = 0,
  // If the sender is finishing, how many it has in all from first_cell on.
  cells_left: u16? = none,
  receipt: Receipt = Receipt {},
  wants_reply: Bool = false,
  is_notice: Bool = false,  // The server has closed the session, so the receipt is final.
  wants_padding: Bool = false,  // The server has a notice that this address hasn't paid for.
  is_padded: Bool = false,  // The phone's body is only there to pay for a notice.
  is_moving: Bool = false,  // The server is validating another address than the one this goes to.
  token: u64? = none,  // A challenge if it's from the server, and an echo if it's from the phone.
  path_id: u16 = 0,  // The sender's name for the path that this packet leaves on.
  stamp: u32 = 0,  // The sender's clock, in microseconds.
  echoed_path_id: u16 = 0,  // The path_id of the packet that this one answers.
  echoed_stamp: u32? = none,  // That packet's stamp, plus the time that the reply was held.
}

// Returns how many cells the sender will ever send, if it's finishing.
pub fn Header.total_cells(self) -> Int? { @first_cell + Int(try @cells_left) }

// What follows the header.
type Body = cells | reason | padding

fn body_of(sender: Sender, header: Header) -> Body {
  match sender {
    :server if header.is_notice => :reason
    :phone(_) if header.is_padded => :padding
    else => :cells
  }
}

fn Body.allows(self, size: Size) -> Bool {
  match self {
    :cells => size % cell_size == 0
    :reason => size <= max_reason_size
    :padding => true
  }
}

// Only a notice has a reason, and it has no cells.
pub data Packet { header: Header, cells: [u8], reason: [u8] }

const wants_reply_flag: u16 = 1
const token_flag: u16 = 2
const echoed_stamp_flag: u16 = 4
const finishing_flag: u16 = 8
const notice_flag: u16 = 16
const wants_padding_flag: u16 = 32
const padded_flag: u16 = 64
const moving_flag: u16 = 128

type Words = [u64; header_words]

// Returns the label of a datagram from a phone. Nothing has been authenticated yet.
pub fn label_of(datagram: [u8]) -> u64? { datagram.le64(0) }

// Writes a packet at the start of out, and returns its size.
pub fn seal(
  keys: SessionKeys,
  sender: Sender,
  header: Header,
  body: [u8],
  edit out: [u8; max_datagram_size],
) -> Size {
  require body.size <= max_cells * cell_size
  claim result == tag_offset(sender) + empty_packet_size + body.size

  // The other end reads exactly this header and this body.
  claim if sender is :phone(label) { label_of(out[..result]) == label }
  claim if body_of(sender, header).allows(body.size) {
    open(keys, sender, out[..result]) is some(packet)
      and packet.header == header
      and packet.cells == (if body_of(sender, header) == :cells { body } else { [] })
      and packet.reason == (if body_of(sender, header) == :reason { body } else { [] })
  }

  if sender is :phone(label) { out.store_le64(0, label) }
  at = tag_offset(sender)
  words = header.to_words()
  tag = tag_of(keys, sender, words, body)
  masks = keys.masks(tag)
  out.store_le64(at, tag)
  for i, word in words {
    invariant out.load_le64(at) == tag
    invariant if sender is :phone(label) { out.load_le64(0) == label }
    invariant every k in 0..i { out.load_le64(at + tag_size + k * 8) == words[k] ^ masks[k] }

    out.store_le64(at + tag_size + i * 8, word ^ masks[i])
  }

  size = at + empty_packet_size + body.size
  out[at + empty_packet_size..size].copy_from(body)
  spec datagram = out[..size]
  prove datagram.load_le64(at) == tag
  prove every k in 0..header_words {
    datagram.load_le64(at + tag_size + k * 8) == words[k] ^ masks[k]
  }

  prove unmask(keys, at, datagram) == words
  size
}

// Returns none unless this sender sealed exactly these bytes with these keys.
pub fn open(keys: SessionKeys, sender: Sender, datagram: [u8]) -> Packet? {
  from datagram
  claim never panics
  claim terminates
  claim result is none or datagram.size <= max_datagram_size
  claim if result is some(packet) { packet.reason.size <= max_reason_size }

  at = tag_offset(sender)
  if not at + empty_packet_size <= datagram.size <= max_datagram_size { return none }
  if sender is :phone(label) and label_of(datagram) != label { return none }
  body = datagram[at + empty_packet_size..]
  words = unmask(keys, at, datagram)
  if tag_of(keys, sender, words, body) != datagram.load_le64(at) { return none }

  header = header_from(words)
  kind = body_of(sender, header)
  if not kind.allows(body.size) { return none }
  match kind {
    :cells => Packet { header, cells: body, reason: [] }
    :reason => Packet { header, cells: [], reason: body }
    :padding => Packet { header, cells: [], reason: [] }
  }
}

// Opens a phone's datagram under the label that it carries.
pub fn open_from_phone(keys: SessionKeys, datagram: [u8]) -> Packet? {
  from datagram

  open(keys, :phone(try label_of(datagram)), datagram)
}

// Returns the header that follows the tag at this offset.
fn unmask(keys: SessionKeys, at: Size, datagram: [u8]) -> Words {
  require at + empty_packet_size <= datagram.size
  claim every i in 0..header_words {
    result[i] == datagram.load_le64(at + tag_size + i * 8) ^ keys.masks(datagram.load_le64(at))[i]
  }

  masks = keys.masks(datagram.load_le64(at))
  var words = [u64(0); header_words]
  for i in 0..header_words {
    words[i] = datagram.load_le64(at + tag_size + i * 8) ^ masks[i]
  }

  words
}

fn tag_offset(sender: Sender) -> Size {
  if sender is :phone(_) { label_size } else { 0 }
}

// The two ends hash blocks of different sizes, so a packet can't be reflected to its sender.
fn tag_of(keys: SessionKeys, sender: Sender, words: Words, body: [u8]) -> u64 {
  var block = [u8(0); header_size + 8 + label_size]
  for i, word in words { block.store_le64(i * 8, word) }
  block.store_le64(header_size, keys.hash_body(body))
  if sender is :phone(label) { block.store_le64(header_size + 8, label) }
  keys.hash_header(block[..header_size + 8 + tag_offset(sender)])
}

fn Header.to_words(self) -> Words {
  claim header_from(result) == self

  var flags: u16 = 0
  if @wants_reply { flags |= wants_reply_flag }
  if @token is not none { flags |= token_flag }
  if @echoed_stamp is not none { flags |= echoed_stamp_flag }
  if @cells_left is not none { flags |= finishing_flag }
  if @is_notice { flags |= notice_flag }
  if @wants_padding { flags |= wants_padding_flag }
  if @is_padded { flags |= padded_flag }
  if @is_moving { flags |= moving_flag }

  [
    join(@number, flags),
    join(@label_number, @path_id),
    join(@first_cell, @echoed_path_id),
    join(@receipt.read, @cells_left else 0),
    @receipt.held,
    @token else 0,
    u64(@stamp) | (u64(@echoed_stamp else 0) << 32),
    @nonce,
  ]
}

fn header_from(words: Words) -> Header {
  flags = high_part(words[0])
  Header {
    number: low_part(words[0]),
    nonce: words[7],
    label_number: low_part(words[1]),
    first_cell: low_part(words[2]),
    cells_left: if (flags & finishing_flag) != 0 { high_part(words[3]) } else { none },
    receipt: Receipt { read: low_part(words[3]), held: words[4] },
    wants_reply: (flags & wants_reply_flag) != 0,
    is_notice: (flags & notice_flag) != 0,
    wants_padding: (flags & wants_padding_flag) != 0,
    is_padded: (flags & padded_flag) != 0,
    is_moving: (flags & moving_flag) != 0,
    token: if (flags & token_flag) != 0 { words[5] } else { none },
    path_id: high_part(words[1]),
    stamp: u32.wrap(words[6]),
    echoed_path_id: high_part(words[2]),
    echoed_stamp: if (flags & echoed_stamp_flag) != 0 { u32(words[6] >> 32) } else { none },
  }
}

// A counter shares its word with a field of 16 bits.
fn join(low: Counter, high: u16) -> u64 { u64(low) | (u64(high) << 48) }

fn low_part(word: u64) -> Counter { Int(word & 0xffff_ffff_ffff) }

fn high_part(word: u64) -> u16 { u16(word >> 48) }

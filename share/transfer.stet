// Cutting a chart or a correction into blocks, and putting the blocks together again.
import bytes { Bytes }
import sha256
import ./chart { Chart, Correction, Edition }

// A handheld reports once in each round, and each report is answered by one burst of blocks.
pub const round_time = 2s
pub const block_size = 512
pub const burst_blocks = 8

pub type Update = whole(Chart) | correction(Correction)
pub Update is Bytes

// Every block names its transfer, so the blocks of two editions can't be mixed.
pub data Transfer {
  stop: u8,        // its place in the trip's list of stops
  base: Edition?,  // the edition that it corrects, or none for a whole chart
  edition: Edition,
  block_count: u16,
  digest: [u8; 32],
}

pub data Block { transfer: Transfer, index: u16, bytes: List<u8> }

// An update that's ready to send.
pub type Parcel { pub readonly transfer: Transfer, pub readonly payload: List<u8> }
  claim @transfer.block_count == @payload.size.ceil_div(block_size)
  claim @transfer.digest == sha256.sha256(@payload)

pub fn Parcel.new(stop: u8, update: Update) -> Parcel {
  claim bytes.spells(result.payload, update) and result.transfer.stop == stop
  claim result.transfer.block_count > 0
  claim match update {
    :whole(whole) => result.transfer.base is none and result.transfer.edition == whole.label.edition
    :correction(change) => result.transfer.base == change.base.edition
      and result.transfer.edition == change.label.edition
  }

  payload = bytes.encode(update)
  transfer = Transfer {
    stop,
    base: if update is :correction(change) { change.base.edition } else { none },
    edition: match update {
      :whole(whole) => whole.label.edition
      :correction(change) => change.label.edition
    },
    block_count: u16(payload.size.ceil_div(block_size)),
    digest: sha256.sha256(payload),
  }

  Parcel { transfer, payload }
}

pub fn Parcel.block(self, index: u16) -> Block? {
  claim (result is not none) == (index < @transfer.block_count)
  claim if result is some(block) { block.index == index and @has_block(block) }

  start = Int(index) * block_size
  if start >= @payload.size { return none }
  Block { transfer: @transfer, index, bytes: @payload[start..].first_items(block_size) }
}

pub spec fn Parcel.has_block(self, block: Block) -> Bool {
  block.transfer == @transfer
    and block.index < @transfer.block_count
    and block.bytes == piece(@payload, block.index)
}

// The bytes that go in one block.
pub spec fn piece(payload: [u8], index: Int) -> [u8] {
  payload.first_items(max(index + 1, 0) * block_size)[
    min(max(index, 0) * block_size, payload.size)..
  ]
}

// The blocks that have arrived so far, in any order.
pub type Assembly { pub readonly transfer: Transfer, pub readonly parts: List<List<u8>?> }
  claim @parts.size == @transfer.block_count

pub fn Assembly.new(transfer: Transfer) -> Assembly {
  claim result.transfer == transfer and result.parts.all(part => part is none)

  Assembly { transfer, parts: List.filled(transfer.block_count, none) }
}

// Ignores a block of any other transfer.
pub fn Assembly.add(edit self, block: Block) {
  claim @transfer == old @transfer
  claim every i, part in @parts {
    if block.transfer == @transfer and i == block.index {
      part == block.bytes
    } else {
      part == (old @parts)[i]
    }
  }

  if block.transfer == @transfer and block.index < @parts.size { @parts[block.index] = block.bytes }
}

// Returns the first blocks that are missing, as many as fit in a burst.
pub fn Assembly.wanted(self) -> List<u16> {
  claim result.size == min(@parts.count(part => part is none), burst_blocks)
  claim every index in result { index < @parts.size and @parts[index] is none }
  claim every i in 1..result.size { result[i - 1] < result[i] }

  var indexes = List<u16>()
  for index, part in @parts {
    if part is none and indexes.size < burst_blocks { indexes.push(u16(index)) }
  }

  indexes
}

// Returns none until every block is here, and they add up to what was sent.
pub fn Assembly.payload(self) -> List<u8>? {
  claim (result is not none)
    == (@parts.all(part => part is not none)
      and sha256.sha256_of(joined(@parts)) == @transfer.digest)
  claim if result is some(payload) {
    payload == joined(@parts) and sha256.sha256(payload) == @transfer.digest
  }

  if @parts.any(part => part is none) { return none }
  payload = @parts.filter_map(part => part).join([])
  if sha256.sha256(payload) == @transfer.digest { payload } else { none }
}

pub spec fn joined(parts: [List<u8>?]) -> [u8] { parts.filter_map(part => part).join([]) }

// Once all of a parcel's blocks have been added, in whatever order, its payload comes out.
pub proof fn blocks_add_up(parcel: Parcel, assembly: Assembly) {
  require assembly.transfer == parcel.transfer
  require every i, part in assembly.parts { part is some(got) and got == piece(parcel.payload, i) }

  claim joined(assembly.parts) == parcel.payload
  claim assembly.payload() == parcel.payload

  pieces_join(parcel.payload, assembly.parts)
}

proof fn pieces_join(payload: [u8], parts: [List<u8>?]) {
  require every i, part in parts { part is some(got) and got == piece(payload, i) }

  claim joined(parts) == payload.first_items(parts.size * block_size)

  if parts.size > 0 { pieces_join(payload, parts[..parts.size - 1]) }
}

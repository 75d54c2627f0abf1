// The datagrams that pass between a handheld and the server. Each is the handheld's id, a Message
// in Stet's binary format, and the first 16 bytes of an HMAC-SHA-256 of both.
import bytes { Bytes }
import codec
import sha256
import ./chart { Edition }
import ./transfer { Block, Transfer, burst_blocks }
import ./units { Meters }

pub const max_datagram_size = 1_200
const id_size = 8
const secret_size = 32
const signature_size = 16

// The newest round that a handheld has heard anything of, with a bit for each datagram that came.
pub data Heard { round: u32 = 0, slots: u8 = 0 }

// Asking for these blocks acknowledges every other block before them.
pub data Progress { transfer: Transfer, wanted: List<u16> } where wanted.size <= burst_blocks

// Where a handheld set out from, which shows the silence before the server first accepts a report.
pub data Outset {
  position: Meters,   // the first that it was given since it started
  round: u32,         // the last report that it had made by then, or 0
  answered: u32 = 0,  // the rounds since that one that it has heard anything of
}

// A report says all that the handheld has, so any of them can be lost, and the server can restart.
pub data Report {
  boot: u32,               // chosen at random whenever the handheld starts
  round: u32,              // counts the reports since then
  token: u64,              // from the server's latest challenge
  position: Meters?,       // none without a recent fix
  outset: Outset? = none,  // none once it has had any reply but a challenge
  heard: Heard,
  // the complete edition that it has for each stop, as far as it knows of any
  ready: List<Edition?>,
  misfits: List<u8> = [],  // the stops whose complete edition a correction didn't fit
  progress: Progress?,     // the transfer that it last had a block of, if unfinished
}

pub fn Report.edition_for(self, stop: Int) -> Edition? {
  claim result == if 0 <= stop < @ready.size { @ready[stop] } else { none }

  try @ready.get(stop)
}

// The edition that a correction may be made for.
pub fn Report.base_for(self, stop: Int) -> Edition? {
  if @misfits.any(misfit => misfit == stop) { none } else { @edition_for(stop) }
}

pub fn Report.progress_for(self, stop: Int) -> Progress? {
  progress = try @progress
  if progress.transfer.stop == stop { progress } else { none }
}

pub type Content =
  | challenge(token: u64)  // Repeat this, to show that the report was new and its address is real.
  | idle                   // There's nothing to send.
  | probe(List<u8>)        // This is padding, which measures the signal.
  | block(Block)
  | withdrawn(Transfer)  // Drop this transfer, whose edition a restored server doesn't have.

pub type Slot = u8 where it < burst_blocks

// One datagram of the burst that answers a report.
pub data Reply { boot: u32, round: u32, slot: Slot, content: Content }

pub type Message = report(Report) | reply(Reply)
Message is Bytes

// One conductor's key, for one trip.
pub data Credential { id: List<u8>, secret: List<u8> }
  where id.size == id_size, secret.size == secret_size

pub fn Credential.random() -> Credential {
  Credential { id: Random.bytes(id_size), secret: Random.bytes(secret_size) }
}

pub fn Credential.hex(self) -> Text { codec.hex(@id + @secret) }

pub fn Credential.from_hex(text: Str) -> Credential? {
  raw = try codec.from_hex(text)
  if raw.size != id_size + secret_size { return none }
  Credential { id: raw[..id_size], secret: raw[id_size..] }
}

fn Credential.signature(self, signed: [u8]) -> List<u8> {
  copy sha256.hmac_bytes(@secret, signed)[..signature_size]
}

pub fn Credential.seal(self, message: Message) -> List<u8> {
  signed = @id + bytes.encode(message)
  signed + @signature(signed)
}

// Says whose key to try. It's only a claim until `open` succeeds.
pub fn claimed_id(datagram: [u8]) -> [u8] { datagram.first_items(id_size) }

pub fn Credential.open(self, datagram: [u8]) -> Message? {
  // Nothing opens unless all of it is signed with this key's secret.
  spec end = datagram.size - 16
  claim if result is not none {
    end >= id_size and datagram[end..] == sha256.hmac_of(@secret, datagram[..end])[..16]
  }

  if datagram.size < id_size + signature_size { return none }
  signed = datagram[..datagram.size - signature_size]
  if not sha256.constant_time_eq(@signature(signed), datagram[signed.size..]) { return none }
  bytes.try_decode<Message>(signed[id_size..])
}

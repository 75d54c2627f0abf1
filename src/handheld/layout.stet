// The names of the folder's files. A page and its receipt are in one of three places:
//
//               page                                       receipt
//   in view     TRIP.STATION.txt                           .receipts/STOP.EDITION
//   put away    earlier/TRIP.STATION.txt                   earlier/.receipts/KEY.TRIP.STATION.receipt
//   hidden      earlier/.receipts/KEY.TRIP.STATION.page    the same
//
// KEY is a key's fingerprint. A page is hidden once another key's needs its name in `earlier`. A
// receipt leaves the folder before its page and comes back after it, so a change of keys that was
// cut short can leave a page in view with its receipt in `earlier`.
part of folder

const owner_record = ".key-fingerprint"  // says whose charts are in view
const change_marker = ".changing-keys"   // says that some of the owner's charts may be in `earlier`
const receipts = ".receipts"
const earlier_receipts = "earlier/.receipts"

fn owner_file(folder: Path) -> Path { "{folder}/{owner_record}" }
fn marker_file(folder: Path) -> Path { "{folder}/{change_marker}" }

// ## Keys

// This tells keys apart, and doesn't give away their secrets.
data Fingerprint { hex: Text }

// The owner of a folder whose record is missing or cut short. No receipt is theirs.
const nobody = Fingerprint { hex: "" }

fn fingerprint(key: Credential) -> Fingerprint {
  Fingerprint { hex: codec.hex(sha256.sha256(key.id + key.secret)) }
}

// This is what's saved as the folder's record, and what goes into each receipt's checksum.
fn Fingerprint.record(self) -> Text { "{@hex}\n" }

fn Fingerprint.from_record(record: [u8]) -> Fingerprint {
  Fingerprint { hex: record.utf8_lossy().strip_suffix("\n") else return nobody }
}

// ## In view

fn chart_name(label: Label) -> Text { "{label.trip}.{label.station}" }
fn page_name(label: Label) -> Text { "{chart_name(label)}.txt" }
fn page_file(folder: Path, label: Label) -> Path { "{folder}/{page_name(label)}" }

fn Receipt.name(self) -> Text { "{@stop}.{@chart.label.edition}" }

fn is_receipt_of(name: Str, stop: u8) -> Bool { name.starts_with("{stop}.") }

// Returns none unless that's the name of one of the stop's receipts.
fn edition_in(name: Str, stop: u8) -> Int? { name.strip_prefix("{stop}.")?.to_int() }

// ## In `earlier`

fn in_earlier(page: Str) -> Text { "earlier/{page}" }

// A file in earlier/.receipts. `chart` is TRIP.STATION.
data Hidden { owner: Fingerprint, chart: Text, kind: Kind }
type Kind = receipt | page

fn hidden_file(owner: Fingerprint, label: Label, kind: Kind) -> Text {
  Hidden { owner, chart: chart_name(label), kind }.file()
}

fn Hidden.file(self) -> Text { "{earlier_receipts}/{@owner.hex}.{@chart}.{@kind.name}" }

fn Hidden.from_name(name: Str) -> Hidden? {
  (hex, rest) = name.cut('.')
  (chart, ending) = (try rest).cut_last('.')
  Hidden { owner: Fingerprint { hex }, chart, kind: try Kind.from_name(try ending) }
}

// The name that its chart's page has when it isn't hidden.
fn Hidden.page_name(self) -> Text { "{@chart}.txt" }

// Whether a file in earlier/.receipts is named for that key, even if it's no receipt or page.
fn is_named_for(name: Str, owner: Fingerprint) -> Bool { name.starts_with("{owner.hex}.") }

// What the server remembers of a handheld between reports. None of it is saved.
//
// A signature doesn't show that a report is new, or that it came from the address on it. So a
// handheld is served only once it has repeated a token that was sent to that address.
import bytes
import sha256
import shared_state { SharedState, Table, Visitor }
import /share/wire { Report }
import ./coverage { Sample, Stamp }
import ./meter { Meter }
import ./outlook { Fix }
import ./pacer { Pacer }
import ./unfinished { Unfinished }

// A report as it arrived. `stamp` is the map's at that time.
pub data Contact { report: Report, address: Text, at: Moment, stamp: Stamp }

// `nonce` changes whenever a token is first accepted, so no earlier token can be accepted again.
pub type Session {
  nonce: List<u8>,
  pub readonly last: Contact? = none,
  fix: Fix? = none,  // Unlike the meter's last position, this outlasts a restart of the handheld.
  begun: Unfinished = Unfinished(),
  pub meter: Meter = Meter(),
  pub pacer: Pacer = Pacer(),
}

pub fn Session.new() -> Session { Session { nonce: Random.bytes(16) } }

pub type Admission =
  | admitted(samples: List<Sample>, begun: Unfinished)
  | challenged(token: u64)
  | stale

pub fn Session.admit(edit self, contact: Contact, uptime: Duration) -> Admission {
  // A report is admitted if it's new, and has the token for its own address.
  claim (result is :admitted(_, _))
    == (not (old self).has_seen(contact.report)
      and ((old self).knows(contact) or contact.report.token == (old self).token_for(contact)))
  claim if result is :admitted(_, _) { @last == contact } else { identical(self, old self) }
  claim if result is :admitted(_, _) {
    @fix
      == if contact.report.position is some(position) {
        Fix { position, at: contact.at }
      } else {
        old @fix
      }
  }

  claim if result is :challenged(token) { token == @token_for(contact) }

  report = contact.report
  earlier = if @last is some(last) and last.report.boot == report.boot { copy @last } else { none }
  if earlier is some(last) and report.round <= last.report.round { return :stale }

  is_known =
    earlier is some(last) and last.address == contact.address and last.report.token == report.token
  if not is_known {
    token = @token_for(contact)
    if report.token != token { return :challenged(token) }
    @nonce = Random.bytes(16)
  }

  // These are about one start of the handheld. They outlast a change of address, which often
  // follows a dead zone.
  if earlier is none {
    @begun = Unfinished()
    @meter = Meter.from_outset(report, uptime)
    @pacer = Pacer()
  }

  @last = contact
  if report.position is some(position) { @fix = Fix { position, at: contact.at } }
  @begun.observe(report)
  :admitted(@meter.observe(report), @begun)
}

spec fn Session.has_seen(self, report: Report) -> Bool {
  @last is some(last) and last.report.boot == report.boot and last.report.round >= report.round
}

// Whether the last report that was admitted had the same token, from the same start and address.
spec fn Session.knows(self, contact: Contact) -> Bool {
  @last is some(last)
    and last.address == contact.address
    and last.report.boot == contact.report.boot
    and last.report.token == contact.report.token
}

fn Session.token_for(self, contact: Contact) -> u64 {
  mac = sha256.hmac_bytes(@nonce, bytes.encode((contact.address, contact.report.boot)))
  mac.be64(0) else panic("an HMAC has 32 bytes")
}

// Each session is kept under its handheld's id.
pub type Registry { pub sessions: Table<List<u8>, Session> = Table() }

fn Registry.visit_tables(edit self, edit visitor: Visitor) { @sessions.visit(edit visitor) }

pub shared port Sessions = SharedState<Registry>

pub fn new_registry() -> SharedState<Registry> {
  shared_state.new(Registry {}, Registry.visit_tables)
}

// What a handheld's admitted reports have said. The fix may be from an earlier one than the
// contact.
pub data Snapshot { contact: Contact, fix: Fix?, begun: Unfinished }

// Returns none if no report has been admitted with that key since the server started.
pub fn latest(id: List<u8>) -> Snapshot? {
  shared_state.read(Sessions, registry => {
    session = registry.sessions.get(id) else return none
    contact = session.last else return none
    Snapshot { contact, fix: session.fix, begun: session.begun }
  })
}

// Keeps one handheld's bursts from piling up on a slow link.
//
// A reply that hasn't been heard may be lost, and then sending again is right. But if replies come
// late they're waiting in a queue, and sending again only puts copies ahead of what's still needed.
import /share/transfer { burst_blocks }
import /share/wire { Heard, Report }

data Sent { round: u32, datagrams: Datagrams }
type Datagrams = Int where 1 <= it <= burst_blocks

// A queue keeps its order, so nothing is still in it once its last datagram or a later one is
// heard.
fn Sent.is_through(self, heard: Heard) -> Bool {
  heard.round > @round or (heard.round == @round and heard.slots >> (@datagrams - 1) != 0)
}

pub type Pacer {
  heard: Heard = Heard {},
  last_reply: Sent? = none,
  last_burst: Sent? = none,  // the last reply that was more than a bare acknowledgment
  is_backed_up: Bool = false,
}

pub fn Pacer.new() -> Pacer { Pacer {} }

// Returns how many blocks and probes answer this report. If that's 0, a small datagram goes in
// their place, which shows when the queue has emptied.
pub fn Pacer.burst_size(edit self, report: Report, blocks: Size, needs_probe: Bool) -> Size {
  require blocks <= burst_blocks

  @observe(report.heard)
  size = if not @is_backed_up {
    if needs_probe { burst_blocks } else { blocks }
  } else if @last_burst is some(burst) and not burst.is_through(report.heard) {
    0
  } else {
    blocks
  }

  @last_reply = Sent { round: report.round, datagrams: max(size, 1) }
  if size > 0 { @last_burst = @last_reply }
  size
}

// The link is backed up from when a reply comes late until one gets through within its round.
fn Pacer.observe(edit self, heard: Heard) {
  earlier = replace(edit @heard, heard)
  reply = @last_reply else return
  if reply.is_through(heard) {
    @is_backed_up = false
  } else if heard != earlier and heard.round < reply.round {
    @is_backed_up = true
  }
}

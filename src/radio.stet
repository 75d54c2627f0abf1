// The handhelds' side of the server. It sends nothing unasked: each report gets one burst.
import net
import shared_state
import tasks
import server/rules
import /share/transfer { Transfer, block_size }
import /share/wire { Content, Credential, Reply, Report, Slot, max_datagram_size }
import ./coverage { Sample }
import ./dispatch
import ./last_heard
import ./session { Contact, Session, Sessions }
import ./state { Handheld, State, database }
import ./unfinished { Unfinished }

data Datagram { sender: net.Peer, bytes: List<u8> }

// Gives each datagram a task of its own, until it's canceled.
pub fn serve(socket: net.Socket) {
  started = Clock.monotonic()
  tasks.workers<Datagram>(
    limits: tasks.request_limits,
    () => next_datagram(socket),
    datagram => answer(socket, datagram, Clock.monotonic() - started),
  )
  if not tasks.is_canceled() { panic("the UDP socket failed") }
}

fn next_datagram(socket: net.Socket) -> tasks.Next<Datagram> {
  var bytes = List<u8>()
  match Udp.receive(socket, edit bytes, max_datagram_size) {
    :ok(_, sender) => :ok(Datagram { sender, bytes })
    :refused | :timed_out => :not_yet
    :closed | :canceled | :malformed => :done
  }
}

// Anything but a signed report is met with silence.
fn answer(socket: net.Socket, datagram: Datagram, uptime: Duration) {
  // Only a report that was signed with a current key is answered, and with the same key.
  claim before send(_, to, signer, answered, _) {
    identical(to, datagram.sender)
      and last State.handheld returned some(holder)
      and holder.credential == signer
      and last Credential.open(key, opened) returned some(:report(report))
      and key == signer
      and opened == datagram.bytes
      and report == answered
  }

  // Its blocks were chosen for that key's conductor, once the report was admitted.
  claim before dispatch.next_blocks(_, conductor, chosen_for, resumed, _) {
    last State.handheld returned some(holder)
      and holder == conductor
      and last Credential.open returned some(:report(report))
      and report == chosen_for
      and last Session.admit returned :admitted(_, begun)
      and identical(begun, resumed)
  }

  claim before send(_, _, _, _, burst) {
    every content in burst {
      if content is :block(block) {
        last dispatch.next_blocks returned blocks and blocks.has(block)
      }
    }
  }

  state = database.state()
  handheld = state.handheld(wire.claimed_id(datagram.bytes)) else return
  credential = handheld.credential
  some(:report(report)) = credential.open(datagram.bytes) else return
  endpoint = datagram.sender.endpoint() else return

  contact = Contact { report, address: "{endpoint}", at: Clock.now(), stamp: state.stamp }
  admission = shared_state.change(Sessions, (registry, _) => {
    if not registry.sessions.has(credential.id) { registry.sessions.put(credential.id, Session()) }
    registry.sessions.at_to_edit(credential.id).admit(contact, uptime)
  })

  match admission {
    :stale => {}
    :challenged(token) => send(socket, datagram.sender, credential, report, [:challenge(token)])
    :admitted(samples, begun) => {
      burst = burst_for(state, handheld, contact, begun)
      send(socket, datagram.sender, credential, report, burst)

      // This comes last, so that no chart waits for the disk.
      save_report(state, handheld, report, samples)
    }
  }
}

fn burst_for(
  state: State,
  handheld: Handheld,
  contact: Contact,
  begun: Unfinished,
) -> List<Content> {
  if withdrawn(state, handheld, contact.report) is some(lost) { return [:withdrawn(lost)] }

  blocks = dispatch.next_blocks(state, handheld, contact.report, begun, contact.at)
  size = shared_state.change(Sessions, (registry, _) => {
    edit link = registry.sessions.at_to_edit(handheld.credential.id)
    count = link.pacer.burst_size(contact.report, blocks.size, link.meter.needs_probe())
    link.meter.note_sent(count)
    count
  })

  if size == 0 { return [:idle] }

  var burst = blocks.map(block => Content.block(block))
  burst.grow_to(size, :probe(List.filled(block_size, 0)))
  burst
}

// A handheld takes no block of a lower edition than the one that it's fetching. After a restore
// from a backup, that may be higher than any that the server has.
fn withdrawn(state: State, handheld: Handheld, report: Report) -> Transfer? {
  begun = (try report.progress).transfer
  newest = state.newest(handheld.trip, begun.stop)?.label.edition
  if newest is some(edition) and edition >= begun.edition { none } else { begun }
}

// A datagram that can't be sent is like one that's lost: the next report asks for it again.
fn send(
  socket: net.Socket,
  to: net.Peer,
  credential: Credential,
  report: Report,
  burst: [Content],
) {
  claim before Credential.seal(signer, message) {
    signer == credential and message is :reply(reply) and burst.has(reply.content)
  }

  claim before Udp.reply(_, peer, datagram) {
    identical(peer, to) and last Credential.seal returned sealed and sealed == datagram
  }

  for slot, content in burst {
    reply = Reply { boot: report.boot, round: report.round, slot: Slot(slot), content }
    _ = Udp.reply(socket, to, credential.seal(:reply(reply)))
  }
}

// Saves what the report teaches the map, and where and when its trip was heard, in one change.
fn save_report(saved: State, handheld: Handheld, report: Report, samples: [Sample]) {
  if samples.is_empty() and last_heard.is_up_to_date(saved, handheld, report) { return }

  run = saved.run_of(handheld)
  database.change(rules.no_caller(), (state, _) => {
    state.learn(run.serial, samples)
    last_heard.note(edit state, run, handheld.conductor.name, report)
  }) catch e {
    Log.line("can't save a signal measurement: {e}")
  }
}

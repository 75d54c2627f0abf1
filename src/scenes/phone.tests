// A handheld that a test plays by hand, a round at a time, against the real server.
import server/scenarios { udp_connect_to, write_bytes }
import /share/transfer { Block }
import /share/units { Meters }
import /share/wire { Credential, Reply }
import /src/handheld/inbox { Inbox }
import ./commands { sample_trip }
import ./scene { new_key, office }

pub data Phone { name: Text, key: Credential, inbox: Inbox = Inbox(1), last_sent: List<u8> = [] }

// Sends a datagram from the named socket, and returns all that come back.
pub fn transmit(name: Str, datagram: [u8]) -> List<List<u8>> {
  udp_connect_to(name, 8090)
  var replies = List<List<u8>>(), next = write_bytes(name, datagram, 100ms).bytes()
  while not next.is_empty() {
    replies.push(next)
    next = write_bytes(name, [], 100ms).bytes()
  }

  replies
}

pub fn Phone.contents(self, datagrams: [List<u8>]) -> List<Reply> {
  datagrams.map(datagram => {
    some(:reply(reply)) = @key.open(datagram) else panic("that isn't a reply")
    reply
  })
}

// Plays one round, and returns the kind of each datagram that answered it.
pub fn Phone.round(edit self, position: Meters? = none) -> List<Text> {
  @last_sent = @key.seal(:report(@inbox.report(position)))
  replies = @contents(transmit(@name, @last_sent))
  for reply in replies { _ = @inbox.receive(reply) }
  replies.map(reply => "{reply.content.name}")
}

// Plays one round, and returns the blocks that were sent, whether or not they arrived.
pub fn Phone.fetch(edit self, position: Meters?, arrives: fn(Block) -> Bool) -> List<Block> {
  var sent = List<Block>()
  for reply in @contents(transmit(@name, @key.seal(:report(@inbox.report(position))))) {
    if reply.content is :block(block) {
      sent.push(block)
      if not arrives(block) { continue }
    }

    _ = @inbox.receive(reply)
  }

  sent
}

// Reports at every 250 m, with full signal.
pub fn Phone.travel(edit self, from: Meters, to: Meters) {
  for step in 0..=(to - from).abs() / 250 {
    _ = @round(Meters(from + step * 250 * (to - from).sign()))
  }
}

pub fn Phone.passengers(self) -> List<Text> {
  ready = @inbox.trays[1].ready else panic("no chart is ready")
  ready.seats.values().map(passenger => "{passenger.name}")
}

pub fn greeted_phone(conductor: Str) -> Phone {
  var phone = Phone { name: conductor, key: new_key(conductor) }
  expect phone.round() == ["challenge"]
  phone
}

pub fn run_good_trips(count: Int) {
  for _ in 0..count {
    expect office(sample_trip) == "OK"
    var phone = greeted_phone("ann")
    phone.travel(0, 10_000)
    expect office("end T1") == "OK"
  }
}

// ## For generated tests

pub type Break = server_restart | new_key | handheld_restart
pub type OnRoute = Int where 0 <= it <= 10_000
pub type Bursts = Int where 1 <= it <= 5

// Links on which a burst takes longer than a round.
import server/scenarios { wait }
import /share/transfer { round_time }
import /share/units { Meters }
import ./commands { chart_command, sample_trip }
import ./phone { Bursts, Phone, greeted_phone, transmit }
import ./scene { new_key, office, with_server }

with scenarios

// The way to a handheld, on which datagrams wait their turn. One that finds the queue full is lost.
type Link {
  bytes_per_second: Int,
  delay: Duration,
  queue_size: Int,  // in bytes
  free_at: Moment = Moment.epoch(),
  on_the_way: Deque<(Moment, List<u8>)> = Deque(),
}

fn Link.time_for(self, size: Int) -> Duration { 1s * size / @bytes_per_second }

fn Link.carry(edit self, now: Moment, datagram: [u8]) {
  if @free_at > now + @time_for(@queue_size) { return }
  @free_at = max(@free_at, now) + @time_for(datagram.size)
  @on_the_way.push_back((@free_at + @delay, copy datagram))
}

// Plays rounds at a kilometer a minute, with the replies coming over the link.
fn Phone.ride(edit self, edit link: Link, from: Meters, length: Duration) {
  for round in 0..length / round_time {
    began = Clock.now()
    report = @inbox.report(Meters(from + round * 100 / 3))
    for datagram in transmit(@name, @key.seal(:report(report))) { link.carry(began, datagram) }

    round_end = began + round_time
    while link.on_the_way.first() is some((arrival, _)) and arrival <= round_end {
      (_, datagram) = link.on_the_way.pop_front() else panic("it has a first")
      for reply in @contents([datagram]) { _ = @inbox.receive(reply) }
    }

    wait(round_end - Clock.now())
  }
}

fn Phone.edition(self) -> Int? { Int(try (try @inbox.trays.get(1)).ready?.label.edition) }

test "a chart that a slow link can carry in 20 seconds comes within a minute" {
  with_server(() => {
    expect office(sample_trip) == "OK"
    var phone = Phone { name: "ann", key: new_key("ann") }
    var link = Link { bytes_per_second: 1_000, delay: 300ms, queue_size: 32_000 }
    phone.ride(edit link, 0, each(0m, 2m))
    expect office(chart_command(1, none, List.filled(500, "A passenger's name"))) == "OK"
    phone.ride(edit link, 2_000, 1m)
    expect phone.edition() == 1
  })
}

data Channel { speed: Speed, delay: Delay, queue: QueueSize }
type Delay = Int where 0 <= it <= 30       // in tenths of a second
type QueueSize = Int where 5 <= it <= 200  // in kilobytes

table Speed | bytes_per_second: Int {
  crawling  | 250
  poor      | 500
  slow      | 1_000
  marginal  | 2_000
  fast      | 50_000
}

fn Channel.link(self) -> Link {
  Link {
    bytes_per_second: @speed.bytes_per_second,
    delay: 100ms * @delay,
    queue_size: @queue * 1_000,
  }
}

// The time for a full burst to get through, and for the handheld to say so.
fn Link.burst_time(self) -> Duration { @time_for(4_700) + @delay + round_time }

type IdleRounds = Int where 0 <= it <= 30

test "on any link, each burst of a chart takes at most twice what it has to" (
  channel: Channel,
  idle: IdleRounds,
  bursts: Bursts,
) {
  with_server(() => {
    expect office(sample_trip) == "OK"
    var phone = greeted_phone("ann"), link = channel.link()
    phone.ride(edit link, 0, round_time * idle)
    expect office(chart_command(1, none, List.filled(bursts * 120, "A passenger's name"))) == "OK"

    // Padding may be on its way already.
    phone.ride(edit link, 1_000, link.burst_time() * 2 * (bursts + 1))
    expect phone.edition() == 1
  })
}

test "on a slow link that's as it was, an overdue chart still beats the dead zone" {
  channel = Channel { speed: each(Speed.all), delay: each(3, 15), queue: 64 }
  with_server(() => {
    expect office(sample_trip) == "OK"
    var scout = greeted_phone("ann"), link = channel.link()
    scout.ride(edit link, 0, 5m)
    for command in ["end T1", sample_trip] { expect office(command) == "OK" }

    expect office(chart_command(1, "09:00", List.filled(500, "A passenger's name"))) == "OK"
    var phone = greeted_phone("ann")
    link = channel.link()
    phone.ride(edit link, 0, 5m)
    expect phone.edition() == 1
  })
}

// These play a handheld by hand, against the real server.
import tasks
import server/scenarios {
  checkpoint, kill, move_clock, send_sigterm, set_disk_fault, start, udp_connect_to, wait,
  write_bytes,
}
import /share/chart { Edition }
import /share/samples { at_time, first_report, names_filling }
import /share/transfer { Block, Transfer, round_time }
import /share/units { Meters }
import /share/wire { Credential, Reply }
import /src/handheld/inbox { Inbox }
import ./commands {
  Conductor, Stop, ann, ash, birch, bo, chart_command, sample_trip, stop, trip_command,
  trip_to_cedar, trip_with_halts,
}
import ./scene { cell_rates, new_key, office, with_server }

with scenarios

type Phone { name: Text, key: Credential, inbox: Inbox = Inbox(1), last_sent: List<u8> = [] }

// Sends a datagram from the named socket, and returns all that come back.
fn transmit(name: Str, datagram: [u8]) -> List<List<u8>> {
  udp_connect_to(name, 8090)
  var replies = List<List<u8>>(), next = write_bytes(name, datagram, 100ms).bytes()
  while not next.is_empty() {
    replies.push(next)
    next = write_bytes(name, [], 100ms).bytes()
  }

  replies
}

fn Phone.contents(self, datagrams: [List<u8>]) -> List<Reply> {
  datagrams.map(datagram => {
    some(:reply(reply)) = @key.open(datagram) else panic("that isn't a reply")
    reply
  })
}

// Plays one round, and returns the kind of each datagram that answered it.
fn Phone.round(edit self, position: Meters? = none) -> List<Text> {
  @last_sent = @key.seal(:report(@inbox.report(position)))
  replies = @contents(transmit(@name, @last_sent))
  for reply in replies { _ = @inbox.receive(reply) }
  replies.map(reply => "{reply.content.name}")
}

fn Phone.passengers(self) -> List<Text> {
  ready = @inbox.trays[1].ready else panic("no chart is ready")
  ready.seats.values().map(passenger => "{passenger.name}")
}

fn greeted_phone(conductor: Str) -> Phone {
  var phone = Phone { name: conductor, key: new_key(conductor) }
  expect phone.round() == ["challenge"]
  phone
}

fn with_chart(scene: fn()) {
  with_server(() => {
    for command in [sample_trip, chart_command(1, "09:05", ["Asha"])] {
      expect office(command) == "OK"
    }

    scene()
  })
}

test "conductors who report at once each get their own coach, as the office publishes" {
  with_chart(() => {
    var phones = [greeted_phone("ann"), greeted_phone("bo")]
    simulate(only: [], () => {
      _ = tasks.all(
        () => tasks.each(edit phones, (_, phone) => { _ = phone.round() }),
        () => { expect office(chart_command(2, none, ["Ben"])) == "OK" },
      )
    })

    for edit phone in phones { _ = phone.round() }
    expect phones[0].passengers() == ["Ben"] and phones[1].passengers() == ["Zed"]
  })
}

test "a stranger, a forger and the holder of a revoked key get no reply" {
  with_chart(() => {
    revoked = new_key("ann")
    key = new_key("ann")
    forged = Credential { ..key, secret: revoked.secret }
    expect transmit("x", "hello").is_empty()
    expect transmit("x", revoked.seal(:report(first_report))).is_empty()
    expect transmit("x", forged.seal(:report(first_report))).is_empty()

    [challenge] = transmit("x", key.seal(:report(first_report))) else panic("no challenge")
    expect transmit("x", challenge).is_empty()
    expect office("end T1") == "OK"
    expect transmit("x", key.seal(:report(first_report))).is_empty()
  })
}

test "a key that was in use gets nothing once it's replaced, or its trip's name is used again" {
  with_chart(() => {
    var phone = greeted_phone("ann")
    expect phone.round() == ["block"]
    if each(true, false) {
      _ = new_key("ann")
    } else {
      for command in ["end T1", sample_trip] { expect office(command) == "OK" }
    }

    expect office(chart_command(2, none, ["Ben"])) == "OK"
    expect phone.round().is_empty()
    kill()
    start([])
    expect phone.round().is_empty()
  })
}

test "a replayed report gets at most one datagram, which is smaller than itself" {
  with_chart(() => {
    var phone = greeted_phone("ann")
    expect phone.round() == ["block"]
    recorded = copy phone.last_sent
    for name in ["ann", "spy"] { expect transmit(name, recorded).is_empty() }

    phone.inbox = Inbox(2)  // The handheld restarts, and so do its round numbers.
    expect phone.round() == ["challenge"] and phone.round() == ["block"]
    for name in ["ann", "spy"] {
      expect transmit(name, recorded) is [reply] and reply.size < recorded.size
    }

    expect phone.round() == ["idle"]
  })
}

test "a handheld carries on after its address changes or the server restarts" {
  with_chart(() => {
    var phone = greeted_phone("ann")
    expect phone.round() == ["block"]
    expect office(chart_command(2, none, ["Ben"])) == "OK"
    if each(true, false) {
      phone.name = "elsewhere"
    } else {
      kill()
      start([])
    }

    expect phone.round() == ["challenge"] and phone.round() == ["block"]
    expect phone.passengers() == ["Ben"]
  })
}

test "each cell is probed once, and a full disk doesn't hold up a chart" {
  with_chart(() => {
    var phone = greeted_phone("ann")
    expect phone.round(100).join(" ") == "block" + " probe".repeat(7)
    expect phone.round(200) == ["idle"]
    expect office(chart_command(2, none, ["Ben"])) == "OK"
    set_disk_fault(:full)
    expect phone.round(600).size == 8 and phone.passengers() == ["Ben"]
  })
}

// One report, made a kilometer further on than the one before.
data Call { is_from_ann: Bool, has_position: Bool }

test "an ended trip's route is dead beyond the last position that anyone gave" (calls: [Call; 6]) {
  with_server(() => {
    expect office(sample_trip) == "OK"
    var phones = [greeted_phone("ann"), greeted_phone("bo")]
    for km, call in calls {
      position = if call.has_position { Meters(km * 1_000) } else { none }
      _ = phones[if call.is_from_ann { 0 } else { 1 }].round(position)
    }

    expect office("end T1") == "OK"
    if calls.find_last_where(call => call.has_position) is some(km) {
      expect office("map")
        .ends_with("\"from_km\":{km}.500,\"to_km\":10.500,\"bytes_per_second\":0}]")
    } else {
      expect office("map") == "OK []"
    }
  })
}

test "a shutdown doesn't wait for the handhelds" {
  with_chart(() => {
    _ = greeted_phone("ann")
    since = checkpoint()
    send_sigterm()
    expect since.exit_codes() == [0] and checkpoint().at - since.at < 1_000
  })
}

test "the office sees a chart as ready only once the handheld has acknowledged all of it" {
  with_chart(() => {
    var phone = greeted_phone("ann")
    expect office("status T1")
      == `OK [{"conductor":"ann","charts":[]},{"conductor":"bo","charts":[]}]`
    expect office(chart_command(2, "09:05", List.filled(200, "Asha"))) == "OK"
    for _ in 0..2 {
      expect phone.round().has("block")
      expect office("status T1").contains(`{"station":"BIRCH","state":"sending"}`)
    }

    expect phone.round() == ["idle"]
    expect office("status T1").contains(`"state":"ready","has":{"provisional":2}}`)
    expect office(chart_command(3, none, ["Ben"])) == "OK"
    expect phone.round() == ["block"]
    expect office("status T1").contains(`"state":"correcting","has":{"provisional":2}}`)
    expect phone.round() == ["idle"]
    expect office("status T1").contains(`"state":"ready","has":{"final":3}}`)
  })
}

// ## Slow links

// The way to a handheld, on which datagrams wait their turn. One that finds the queue full is lost.
type Link {
  bytes_per_second: Int,
  delay: Duration,
  queue_size: Int,  // in bytes
  free_at: Moment = Moment.epoch(),
  on_the_way: Deque<(Moment, List<u8>)> = Deque(),
}

fn Link.time_for(self, size: Int) -> Duration { 1s * size / @bytes_per_second }

fn Link.carry(edit self, now: Moment, datagram: [u8]) {
  if @free_at > now + @time_for(@queue_size) { return }
  @free_at = max(@free_at, now) + @time_for(datagram.size)
  @on_the_way.push_back((@free_at + @delay, copy datagram))
}

// Plays rounds at a kilometer a minute, with the replies coming over the link.
fn Phone.ride(edit self, edit link: Link, from: Meters, length: Duration) {
  for round in 0..length / round_time {
    began = Clock.now()
    report = @inbox.report(Meters(from + round * 100 / 3))
    for datagram in transmit(@name, @key.seal(:report(report))) { link.carry(began, datagram) }

    round_end = began + round_time
    while link.on_the_way.first() is some((arrival, _)) and arrival <= round_end {
      (_, datagram) = link.on_the_way.pop_front() else panic("it has a first")
      for reply in @contents([datagram]) { _ = @inbox.receive(reply) }
    }

    wait(round_end - Clock.now())
  }
}

fn Phone.edition(self) -> Int? { Int(try (try @inbox.trays.get(1)).ready?.label.edition) }

test "a chart that a slow link can carry in 20 seconds comes within a minute" {
  with_server(() => {
    expect office(sample_trip) == "OK"
    var phone = Phone { name: "ann", key: new_key("ann") }
    var link = Link { bytes_per_second: 1_000, delay: 300ms, queue_size: 32_000 }
    phone.ride(edit link, 0, each(0m, 2m))
    expect office(chart_command(1, none, List.filled(500, "A passenger's name"))) == "OK"
    phone.ride(edit link, 2_000, 1m)
    expect phone.edition() == 1
  })
}

data Channel { speed: Speed, delay: Delay, queue: QueueSize }
type Delay = Int where 0 <= it <= 30       // in tenths of a second
type QueueSize = Int where 5 <= it <= 200  // in kilobytes

table Speed | bytes_per_second: Int {
  crawling  | 250
  poor      | 500
  slow      | 1_000
  marginal  | 2_000
  fast      | 50_000
}

fn Channel.link(self) -> Link {
  Link {
    bytes_per_second: @speed.bytes_per_second,
    delay: 100ms * @delay,
    queue_size: @queue * 1_000,
  }
}

// The time for a full burst to get through, and for the handheld to say so.
fn Link.burst_time(self) -> Duration { @time_for(4_700) + @delay + round_time }

type Bursts = Int where 1 <= it <= 5
type IdleRounds = Int where 0 <= it <= 30

test "on any link, each burst of a chart takes at most twice what it has to" (
  channel: Channel,
  idle: IdleRounds,
  bursts: Bursts,
) {
  with_server(() => {
    expect office(sample_trip) == "OK"
    var phone = greeted_phone("ann"), link = channel.link()
    phone.ride(edit link, 0, round_time * idle)
    expect office(chart_command(1, none, List.filled(bursts * 120, "A passenger's name"))) == "OK"

    // Padding may be on its way already.
    phone.ride(edit link, 1_000, link.burst_time() * 2 * (bursts + 1))
    expect phone.edition() == 1
  })
}

test "on a slow link that's as it was, an overdue chart still beats the dead zone" {
  channel = Channel { speed: each(Speed.all), delay: each(3, 15), queue: 64 }
  with_server(() => {
    expect office(sample_trip) == "OK"
    var scout = greeted_phone("ann"), link = channel.link()
    scout.ride(edit link, 0, 5m)
    for command in ["end T1", sample_trip] { expect office(command) == "OK" }

    expect office(chart_command(1, "09:00", List.filled(500, "A passenger's name"))) == "OK"
    var phone = greeted_phone("ann")
    link = channel.link()
    phone.ride(edit link, 0, 5m)
    expect phone.edition() == 1
  })
}

// ## Ending and canceling trips

// Reports at every 250 m, with full signal.
fn Phone.travel(edit self, from: Meters, to: Meters) {
  for step in 0..=(to - from).abs() / 250 {
    _ = @round(Meters(from + step * 250 * (to - from).sign()))
  }
}

fn run_good_trips(count: Int) {
  for _ in 0..count {
    expect office(sample_trip) == "OK"
    var phone = greeted_phone("ann")
    phone.travel(0, 10_000)
    expect office("end T1") == "OK"
  }
}

fn restart_server() {
  kill()
  start([])
}

test "a canceled trip is gone for good, and leaves the map as it was" {
  with_server(() => {
    run_good_trips(3)
    map = office("map")
    expect map == `OK [{"from_km":0.000,"to_km":10.000,"bytes_per_second":2048}]`
    for command in [trip_command("T4"), chart_command(1, none, ["Asha"], trip: "T4")] {
      expect office(command) == "OK"
    }

    var phone = Phone { name: "ann", key: new_key("ann", trip: "T4") }
    for _ in 0..4 { expect not phone.round(0).is_empty() }

    expect office("cancel T4") == "OK"
    if each(false, true) { restart_server() }
    expect office("map") == map and phone.round(0).is_empty()
    for command in ["status T4", "cancel T4", "cancel ../T4"] {
      expect office(command) == "ERR there's no such trip"
    }

    namesake = trip_command("T4", conductors: [ann, Conductor { ..bo, name: "cy" }])
    for command in [namesake, chart_command(1, "09:05", [], trip: "T4")] {
      expect office(command) == "OK"
    }

    expect phone.round(0).is_empty()
  })
}

// One report, from anywhere on the route.
data Sighting { is_from_ann: Bool, position: OnRoute? }
type OnRoute = Int where 0 <= it <= 10_000
type Sightings = List<Sighting> where it.size <= 8

test "wherever a trip got to, canceling it keeps what it measured and adds nothing" (
  sightings: Sightings,
  has_restarted: Bool,
) {
  with_server(() => {
    expect office(sample_trip) == "OK"
    var phones = [greeted_phone("ann"), greeted_phone("bo")]
    for seen in sightings {
      _ = phones[if seen.is_from_ann { 0 } else { 1 }].round(seen.position)
    }

    map = office("map")
    if has_restarted { restart_server() }
    expect office("cancel T1") == "OK" and office("map") == map
  })
}

test "when one clerk ends a trip as another cancels it, the map goes by the one who succeeds" {
  with_server(() => {
    expect office(sample_trip) == "OK"
    var phone = greeted_phone("ann")
    phone.travel(0, 1_000)
    map = office("map")
    replies = simulate(only: [], () => {
      tasks.map_index(2, i => office(if i == 0 { "cancel T1" } else { "end T1" }, "clerk-{i}"))
    })

    expect replies.sorted() == ["ERR there's no such trip", "OK"]
    expect (office("map") == map) == (replies[0] == "OK")
  })
}

type Break = server_restart | new_key | handheld_restart

test "a dead zone at the terminus is learned despite a restart or a new key" {
  interruption = each(Break.all)
  with_server(() => {
    run_good_trips(8)
    for _ in 0..8 {
      expect office(sample_trip) == "OK"
      var phone = greeted_phone("ann")
      phone.travel(150, 5_900)
      match interruption {
        :server_restart => restart_server()
        :new_key => _ = new_key("ann")
        :handheld_restart => {
          phone.inbox = Inbox(2)
          expect phone.round() == ["challenge"] and phone.round() == ["idle"]
        }
      }

      expect office("end T1") == "OK"
    }

    expect office("map")
      == `OK [{"from_km":0.000,"to_km":6.000,"bytes_per_second":2048},`
        + `{"from_km":6.000,"to_km":10.500,"bytes_per_second":0}]`
  })
}

type Step =
  | reported(Sighting)
  | interrupted(Break, is_for_ann: Bool)
  | replaced  // The trip is canceled, and another takes its name.

type Steps = List<Step> where it.size <= 10

test "whatever restarts, ending a trip kills just the cells beyond its crew's last positions" (
  steps: Steps,
  runs_down: Bool,
) {
  with_server(() => {
    reversed = trip_command(stops: [Stop { ..ash, km: 10 }, Stop { ..birch, km: 0 }])
    trip = if runs_down { reversed } else { copy sample_trip }
    expect office(trip) == "OK"
    var phones = [greeted_phone("ann"), greeted_phone("bo")], last_cells = Map<Int, Int>()
    for n, step in steps {
      match step {
        :reported(seen) => {
          who = if seen.is_from_ann { 0 } else { 1 }
          while phones[who].round(seen.position) == ["challenge"] {}
          if seen.position is some(position) { last_cells[who] = position / 500 }
        }
        :interrupted(interruption, is_for_ann) => {
          edit phone = phones[if is_for_ann { 0 } else { 1 }]
          match interruption {
            :server_restart => restart_server()
            :new_key => phone = greeted_phone(copy phone.name)
            :handheld_restart => phone.inbox = Inbox(u32(n + 2))
          }
        }
        :replaced => {
          for command in ["cancel T1", trip] { expect office(command) == "OK" }
          phones = [greeted_phone("ann"), greeted_phone("bo")]
          last_cells.clear()
        }
      }
    }

    before = cell_rates()
    expect office("end T1") == "OK"
    for cell, rate in cell_rates() {
      is_beyond = not last_cells.is_empty()
        and last_cells.all((_, last) => if runs_down { cell < last } else { cell > last })
      if is_beyond {
        expect rate == 0 or (rate is some(now) and before[cell] is some(was) and now < was)
      } else {
        expect rate == before[cell]
      }
    }
  })
}

test "a position that couldn't be saved still counts, and is saved at the next report" {
  with_server(() => {
    expect office(sample_trip) == "OK"
    var phone = greeted_phone("ann")
    _ = phone.round(1_000)
    set_disk_fault(:full)
    _ = phone.round(5_900)
    set_disk_fault(:ok)
    wait(1m)
    if each(false, true) {
      _ = phone.round(5_900)
      restart_server()
    }

    expect office("end T1") == "OK"
    expect office("map").ends_with(`{"from_km":6.000,"to_km":10.500,"bytes_per_second":0}]`)
  })
}

// ## Trips that are ended late

// Runs two trips through these places, and doesn't end them.
fn run_stragglers(places: [Meters]) -> ignorable List<Phone> {
  ["L1", "L2"].map(name => {
    expect office(trip_command(name)) == "OK"
    var phone = Phone { name, key: new_key("ann", trip: name) }
    for i in 1..places.size { phone.travel(places[i - 1], places[i]) }
    phone
  })
}

fn end_stragglers() {
  for name in ["L1", "L2"] { expect office("end {name}") == "OK" }
}

fn has_rate_beyond(km: Int, rate: Int) -> Bool { cell_rates()[km * 2..20].all(it => it == rate) }

test "trips that are ended late don't outvote the newer ones" {
  with_server(() => {
    run_good_trips(8)
    places: List<Meters> = each([230, 1_980], [0, 10_000, 0])
    run_stragglers(places)
    run_good_trips(8)
    end_stragglers()
    expect has_rate_beyond(0, 2_048)
  })
}

test "trips that are ended late count for as long as they're among the last eight" {
  with_server(() => {
    run_good_trips(8)
    run_stragglers([230, 1_980])
    run_good_trips(3)
    restart_server()
    end_stragglers()
    expect has_rate_beyond(2, 0)
    run_good_trips(3)
    expect has_rate_beyond(2, 0)
    run_good_trips(1)
    expect has_rate_beyond(2, 2_048)
  })
}

test "a report that couldn't be saved still says when its trip was last heard" {
  with_server(() => {
    var phones = run_stragglers([0, 1_000])
    run_good_trips(8)
    set_disk_fault(:full)
    for edit phone in phones { _ = phone.round(1_000) }
    set_disk_fault(:ok)
    wait(1m)
    end_stragglers()
    expect has_rate_beyond(2, 0)
  })
}

// What happens on a line of 2 km, where three trips are under way.
type Happening =
  | heard(Straggler, from: ShortRoute, to: ShortRoute)
  | heard_unplaced(Straggler)
  | good_trips(TripCount)
  | silent_trips(TripCount)  // These are heard only at the origin.
  | server_restart

type Straggler = Int where 0 <= it <= 2
type ShortRoute = Int where 0 <= it <= 4  // in cells
type TripCount = Int where 1 <= it <= 7

fn Happening.straggler(self) -> Straggler? {
  match self {
    :heard(who, _, _) | :heard_unplaced(who) => who
    else => none
  }
}

// Adds a trip over the 2 km from that cell, and returns its handheld.
fn begin_short_trip(name: Text, origin: Int) -> Phone {
  stops: List<Stop> = [Stop { ..ash, km: origin / 2 }, Stop { ..birch, km: origin / 2 + 2 }]
  expect office(trip_command(name, stops)) == "OK"
  Phone { name, key: new_key("ann", trip: name) }
}

fn Phone.cross(edit self, from_cell: Int, to_cell: Int) {
  for n in 0..=(to_cell - from_cell).abs() {
    position = Meters((from_cell + n * (to_cell - from_cell).sign()) * 500)
    while @round(position) == ["challenge"] {}
  }
}

fn run_short_trip(origin: Int, cells_heard: Int) {
  var phone = begin_short_trip("T1", origin)
  phone.cross(origin, origin + cells_heard)
  expect office("end T1") == "OK"
}

// Plays them on the track from that cell. Each of the three trips is ended when it's last heard, or
// else after all the rest.
fn play(happenings: [Happening], origin: Int, ends_late: Bool) {
  var phones = List.filled_by(3, who => begin_short_trip("L{origin}-{who}", origin))
  for n, happening in happenings {
    match happening {
      :heard(who, from, to) => phones[who].cross(origin + from, origin + to)
      :heard_unplaced(who) => while phones[who].round() == ["challenge"] {}
      :good_trips(count) => for _ in 0..count { run_short_trip(origin, cells_heard: 4) }
      :silent_trips(count) => for _ in 0..count { run_short_trip(origin, cells_heard: 0) }
      :server_restart => restart_server()
    }

    who = happening.straggler() else continue
    if not ends_late and happenings[n + 1..].all(later => later.straggler() != who) {
      expect office("end {phones[who].name}") == "OK"
    }
  }

  if ends_late {
    for phone in phones { expect office("end {phone.name}") == "OK" }
  }
}

// Both ways of ending are played on one server, each on track of its own.
fn expect_lateness_to_make_no_difference(happenings: [Happening]) {
  with_server(() => {
    play(happenings, origin: 0, ends_late: false)
    play(happenings, origin: 10, ends_late: true)

    // A difference may show only as older trips are forgotten.
    for _ in 0..8 {
      rates = cell_rates()
      expect rates[..5] == rates[10..15]
      for origin in [0, 10] { run_short_trip(origin, cells_heard: 4) }
    }
  })
}

test "how late its trips are ended makes no difference to the map" (happenings: [Happening; 8]) {
  expect_lateness_to_make_no_difference(happenings)
}

// Drawn histories seldom get to these.
test "nor does it for a trip that stood still, lost its position or turned back" {
  happenings: List<Happening> = each(
    [:heard(0, 0, 0), :good_trips(7), :heard(0, 0, 0), :good_trips(1), :server_restart],
    [:heard(0, 0, 0), :good_trips(7), :heard_unplaced(0), :good_trips(1), :server_restart],
    [:heard(0, 0, 4), :good_trips(5), :heard(0, 4, 0), :good_trips(5)],
    [:heard(0, 0, 4), :heard(1, 0, 0), :good_trips(7), :heard(0, 4, 2), :good_trips(1)],
  )

  expect_lateness_to_make_no_difference(happenings + [:silent_trips(1)])
}

// ## Interrupted transfers

// Plays one round, and returns the blocks that were sent, whether or not they arrived.
fn Phone.fetch(edit self, position: Meters?, arrives: fn(Block) -> Bool) -> List<Block> {
  var sent = List<Block>()
  for reply in @contents(transmit(@name, @key.seal(:report(@inbox.report(position))))) {
    if reply.content is :block(block) {
      sent.push(block)
      if not arrives(block) { continue }
    }

    _ = @inbox.receive(reply)
  }

  sent
}

fn publish(station: Str, edition: Int, final_due: Str?, seats: Size) {
  command = chart_command(edition, final_due, List.filled(seats, "A passenger's name"), station)
  expect office(command) == "OK"
}

test "an interrupted transfer goes on from where it stopped, and is then corrected" {
  with_server(() => {
    expect office(trip_to_cedar) == "OK"
    publish("CEDAR", 1, "09:05", 1_000)
    var phone = greeted_phone("ann"), last = List<Block>()
    for _ in 0..12 {
      last = phone.fetch(0, it => it.index < it.transfer.block_count - 6)
    }

    expect last.size == 6

    publish("CEDAR", 2, "09:05", 1_001)
    publish("BIRCH", 1, "09:05", 10)
    expect phone.fetch(0, _ => true) is [other] and other.transfer.stop == 1
    expect phone.fetch(0, _ => true).map(it => (it.transfer, it.index))
      == last.map(it => (it.transfer, it.index))
    expect phone.fetch(0, _ => true) is [change] and change.transfer.base == 1
    expect phone.inbox.report(none).ready == [none, 1, 2]
  })
}

test "an interrupted transfer starts over after a restart, or once its edition is dropped" {
  with_server(() => {
    expect office(trip_to_cedar) == "OK"
    publish("CEDAR", 1, "09:05", 200)
    var phone = greeted_phone("ann")
    _ = phone.round()
    publish("BIRCH", 1, "09:05", 10)
    _ = phone.round()

    (newest, restarted, first_block): (Int, Break?, (Int, Int)) = each(
      (32, none, (1, 8)),
      (33, none, (33, 0)),
      (2, :server_restart, (2, 0)),
      (2, :handheld_restart, (2, 0)),
    )

    for edition in 2..=newest { publish("CEDAR", edition, "09:05", 200) }
    if restarted == :server_restart { restart_server() }
    if restarted == :handheld_restart { phone.inbox = Inbox(2) }
    var sent = List<Block>()
    for _ in 0..6 { sent.append(phone.fetch(none, _ => true)) }
    expect sent.first_where(it => it.transfer.stop == 2) is some(block)
      and (Int(block.transfer.edition), Int(block.index)) == first_block
    expect phone.inbox.report(none).edition_for(2) == Edition(newest)
  })
}

// One round, and what's published just before it. A position lets the server wait for a final
// chart, or leaves stations behind, which changes their order.
data Turn { published: (Halt, Bursts)?, position: OnRoute?, lost_slots: u8, changes_address: Bool }
type Halt = Int where 1 <= it <= 3
type Turns = List<Turn> where it.size <= 12

// The blocks that have come of each stop's unfinished transfer.
type Ledger { begun: Map<u8, (Transfer, Set<u16>)> = Map() }

fn Ledger.note(edit self, block: Block, has_arrived: Bool) {
  stop = block.transfer.stop
  if @begun.get(stop) is some((transfer, arrived)) {
    expect block.transfer == transfer and not arrived.has(block.index)
  }

  if not has_arrived { return }
  edit entry = @begun.get_or_insert(stop, (block.transfer, Set()))
  entry.1.add(block.index)
  if entry.1.size == block.transfer.block_count { _ = @begun.swap_remove(stop) }
}

test "whatever comes in between, a transfer that has begun is finished, and no block comes twice" (
  turns: Turns,
) {
  with_server(() => {
    run_good_trips(1)
    expect office(trip_with_halts(3)) == "OK"
    publish("H3", 1, "09:00", 300)
    var phone = greeted_phone("ann"), ledger = Ledger {}
    for block in phone.fetch(none, _ => true) { ledger.note(block, has_arrived: true) }

    for n, turn in turns {
      if turn.published is some((halt, bursts)) { publish("H{halt}", n + 2, "09:00", bursts * 60) }
      if turn.changes_address {
        phone.name = "mast-{n}"
        expect phone.round() == ["challenge"]
      }

      for block in phone.fetch(turn.position, it => not turn.loses(it)) {
        ledger.note(block, has_arrived: not turn.loses(block))
      }
    }

    // Here there's room to wait for a chart, but not for one that has begun.
    ledger.fetch_all(edit phone, 0)
    expect ledger.begun.is_empty()
    ledger.fetch_all(edit phone, none)
    status = office("status T1")
    expect ["waiting", "sending", "correcting"].all(state => not status.contains(state))
  })
}

fn Turn.loses(self, block: Block) -> Bool { ((@lost_slots >> (block.index % 8)) & 1) == 1 }

fn Ledger.fetch_all(edit self, edit phone: Phone, position: Meters?) {
  loop {
    blocks = phone.fetch(position, _ => true)
    if blocks.is_empty() { return }
    for block in blocks { @note(block, has_arrived: true) }
  }
}

// ## The outlook

const long_route: List<Stop> = [ash, stop("BIRCH", 20), stop("CEDAR", 30)]
const long_trip = trip_command(stops: long_route)
const trip_for_ann = trip_command("T1", long_route, [Conductor { ..ann, coaches: ["A", "B"] }])

// The clock moves by whole milliseconds, and mustn't stop short of the second.
fn set_clock(clock: Str) { move_clock(at_time(clock) - Clock.now().round_down(1ms)) }

// The scene begins at 08:40, on a line whose signal ends at km 6. BIRCH has a provisional chart of
// two bursts.
fn before_departure(trip: Str, scene: fn()) {
  with_server(() => {
    expect office(trip) == "OK"
    var scout = greeted_phone("ann")
    scout.travel(0, 6_000)
    set_clock("08:40:00")
    for command in ["end T1", trip, chart_command(1, "09:15", names_filling(2))] {
      expect office(command) == "OK"
    }

    scene()
  })
}

// The whole reply, given the end of BIRCH's entry, when CEDAR has no chart.
fn birch_is(state: Str) -> Text {
  `OK [{"station":"BIRCH","state":` + state + `},{"station":"CEDAR","state":"unpublished"}]`
}

const ann_at_risk = birch_is(`"at_risk","conductors":["ann"]`)

fn open_until(clock: Str) -> Text { birch_is("\"open\",\"publish_by\":\"2027-03-01T{clock}Z\"") }

// The train is ten minutes late. Ann has the provisional chart, and reports from km 2 at 09:12.
fn running_late(scene: fn(edit Phone)) {
  before_departure(trip_for_ann, () => {
    var phone = greeted_phone("ann")
    while phone.round() != ["idle"] {}
    set_clock("09:12:00")
    _ = phone.round(2_000)
    scene(edit phone)
  })
}

test "the office is told when a final is needed, whether or not the conductor has reported" {
  before_departure(trip_for_ann, () => {
    reply = `OK [{"station":"BIRCH","state":"open","publish_by":"2027-03-01T09:04:30Z"},`
      + `{"station":"CEDAR","state":"unpublished"}]`
    expect office("outlook T1") == reply
    var phone = greeted_phone("ann")
    expect office("outlook T1") == reply
    _ = phone.round(0)
    expect office("outlook T1") == reply
  })
}

test "the outlook names the conductors at risk, and needs a sign-in and a known trip" {
  with_server(() => {
    for command in [long_trip, chart_command(1, "09:15", ["Asha"])] {
      expect office(command) == "OK"
    }

    expect office("outlook T1") == birch_is(`"at_risk","conductors":["ann","bo"]`)
    for name in ["T9", "../T1", ""] {
      expect office("outlook {name}") == "ERR there's no such trip"
      expect office("status {name}") == "ERR there's no such trip"
    }

    expect write_bytes("stranger", "outlook T1\n", 5s).bytes() == "ERR not signed in\n"
  })
}

type Sequel = silence | no_position | handheld_restart

test "the outlook goes by the last position, however long ago it was given" {
  running_late(phone => {
    set_clock("09:13:00")
    match each(Sequel.all) {
      :silence => {}
      :no_position => expect phone.round() == ["idle"]
      :handheld_restart => {
        phone.inbox = Inbox(2)
        expect phone.round() == ["challenge"] and phone.round().has("block")
      }
    }

    set_clock("09:14:00")
    expect office("outlook T1") == open_until("09:14:30")
    set_clock("09:14:40")
    expect office("outlook T1") == ann_at_risk
  })
}

test "the outlook forgets what was heard before a restart of the server, or with an old key" {
  running_late(phone => {
    if each(false, true) {
      expect office(chart_command(2, none, names_filling(2))) == "OK"
      while phone.round() != ["idle"] {}
      expect office("outlook T1") == birch_is(`"delivered"`)
    }

    set_clock("09:13:00")
    if each(false, true) { restart_server() } else { _ = new_key("ann") }
    expect office("outlook T1") == ann_at_risk
  })
}

test "a published final is coming until its room is gone, and delivered once it's reported" {
  running_late(phone => {
    set_clock("09:14:00")
    expect office(chart_command(2, none, names_filling(2))) == "OK"
    expect office("outlook T1") == birch_is(`"coming"`)
    set_clock("09:14:45")
    expect office("outlook T1") == birch_is(`"coming"`)
    set_clock("09:15:10")
    expect office("outlook T1") == ann_at_risk

    (position, reply): (Meters, Text) = each((21_000, ann_at_risk), (21_001, birch_is(`"passed"`)))
    expect phone.fetch(position, _ => true).size == 1
    expect office("outlook T1") == reply
    _ = phone.round(position)
    expect office("outlook T1") == birch_is(`"delivered"`)
  })
}

test "clerks may ask for the outlook as conductors report, and asking changes nothing" {
  before_departure(long_trip, () => {
    var phones = [greeted_phone("ann"), greeted_phone("bo")]
    simulate(only: [], () => {
      _ = tasks.all(
        () => tasks.each(edit phones, (_, phone) => { _ = phone.round(0) }),
        () => tasks.map_index(2, i => {
          expect office("outlook T1", "clerk-{i}") == open_until("09:04:30")
        }),
      )
    })

    before = (office("status T1"), office("map"))
    expect office("outlook T1") == open_until("09:04:30")
    expect (office("status T1"), office("map")) == before
  })
}

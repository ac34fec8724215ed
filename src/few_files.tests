// Runs the real main with room for only a few connections, and watches what it sends and reads.
import net { Net }
import random
import sim
import server/scenarios { run_command, start_command, wait }
import ./main
import ./output { Output }
import ./plant { FakePlant, Plant, Reaction, group, mill_file, section, with_wrapped_main }
import ./referee { random_layout }

with scenarios, Plant = FakePlant.new(), Tap = Traffic {}

shared port Tap = Traffic {
  set_limit,
  limit,
  dialing,
  connections,
  begin_dial,
  end_dial,
  note,
  lines,
}

data Line { at: Moment, text: Text }

type Traffic {
  most_files: Int = 0,
  dials: Int = 0,
  opened: List<net.ConnId> = [],
  passed: List<Line> = [],  // Every order as it was written, and every reply as it was read.
}

fn Traffic.set_limit(edit self, files: Int) { @most_files = files }
fn Traffic.limit(self) -> Int { @most_files }
fn Traffic.dialing(self) -> Int { @dials }
fn Traffic.connections(self) -> List<net.ConnId> { @opened }
fn Traffic.begin_dial(edit self) { @dials += 1 }
fn Traffic.note(edit self, take line: Line) { @passed.push(line) }
fn Traffic.lines(self) -> List<Line> { @passed }

fn Traffic.end_dial(edit self, connection: net.ConnId?) {
  @dials -= 1
  if connection is some(id) { @opened.push(id) }
}

fn has_free_file() -> Bool {
  Tap.dialing() + Tap.connections().count(id => Net.is_open(id)) < Tap.limit()
}

fn note(bytes: [u8]) {
  Tap.note(Line { at: Clock.now(), text: bytes.trim().utf8_lossy() })
}

type FewFiles {}

FewFiles is Net {
  fn connect(self, host: net.Host, port: net.Port) -> Net.connect {
    if not has_free_file() { return :too_many }
    Tap.begin_dial()
    outcome = Net.connect(host, port)
    Tap.end_dial(if outcome is :ok(connection) { connection.id() } else { none })
    outcome
  }

  fn write(self, c: net.Conn, bytes: [u8]) -> Net.write {
    note(bytes)
    Net.write(c, bytes)
  }

  fn read(self, c: net.Conn, edit into: List<u8>, max_bytes: Int) -> Net.read {
    outcome = Net.read(c, edit into, max_bytes)
    if outcome is :ok(_) { note(into) }
    outcome
  }

  forward listen,
    listen_as,
    accept,
    connect_public,
    write_pieces,
    write_counted,
    read_some,
    peek,
    write_some,
    wait_for_any,
    wait_for_close,
    bytes_written,
    unacked_bytes,
    peer_key,
    cancel_on_close,
    shutdown,
    cancel_holder,
    close,
    reset_on_close,
    is_open,
    keep_open,
    attach_to_task
}

fn main_with_few_files() -> u8 {
  with Net = FewFiles {} { main.main() }
}

fn with_files(files: Int, file: Str, scene: fn()) {
  sim.set_max_delay(0ms)
  Tap.set_limit(files)
  with_wrapped_main(main_with_few_files, file, scene)
}

test "a freed file goes to the order with the least time left, even from a busy chain" {
  sections = [
    section("a"),
    section("after a", ["a"], ms: 5000),
    section("patient", ms: 9000),
    section("hurried", ms: 2000),
  ]

  with_files(1, mill_file(sections), () => {
    expect run_command("mill.json").exit_code == 0
    expect Plant.transcript()
      == ["0.0 STOP a", "0.1 STOP hurried", "0.2 STOP after a", "0.3 STOP patient"]
  })
}

test "a silent section's file goes to its switch, ahead of the stop orders that are waiting" {
  sections = [section("a"), section("b", ms: 3000)]
  with_files(1, mill_file(sections, [group("g", ["a"])]), () => {
    Plant.script("STOP a", [:ignore])
    run = run_command("mill.json")
    expect Plant.transcript() == ["0.0 STOP a", "2.0 ISOLATE g", "2.1 STOP b"]
    expect run.exit_code == 0
  })
}

test "an order whose timeout ends in line is a miss, and its switch waits for a file too" {
  sections = [section("slow", ms: 9000), section("a"), section("b", ms: 9000)]
  with_files(1, mill_file(sections, [group("g", ["a", "b"])]), () => {
    Plant.script("STOP slow", [:confirm_after(3s)])
    run = run_command("mill.json")
    expect Plant.transcript() == ["0.0 STOP slow", "3.0 ISOLATE g"]
    expect run.stdout.count("section a: order not sent, since no open file came free in time") == 2
    expect run.exit_code == 0
  })
}

test "a file is found even if no order freed it" {
  with_files(0, mill_file([section("a"), section("b")]), () => {
    process = start_command("mill.json")
    wait(500ms)
    Tap.set_limit(2)
    expect process.wait_for_exit(120ms) == 0
    expect Plant.transcript() == ["0.0 STOP a", "0.0 STOP b"]
  })
}

// Once one of `settled_by` has been read, a reply to `order` would no longer count.
data StandIn { subject: Text, order: Text, timeout: Duration, settled_by: List<Text> }

// Every time is a few whole seconds, so files are often freed just as a timeout or a reply comes.
fn random_seconds(edit rng: random.Rng) -> Duration { Duration.from_seconds(1 + rng.below(4)) }

fn random_mill(edit rng: random.Rng) -> (Text, List<StandIn>) {
  drawn = random_layout(edit rng)
  groups = drawn.groups.filter(members => not members.is_empty())
  var devices = List<StandIn>(), section_entries = List<Text>(), group_entries = List<Text>()
  for n, feeders in drawn.feeders {
    timeout = random_seconds(edit rng)
    fed_by = feeders.first_items(rng.below(2)).map(feeder => "s{feeder}")
    section_entries.push(section("s{n}", fed_by.map(name => name[..]), ms: timeout.ms()))
    var settled_by: List<Text> = ["STOPPED s{n}"]
    for g, members in groups {
      if members.has(n) { settled_by.push("ISOLATED g{g}") }
    }

    devices.push(StandIn { subject: "section s{n}", order: "STOP s{n}", timeout, settled_by })
  }

  for g, members in groups {
    timeout = random_seconds(edit rng)
    names = members.map(member => "s{member}")
    group_entries.push(group("g{g}", names.map(name => name[..]), ms: timeout.ms()))
    devices.push(StandIn { subject: "group g{g}", order: "ISOLATE g{g}", timeout, settled_by: [] })
  }

  (mill_file(section_entries, group_entries), devices)
}

// `spare` has the times at which a file was seen to be free, and `end` is when any signal came.
fn StandIn.expect_rightly_sent(self, printed: Output, spare: [Moment], end: Moment) {
  lines = Tap.lines()
  settled_at = lines.find_where(line => @settled_by.has(line.text)) else lines.size
  settled = lines.get(settled_at)?.at else end
  var sent_in_time = 0
  for entry in printed.log.filter(entry => entry.text.starts_with("{@subject}: told to ")) {
    given = entry.at
    var waited_until = min(given + @timeout, settled)
    if lines.find_where(line => line.text == @order and given <= line.at < given + @timeout)
        is some(at) {
      sent_in_time += 1
      waited_until = lines[at].at
      has_waited = waited_until > given + 2ms
      expect waited_until <= end and (at < settled_at or not has_waited)
    }

    expect not spare.any(moment => given < moment < waited_until)
  }

  expect lines.count(line => line.text == @order) == sent_in_time
}

test "an order waits just until a file is free, and goes out once, while it still counts" (
  seed: u64,
) {
  var rng = random.new(seed)
  (file, devices) = random_mill(edit rng)
  with_files(1 + rng.below(3), file, () => {
    for device in devices {
      Plant.script(device.order, List.filled_by(2, _ => match rng.below(5) {
        0 => Reaction.send("BUSY\n")
        1 => Reaction.ignore
        else => Reaction.confirm_after(random_seconds(edit rng))
      }))
    }

    process = start_command("mill.json")
    var spare = List<Moment>()
    wait(500ms)
    for _ in 0..if rng.below(3) == 0 { rng.below(10) } else { 1000 } {
      if process.exit_code() is not none { break }
      if has_free_file() { spare.push(Clock.now()) }
      wait(1s)
    }

    end = Clock.now()
    if process.exit_code() is none { process.signal(:term) }
    wait(1m)
    printed = Output(process.stdout())
    for device in devices { device.expect_rightly_sent(printed, spare, end) }
  })
}

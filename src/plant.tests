// Plays the controllers and isolation switches, which share one simulated port unless a test gives
// them their own.
import json
import net
import sim
import streams
import tasks
import server/scenarios
import ./main

const shared_port = 7000

pub fn section(
  name: Str,
  fed_by: [Str] = [],
  address: Str = "127.0.0.1:7000",
  ms: Int = 1000,
) -> Text {
  json.object()
    .put("name", name)
    .put("fed_by", fed_by)
    .put("controller", address)
    .put("timeout_ms", ms)
    .finish()
}

pub fn group(name: Str, sections: [Str], address: Str = "127.0.0.1:7000", ms: Int = 2000) -> Text {
  json.object()
    .put("name", name)
    .put("sections", sections)
    .put("switch", address)
    .put("timeout_ms", ms)
    .finish()
}

pub fn mill_file(sections: [Text], groups: [Text] = []) -> Text {
  "\{\"sections\": [{sections.join(",")}], \"groups\": [{groups.join(",")}]}"
}

// What a device does with an order. `send` writes its text as it is, and hangs up. `break_off` does
// that with a reset.
pub type Reaction = confirm_after(Duration) | ignore | send(Text) | break_off(Text)

pub shared port Plant = FakePlant {
  script,
  receive,
  note_reply,
  note_hang_up,
  transcript,
  timeline,
  hang_ups,
  history,
}

// Times are since the first order.
data Arrival { at: Duration, order: Text, port: net.Port }

pub type FakePlant {
  scripts: Map<Text, List<Reaction>> = Map(),
  arrivals: List<Arrival> = [],
  abandoned: List<(Duration, Text)> = [],
  lines: List<Text> = [],
  began: MonotonicTime? = none,
}

pub fn FakePlant.new() -> FakePlant { FakePlant {} }

// Sets how the next copies of this order are met. Any other order is confirmed after 100 ms.
pub fn FakePlant.script(edit self, order: Str, take reactions: List<Reaction>) {
  @scripts[order] = reactions
}

pub fn FakePlant.receive(edit self, order: Str, port: net.Port, now: MonotonicTime) -> Reaction {
  @lines.push(order)
  @began = @began else now
  @arrivals.push(Arrival { at: @elapsed(now), order, port })
  edit reactions = @scripts.get_or_insert(order, [])
  if reactions.is_empty() { :confirm_after(100ms) } else { reactions.remove(0) }
}

// To the nearest 10 ms, since a simulated connection takes about one.
pub fn rounded_ms(time: Duration) -> Int { (time.ms() + 5) / 10 * 10 }

fn FakePlant.elapsed(self, now: MonotonicTime) -> Duration {
  began = @began else panic("an order has arrived")
  now - began
}

// Puts each text after its time, to a tenth of a second. They're sorted by that, and then as text.
fn in_seconds(events: [(Duration, Text)]) -> List<Text> {
  events
    .map(((at, text)) => ((at.ms() + 50) / 100, text))
    .sorted()
    .map(((tenths, text)) => "{tenths / 10}.{tenths % 10} {text}")
}

pub fn FakePlant.note_reply(edit self, reply: Str) { @lines.push(reply) }

pub fn FakePlant.note_hang_up(edit self, order: Str, now: MonotonicTime) {
  @abandoned.push((@elapsed(now), order))
}

// Every order and confirmation, in sequence.
pub fn FakePlant.history(self) -> List<Text> { @lines }

// Every order that has arrived, with its time in seconds since the first, and any port of its own.
pub fn FakePlant.transcript(self) -> List<Text> {
  in_seconds(@arrivals.map(arrival => {
    place = if arrival.port == shared_port { "" } else { " at {arrival.port}" }
    (arrival.at, "{arrival.order}{place}")
  }))
}

// Every order that has arrived, with its time in milliseconds since the first.
pub fn FakePlant.timeline(self) -> List<Text> {
  @arrivals
    .map(arrival => (rounded_ms(arrival.at), arrival.order))
    .sorted()
    .map(((ms, order)) => "{ms} {order}")
}

// Every order whose connection the command closed before its reply, with the time of that.
pub fn FakePlant.hang_ups(self) -> List<Text> { in_seconds(@abandoned) }

fn await_hang_up(client: net.Conn, order: Str) {
  _ = client.next() catch _ { none }
  if not tasks.is_canceled() { Plant.note_hang_up(order, Clock.monotonic()) }
}

// A device finishes its job whether or not the command is still listening.
fn confirm_after(delay: Duration, client: net.Conn, order: Str) {
  waited = tasks.cancel_when(
    () => tasks.sleep(delay),
    () => {
      await_hang_up(client, order)
      _ = tasks.sleep(forever)
    },
  )

  if waited is not :woke { return }
  reply = order.replace("STOP ", "STOPPED ").replace("ISOLATE ", "ISOLATED ")
  Plant.note_reply(reply)
  client.add("{reply}\n")
}

fn answer(client: net.Conn, port: net.Port) {
  var lines = streams.LineReader.new(1000)
  if not client.next_line(edit lines) { return }
  order = lines.line().utf8_lossy()
  match Plant.receive(order, port, Clock.monotonic()) {
    :confirm_after(delay) => confirm_after(delay, client, order)
    :ignore => await_hang_up(client, order)
    :send(text) => client.add(text)
    :break_off(text) => {
      client.add(text)
      _ = tasks.sleep(10ms)
      net.reset(client)
    }
  }
}

fn serve(port: net.Port, max_connections: Int) {
  listener = net.listen("127.0.0.1", port) catch e { panic("the plant can't listen: {e}") }

  // The command may have hung up, which doesn't trouble a device.
  tasks.workers(
    max_tasks: max_connections,
    () => listener.next_client(),
    client => answer(client, port) catch _ {},
  )
}

pub fn with_mill(file: Str, scene: fn()) { with_mill_on([shared_port], file, scene) }

// No task is resumed late, so a test can say just when each order arrives.
pub fn with_exact_timing(file: Str, scene: fn()) {
  sim.set_max_delay(0ms)
  with_mill(file, scene)
}

// One gateway speaks for every device. It serves two connections at once, and any others wait.
pub fn with_small_gateway(file: Str, scene: fn()) {
  with_plant(main.main, [shared_port], max_connections: 2, file, scene)
}

pub fn with_mill_on(ports: [net.Port], file: Str, scene: fn()) {
  with_plant(main.main, ports, max_connections: tasks.unlimited, file, scene)
}

// `command` calls the real main, with some of its ports wrapped.
pub fn with_wrapped_main(command: concurrent fn() -> u8, file: Str, scene: fn()) {
  with_plant(command, [shared_port], max_connections: tasks.unlimited, file, scene)
}

fn with_plant(
  command: concurrent fn() -> u8,
  ports: [net.Port],
  max_connections: Int,
  file: Str,
  scene: fn(),
) {
  scenarios.run(
    command,
    autostart: false,
    files: [("mill.json", file.bytes)],
    beside: () => _ =
      tasks.map(ports, max_tasks: tasks.unlimited, port => serve(port, max_connections)),
    scene,
  )
}

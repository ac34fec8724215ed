// Runs the real main on random mills, whose files list the sections in any order, and whose devices
// each have their own port and timeout. The referee works out beforehand what must happen and when.
import net
import random
import sim
import server/scenarios { CommandResult, run_command, start_command, wait, write_file }
import ./commands { interrupt }
import ./layout { Layout }
import ./output { Output }
import ./plant { FakePlant, Plant, Reaction, group, mill_file, section, with_mill_on }
import ./referee { Referee, random_faults, random_layout, with_random_lockouts }
import ./sequencer { Order }

with scenarios, Plant = FakePlant.new()

// Times are whole seconds. `delays` says how long it takes over each order, if it answers at all.
data StandIn { name: Text, port: net.Port, timeout: Int, delays: List<Int?> }

// A signal comes half a second after `last_second`, unless the run has ended by then.
data Story { layout: Layout, controllers: List<StandIn>, switches: List<StandIn>, last_second: Int }

data Event { second: Int, order: Order, is_reply: Bool }
data Call { order: Order, line: Text }
data Forecast { transcript: List<Text>, hang_ups: List<Text>, report: List<Text>, exit_code: Int }

const longest_run = 86_400

fn random_stand_ins(edit rng: random.Rng, count: Int, first_port: Int) -> List<StandIn> {
  var stand_ins = List<StandIn>()
  for number in 0..count {
    timeout = 1 + rng.below(200)
    var delays = List<Int?>()
    for _ in 0..2 {
      delays.push(if rng.below(3) == 0 { none } else { 1 + rng.below(2 * timeout) })
    }

    // Sections and groups have the same names, which mustn't confuse them.
    stand_ins.push(StandIn {
      name: "unit {number}",
      port: net.Port(first_port + number),
      timeout,
      delays,
    })
  }

  rng.shuffle(edit stand_ins)
  stand_ins
}

fn random_story(edit rng: random.Rng, has_lockouts: Bool) -> Story {
  drawn = random_layout(edit rng)
  var layout = Layout(drawn.feeders, drawn.groups.filter(members => not members.is_empty()))
  if has_lockouts { layout = with_random_lockouts(layout, edit rng) }
  controllers = random_stand_ins(edit rng, layout.feeders.size, 7100)
  switches = random_stand_ins(edit rng, layout.groups.size, 7200)
  last_second = if rng.below(3) == 0 { rng.below(500) } else { longest_run }
  Story { layout, controllers, switches, last_second }
}

// What every command line for this story ends with.
fn Story.arguments(self, file_name: Str) -> Text {
  options = @layout.locked_out.map(number => "--locked-out '{@controllers[number].name}' ")
  "{options.join("")}{file_name}"
}

fn Story.shuffled_names(self, sections: [Size], edit rng: random.Rng) -> List<Str> {
  var names = sections.map(number => @controllers[number].name[..])
  rng.shuffle(edit names)
  names
}

fn Story.file(self, edit rng: random.Rng) -> Text {
  var sections = List<Text>(), groups = List<Text>()
  for number, device in @controllers {
    fed_by = @shuffled_names(@layout.feeders[number], edit rng)
    sections.push(section(device.name, fed_by, "127.0.0.1:{device.port}", device.timeout * 1000))
  }

  for number, device in @switches {
    members = @shuffled_names(@layout.groups[number], edit rng)
    groups.push(group(device.name, members, "127.0.0.1:{device.port}", device.timeout * 1000))
  }

  rng.shuffle(edit sections)
  mill_file(sections, groups)
}

fn Story.wording(self, referee: Referee, section_number: Size) -> Text {
  match referee.status(section_number) {
    :running => "not told to stop"
    :ordered(_) | :retry_due => "told to stop, unconfirmed"
    :silent => "silent, waiting for a group"
    :isolating(number) => "silent, isolation of {@switches[number].name} unconfirmed"
    :stranded => match referee.blamed_group(section_number) {
      some(number) => "silent, isolation of {@switches[number].name} unconfirmed"
      none => "silent, no group qualifies"
    }
    :stopped => "stopped"
    :isolated(number) => "isolated by {@switches[number].name}"
    :locked_out => "locked out"
  }
}

// Returns none if two things happen in the same second, since either could then come first.
// scenes.tests has such races.
fn Story.forecast(self) -> Forecast? {
  var referee = Referee.new(@layout), coming = List<Event>(), unanswered = List<Call>(), now = 0
  var transcript = List<(F64, Text)>(), hang_ups = List<(F64, Text)>()
  loop {
    // A connection is held for exactly as long as a reply on it would count.
    for call in unanswered {
      if not referee.would_count(call.order) { hang_ups.push((F64(now), call.line)) }
    }

    unanswered.retain(call => referee.would_count(call.order))
    for number in 0..@controllers.size {
      order = referee.due_order(number) else continue
      referee.see_order(number, order)
      (word, device, earlier_orders) = match order {
        :stop(_, attempt) => ("STOP", @controllers[number], Int(attempt is :retry))
        :isolate(switch) => ("ISOLATE", @switches[switch], 0)
      }

      transcript.push((F64(now), "{word} {device.name} at {device.port}"))
      unanswered.push(Call { order, line: "{word} {device.name}" })
      coming.push(Event { second: now + device.timeout, order, is_reply: false })
      if device.delays[earlier_orders] is some(delay) {
        coming.push(Event { second: now + delay, order, is_reply: true })
      }
    }

    _ = referee.end_round()
    if not referee.is_waiting() { break }
    coming.sort_by(event => event.second)
    next = coming.remove(0)
    if next.second > @last_second { break }
    if coming.any(event => event.second == next.second) { return none }
    now = next.second
    if next.is_reply {
      unanswered.retain(call => call.order != next.order)
      referee.see_reply(next.order)
    } else {
      referee.see_timeout(next.order)
    }
  }

  for call in unanswered { hang_ups.push((F64(@last_second) + 0.5, call.line)) }

  Forecast {
    transcript: in_sequence(transcript),
    hang_ups: in_sequence(hang_ups),
    report: List.filled_by(
      @controllers.size,
      number => "{@controllers[number].name}: {@wording(referee, number)}",
    ),
    exit_code: if referee.has_alarm() { 1 } else if referee.is_safe() { 0 } else { 3 },
  }
}

fn in_sequence(events: [(F64, Text)]) -> List<Text> {
  events
    .sorted_by(((seconds, text)) => (seconds, text[..]))
    .map(((seconds, text)) => "{seconds.to_fixed(1)} {text}")
}

fn script(word: Str, devices: [StandIn]) {
  for device in devices {
    Plant.script("{word} {device.name}", device.delays.map(delay => {
      if delay is some(seconds) {
        Reaction.confirm_after(Duration.from_seconds(seconds))
      } else {
        Reaction.ignore
      }
    }))
  }
}

fn Story.stage(self, file: Str, scene: fn()) {
  with_mill_on((@controllers + @switches).map(device => device.port), file, () => {
    sim.set_max_delay(0ms)
    scene()
  })
}

// A mishap is no reason to end a run. They come in the order of their seconds.
data Mishap { second: Int, closes_output: Bool }

fn Story.run(self, mishaps: [Mishap] = []) -> CommandResult {
  script("STOP", @controllers)
  script("ISOLATE", @switches)
  process = start_command(@arguments("mill.json"))
  var now = 0s
  for mishap in mishaps {
    then = Duration.from_seconds(mishap.second) + 250ms
    wait(then - now)
    now = then
    if process.exit_code() is not none { break }
    if mishap.closes_output { process.close_output() } else { process.signal(:hup) }
  }

  _ = process.wait_for_exit(Duration.from_seconds(@last_second) + 500ms - now)
  interrupt(process)
}

fn Story.expect_as_forecast(self, forecast: Forecast) {
  run = @run()
  expect Plant.transcript() == forecast.transcript
  expect Plant.hang_ups() == forecast.hang_ups
  expect run.exit_code == forecast.exit_code and run.stderr == ""
  expect run.stdout.contains("\nSAFE: ") == (run.exit_code == 0)
  expect run.stdout.contains(" ALARM: ") == (run.exit_code == 1)

  // The report has a line for each section, upstream first, and then the verdict.
  printed = Output(run.stdout)
  lines = printed.report.lines()
  expect lines.size == forecast.report.size + 1
  for number, line in forecast.report {
    expect lines.has(line)
    above = lines[..lines.find(line) else 0]
    expect @layout.feeders[number].all(feeder => above.has(forecast.report[feeder]))
  }

  // The log begins with the lockouts, in the report's order, and has them nowhere else.
  lockouts = lines.filter(line => line.ends_with(": locked out"))
  log = printed.messages()
  for at, line in lockouts { expect log[at] == "section {line}" }
  expect log.join("\n").count("locked out") == lockouts.size
}

test "each order reaches its own device at the right time, and the report is true" (seed: u64) {
  try_a_run(seed, has_lockouts: false)
}

test "with lockouts, the orders and the report are right however a run ends" (seed: u64) {
  try_a_run(seed, has_lockouts: true)
}

fn try_a_run(seed: u64, has_lockouts: Bool) {
  var rng = random.new(seed)
  loop {
    story = random_story(edit rng, has_lockouts)
    forecast = story.forecast() else continue
    story.stage(story.file(edit rng), () => story.expect_as_forecast(forecast))
    return
  }
}

test "losing the terminal or the output changes no order, and no verdict" (seed: u64) {
  var rng = random.new(seed)
  loop {
    story = random_story(edit rng, has_lockouts: seed % 2 == 0)
    forecast = story.forecast() else continue
    mishaps = List.filled_by(1 + rng.below(4), _ => {
      Mishap {
        second: rng.below(min(story.last_second, 300) + 1),
        closes_output: rng.below(2) == 0,
      }
    })

    story.stage(story.file(edit rng), () => {
      run = story.run(mishaps.sorted_by(mishap => mishap.second))
      expect Plant.transcript() == forecast.transcript and run.exit_code == forecast.exit_code
      expect [run.stdout, run.stderr].any(
        text => forecast.report.all(line => text.lines().has(line))
      )
    })

    return
  }
}

// Each device answers its first order in time, or never answers. Nothing interrupts the run.
fn Story.with_faults(self, silent: [Size], dead: [Size], edit rng: random.Rng) -> Story {
  Story {
    layout: @layout,
    controllers: answering_in_time(@controllers, silent, edit rng),
    switches: answering_in_time(@switches, dead, edit rng),
    last_second: longest_run,
  }
}

fn answering_in_time(devices: [StandIn], faulty: [Size], edit rng: random.Rng) -> List<StandIn> {
  List.filled_by(devices.size, number => {
    device = devices[number]
    delay: Int? = if faulty.has(Size(number)) { none } else { 1 + rng.below(device.timeout) }
    StandIn { ..device, timeout: device.timeout + 1, delays: [delay, none] }
  })
}

// In a drill, a device takes its whole timeout. So this mill's drill has the story's timings.
fn Story.on_paper(self) -> Story {
  Story {
    ..self,
    controllers: @controllers.map(it => StandIn { ..it, timeout: it.delays[0] else it.timeout }),
    switches: @switches.map(it => StandIn { ..it, timeout: it.delays[0] else it.timeout }),
  }
}

// A line of the plant's transcript, as a drill would word it.
fn as_drilled(line: Str) -> Text {
  (seconds, some(order)) = line.cut_text(" at ").0.cut_text(".0 ") else panic("it's on the second")
  "{seconds.to_int().map(n => n * 1000) else panic("that's a number")} {order}"
}

fn Story.expect_as_drilled(self, options: Str) {
  drill = run_command("--drill {options} {@arguments("paper.json")}")
  expect Plant.transcript().is_empty()
  real = @run()
  (orders, some(ending)) = drill.stdout.cut_text("\n\n") else panic("the drill has a report")
  printed = Output(real.stdout)
  expect orders.lines()[1..].map(line => "{line}").sorted()
    == Plant.transcript().map(line => as_drilled(line)).sorted()

  expect (real.exit_code, drill.exit_code) is (0, 4) | (1, 5)
  verdict = if real.exit_code == 0 { "safe" } else { "in an alarm" }
  states = printed.report.trim_end().cut_last('\n').0
  seconds = printed.duration().seconds()
  expect ending == "{states}\nDRILL: would end {verdict} at {seconds * 1000} ms\n"
}

test "a drill has the orders, states and end of a real run with the same timings" (seed: u64) {
  try_a_drill(seed, has_lockouts: false)
}

test "with lockouts, a drill is still the same as a real run" (seed: u64) {
  try_a_drill(seed, has_lockouts: true)
}

fn try_a_drill(seed: u64, has_lockouts: Bool) {
  var rng = random.new(seed)
  loop {
    drawn = random_story(edit rng, has_lockouts)
    silent = random_faults(edit rng, drawn.controllers.size)
      .filter(number => not drawn.layout.locked_out.has(number))
    dead = random_faults(edit rng, drawn.switches.size)
    story = drawn.with_faults(silent, dead, edit rng)
    if story.forecast() is none { continue }  // It has a race. drill.tests has those.

    options = silent.map(number => "--silent '{story.controllers[number].name}'")
      + dead.map(number => "--dead '{story.switches[number].name}'")
    var same_shuffle = copy rng
    paper = story.on_paper().file(edit same_shuffle)
    story.stage(story.file(edit rng), () => {
      write_file("paper.json", paper)
      story.expect_as_drilled(options.join(" "))
    })

    return
  }
}

test "whatever its timings, a real run ends safe just if the check found a group" (seed: u64) {
  try_a_check(seed, has_lockouts: false)
}

test "with lockouts, a check still foretells how a real run ends" (seed: u64) {
  try_a_check(seed, has_lockouts: true)
}

fn try_a_check(seed: u64, has_lockouts: Bool) {
  var rng = random.new(seed)
  drawn = random_story(edit rng, has_lockouts)
  silent = Size(rng.below(drawn.controllers.size))
  story = drawn.with_faults([silent], [], edit rng)
  story.stage(story.file(edit rng), () => {
    name = story.controllers[silent].name
    check = run_command("--check {story.arguments("mill.json")}")
    (_, some(finding)) = check.stdout.cut_text("\n{name}: ") else panic("each section has a line")
    expect Plant.transcript().is_empty()
    real = story.run()
    if story.layout.locked_out.has(silent) {
      expect real.exit_code == 0 and finding.starts_with("locked out\n")
    } else if finding.starts_with("cuts ") {
      expect real.exit_code == 0
    } else {
      left_running = 1 + real.stdout.count(": not told to stop\n")
      expect real.exit_code == 1 and finding.starts_with("no group, {left_running} left running\n")
    }
  })
}

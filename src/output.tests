// Takes a real run's standard output apart.
import time

pub data Entry { at: Moment, text: Text }

// The report is all that follows the blank line after the log.
pub data Output { log: List<Entry>, report: Text }

pub fn Output.new(stdout: Str) -> Output {
  (log, some(report)) = stdout.cut_text("\n\n") else panic("there's a report")
  Output { log: log.lines().map(line => parse_entry(line)), report }
}

fn parse_entry(line: Str) -> Entry {
  (stamp, some(text)) = line.cut(' ') else panic("a line of the log begins with its time")
  Entry { at: time.parse(stamp) else panic("that's a time"), text }
}

// The log's lines, without their times.
pub fn Output.messages(self) -> List<Text> { @log.map(entry => entry.text) }

// The whole output, without the log's times or the last line's end.
pub fn Output.without_times(self) -> Text {
  "{@messages().join("\n")}\n\n{@report.trim_suffix("\n")}"
}

// The time from the log's first line to this one.
pub fn Output.time_to(self, entry: Entry) -> Duration { entry.at - @log[0].at }

pub fn Output.duration(self) -> Duration { @time_to(@log[@log.size - 1]) }

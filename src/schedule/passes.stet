// The coming passes, each of which is a resend with budgets of its own.
import csv
import /src/resend/budget { Budget }
import /src/resend/needs { Need }
import /src/resend/sizes { ByteCount }

pub data Pass { name: Text, at: Moment, budget: Budget }

pub fn Pass.reaches(self, need: Need) -> Bool { not need.is_overwritten(@at) }

data Row { pass: Name, at: Moment, commands: Size, bytes: ByteCount }
Row is csv.Csv

type Name = Text where not it.is_blank(), "can't be blank"

pub type Problem =
  | no_header
  | no_passes
  | same_name(line: Size, name: Text)
  | same_time(line: Size, name: Text)

pub Problem is Shown {
  fn text(self) -> LogLine {
    match self {
      :no_header => "the first line must name the columns pass, at, commands and bytes"
      :no_passes => "there are no passes"
      :same_name(line, name) => "line {line}: {name} is listed twice"
      :same_time(line, name) => "line {line}: {name} is at the same time as another pass"
    }
  }
}

// Returns the passes in time order.
pub fn parse(text: Str) -> List<Pass> {
  claim if succeeds {
    result.size > 0 and every later in 0..result.size {
      every earlier in 0..later { result[earlier].at <= result[later].at }
    }
  }

  var rows = csv.named_reader(text, ',')
  if not ["pass", "at", "commands", "bytes"].all(column => rows.names.has(column)) {
    fail Problem.no_header
  }

  var passes = List<Pass>(), names = Set<Text>(), times = Set<Int>()
  while rows.next() {
    row = rows.decode<Row>()
    if not names.add(row.pass) { fail Problem.same_name(rows.line, row.pass) }
    if not times.add(row.at.micros()) { fail Problem.same_time(rows.line, row.pass) }
    budget = Budget { commands: row.commands, bytes: row.bytes }
    passes.push(Pass { name: row.pass, at: row.at, budget })
  }

  if passes.is_empty() { fail Problem.no_passes }
  passes.sorted_by(pass => pass.at.micros())
}

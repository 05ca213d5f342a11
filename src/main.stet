// The command: reads a stage-change log, and writes the comparison of two periods.
import cli
import csv
import io
import system
import time
import unicode
import ./bad_log { BadLog }
import ./chart
import ./comparison
import ./deal_list
import ./deals { Age, Pipeline }
import ./log_header
import ./period { Period }
import ./snapshot
import ./stage_log
import ./stage_order
import ./terms { Terms, Wishes, choose }
import ./text_report
import ./vocabulary { Vocabulary }

// Draws a sales funnel in two periods, at equal deal age, as SVG. LOG is a CSV file with the
// columns deal, date, stage and amount, or - for standard input.
data Options {
  log: cli.FileOrDash,
  out: cli.File?,  // where to save it, in place of standard output
  table: Bool,     // write the figures as text, and not the picture
  deals: Bool,     // list the deals as CSV, in place of the picture
  by: Text?,       // divide each bar by this column of the log, such as owner
  // the stages in order, such as Lead,Demo,Proposal (default: the order that deals take)
  stages: Text = "",
  won: List<Text>,       // another word in the log that means won
  lost: List<Text>,      // another word in the log that means lost
  ignore: List<Text>,    // pass over the rows with this stage, such as "On Hold"
  earlier: Period?,      // such as 2026, 2026-Q1, 2026-03 or 2026-01-15..2026-02-14
  later: Period?,        // the period to compare with it (default: the two halves of the log)
  age: Age?,             // show each deal as it stood at this age (default: about one sales cycle)
  as_of: time.Date?,     // the last day that the log covers (default: that of its last row)
  currency: Text = "$",  // what to write before an amount
}
  where (earlier is none) == (later is none), "--earlier and --later go together",
    are_in_order(earlier, later), "--earlier has to end before --later begins",
    not (deals and table), "--deals can't be used with --table"

fn are_in_order(earlier: Period?, later: Period?) -> Bool {
  if earlier is some(first) and later is some(second) { first.last < second.first } else { true }
}

Options is cli.Cli {
  log as "LOG",
  out as "-o --out FILE",
  by as "--by COLUMN",
  stages as "--stages NAMES",
  won as "--won NAME",
  lost as "--lost NAME",
  ignore as "--ignore NAME",
  earlier as "--earlier PERIOD",
  later as "--later PERIOD",
  age as "--age DAYS",
  as_of as "--as-of DATE",
  currency as "--currency SIGN"
}

table Trouble | exit_code: u8 {
  bad_log     | 1
  bad_request | 2
  lost_output | 3
}

data Failure { trouble: Trouble, message: Text }

fn vocabulary_of(options: Options) -> Vocabulary {
  names = csv.rows(options.stages, ',') catch e {
    fail Failure { trouble: :bad_request, message: "--stages: {e.kind.message()}" }
  }

  Vocabulary(names.flat_map(row => row), options.won, options.lost, options.ignore) catch e {
    fail Failure { trouble: :bad_request, message: "{e}" }
  }
}

spec fn asks_for(options: Options, wishes: Wishes) -> Bool {
  wishes.age == options.age
    and wishes.as_of == options.as_of.map(date => time.epoch_day(date))
    and wishes.periods.map(periods => periods.0) == options.earlier
    and wishes.periods.map(periods => periods.1) == options.later
}

spec fn are_apart(stages: [Text], ignored: [Text]) -> Bool {
  every stage in stages {
    every name in ignored { unicode.name_key(stage) != unicode.name_key(name) }
  }
}

fn wishes_of(options: Options) -> Wishes {
  var wishes = Wishes { age: options.age, as_of: options.as_of?.day_number() }
  if options.earlier is some(earlier) and options.later is some(later) {
    wishes.periods = (earlier, later)
  }

  wishes
}

// A log that's piped in has no name to go by, and may have been filtered on the way.
fn is_a_log(out: Path, log: Path?, contents: [u8]) -> Bool {
  if log is some(path) and io.is_same_file(path, out) { return true }
  stat = io.stat(out) else return false
  if stat.kind is not :file or stat.size == 0 { return false }
  begins_as_log(out) or (stat.size == contents.size and io.read(out) == contents)
}

// The file may be anything, of any size, so it's only read until its first row has ended.
fn begins_as_log(file: Path) -> Bool {
  var reader = io.reader(file), wanted = 4096
  loop {
    is_whole = reader.fill(wanted) < wanted
    start = reader.buffered().utf8_lossy()
    if is_whole or log_header.ends_within(start) { return log_header.names_all_columns(start) }
    wanted *= 2
  }
}

fn read_log(options: Options) -> Text {
  contents = {
    bytes = io.reader_or_stdin(options.log.path()).read_all()
    if options.out is some(out) and is_a_log(out.path(), options.log.path(), bytes) {
      fail Failure { trouble: :bad_request, message: "--out would overwrite the log" }
    }

    bytes
  } catch io.Error(e) {
    fail Failure { trouble: :bad_request, message: "{e}" }
  }

  contents.into_text() else fail Failure { trouble: :bad_log, message: "the log isn't UTF-8" }
}

// Reads the log and chooses the terms. Returns those, with the log as it stood on the last day.
fn prepare(options: Options) -> (Pipeline, Terms) {
  // They're the log that was read, and the terms that were asked for.
  claim before choose(pipeline, wishes) {
    last stage_log.read returned log and pipeline == log and asks_for(options, wishes)
  }

  claim if succeeds {
    last stage_log.read returned log
      and last choose returned chosen
      and result.1 == chosen
      and snapshot.is_snapshot(result.0, log, chosen.as_of)
  }

  // No deal is aged by days that haven't come yet, unless the user gives the last day. It's already
  // tomorrow in some time zones.
  claim if succeeds and options.as_of is none {
    last Clock.now returned now and result.1.as_of <= time.epoch_day(time.date(now)) + 1
  }

  // Time and memory grow with deals times stages, so a log can't ask for any number of them.
  claim if succeeds and result.0.is_order_guessed { result.0.stages.size <= 100 }

  // A name that's ignored is no stage, so it has no bar, and no deal can have skipped it.
  claim if succeeds { are_apart(result.0.stages, options.ignore) }

  words = vocabulary_of(options)
  today = if options.as_of is none { time.date(Clock.now()).day_number() } else { none }
  whole_log = stage_log.read(read_log(options), words, today, options.by) catch BadLog(e) {
    fail Failure { trouble: :bad_log, message: "{e}" }
  }

  wishes = wishes_of(options)
  stage_order.refuse_too_many(whole_log, wishes.as_of) catch e {
    fail Failure { trouble: :bad_log, message: "{e}" }
  }

  terms = choose(whole_log, wishes) catch _ {
    fail Failure {
      trouble: :bad_request,
      message: "no deal in the log fits those dates and that age",
    }
  }

  (snapshot.on_day(whole_log, terms.as_of), terms)
}

fn render(pipeline: Pipeline, terms: Terms, options: Options) -> Text {
  // The list, the table and the picture are each made from just what this is given.
  claim before deal_list.write(listed, used) { identical(listed, pipeline) and used == terms }
  claim before comparison.compare(compared, used) {
    identical(compared, pipeline) and used == terms
  }

  claim before text_report.write(shown, _) {
    last comparison.compare returned made and identical(shown, made)
  }

  claim before chart.draw(shown, _) {
    last comparison.compare returned made and identical(shown, made)
  }

  if options.deals {
    deal_list.write(pipeline, terms)
  } else if options.table {
    text_report.write(comparison.compare(pipeline, terms), options.currency)
  } else {
    chart.draw(comparison.compare(pipeline, terms), options.currency)
  }
}

fn run(options: Options) {
  // All output is rendered from what was prepared, so prepare's claims hold of every kind.
  claim before prepare(given) { identical(given, options) }
  claim before render(pipeline, terms, _) {
    last prepare returned prepared and identical((pipeline, terms), prepared)
  }

  claim never uses choose except [prepare]
  claim never uses comparison.compare except [render]
  claim never uses deal_list.write except [render]
  claim never uses text_report.write except [render]
  claim never uses chart.draw except [render]
  claim if options.as_of is not none { Clock.now never called }

  // A log with a row that can't be read gives no output at all.
  claim before io.save_or_print(_, _) { stage_log.read returned _ }

  // A run that's refused writes nothing, to a file or to standard output.
  claim if fails Failure { trouble: :bad_log | :bad_request, .. } { io.save_or_print never called }
  claim never uses Stdout except [io.save_or_print]
  claim never uses files except [files.read, io.save_or_print]

  (pipeline, terms) = prepare(options)
  output = render(pipeline, terms, options)
  io.save_or_print(options.out?.path(), add => add(output)) catch e {
    fail Failure { trouble: :lost_output, message: "{e}" }
  }
}

fn main() -> u8 {
  options = cli.read<Options>("funnel") catch e { return cli.report(e) }
  run(options) catch failure {
    return io.report(failure.trouble.exit_code, "funnel: {system.unquoted_line(failure.message)}")
  }

  0
}

// The command line, and all reading and writing of files.
import cli
import io
import system
import ./choices { Choices }
import ./comparisons { Report }
import ./exports
import ./metrics { Invalid, Metrics }
import ./recipe_files
import ./recipes { Recipe }
import ./steps
import ./summaries
import ./timelines { Timeline }
import ./times { Time, Window }

// Replaces months of metrics with a few kilobytes, and regenerates believable charts from them.
type Command =
  | pack(metrics: cli.FileOrDash, Pack)            // turn a CSV of metrics into a recipe
  | restore(recipe: cli.File, Selection, Restore)  // print regenerated metrics as CSV
  // print original and restored statistics
  | compare(recipe: cli.File, metrics: cli.FileOrDash, Selection)
  | incidents(recipe: cli.File, Selection)  // list the incidents as CSV

data Pack {
  out: cli.File,       // where to save the recipe
  errors: List<Text>,  // how far off an incident may be, as in 0.5, 2% or latency=0.5 (default: 1%)
  gauges: List<Text>,  // a series of whole numbers that isn't a count
  seed: u32 = 0,       // picks the jitter
}

data Selection {
  from: Text?,         // the first moment, as in 2026-03-01, 2026-03-01T09:30:00Z or now-30d
  to: Text?,           // stop just before this moment
  series: List<Text>,  // only this series
  until: Text?,        // move the history by whole weeks, so that it lasts until this moment
  is_loop: Bool,       // repeat the history's whole days in both directions (not in a comparison)
}

data Restore {
  compare: cli.FileOrDash?,  // also compare with the original, on standard error
  step: Text?,               // print one row for each step of this length, as in 5m, 1h or 1d
}

Command is cli.Cli
Restore is cli.Cli { compare as "--compare METRICS", step as "--step LENGTH" }

Pack is cli.Cli {
  out as "-o --out RECIPE", errors as "--error AMOUNT", gauges as "--gauge NAME"
}

Selection is cli.Cli {
  from as "--from TIME",
  to as "--to TIME",
  series as "--series NAME",
  until as "--until TIME",
  is_loop as "--loop"
}

data BrokenPromise {}
data LostComparison {}
data LostNotices {}

// A file is only written if it decodes to the recipe that was packed, and that passes its audit
// against the metrics that were read.
claim before save(_, bytes) {
  last read_metrics returned original
    and last Choices.pack(_, source) returned packed
    and source == original
    and last recipe_files.decode(decoded) returned recipe
    and decoded == bytes
    and recipe == packed.recipe
    and last comparisons.passes_audit(original, recipe) returned true
}

claim never uses files except [files.read, save]

fn main() -> u8 {
  command = cli.read<Command>("recipe") catch e { return cli.report(e) }
  run(command) catch e {
    return match e {
      BrokenPromise(_) => io.report(1, "recipe: the incidents or totals don't match these metrics")
      Invalid(invalid) => io.report(2, "recipe: {system.unquoted_line(invalid.message)}")
      LostComparison(_) => io.report(3, "recipe: the comparison couldn't be written")
      LostNotices(_) => io.report(3, "recipe: the notes on rare events couldn't be written")
      io.Error(failure) => io.report(3, "recipe: {failure}")
    }
  }

  0
}

fn run(command: Command) {
  match command {
    :pack(input, options) => pack(input.path(), options)
    :restore(file, selection, options) => restore(file, selection, options)
    :compare(file, original, selection) => compare(file, original.path(), selection)
    :incidents(file, selection) => {
      (recipe, timeline, window) = select(file, selection)
      summaries.write_incidents(recipe, timeline, window, piece => io.write_stdout(piece))
    }
  }
}

fn restore(file: cli.File, selection: Selection, options: Restore) {
  if options.compare is not none { selection.check_comparable() }
  step = options.step.map(text => parse_step(text))
  (recipe, timeline, window) = select(file, selection)
  report = options.compare.map(
    original => comparisons.report(
      read_metrics(io.reader_or_stdin(original.path())),
      recipe,
      timeline.unmoved(window),
    )
  )
  io.with_stdout(add => exports.write_samples(recipe, timeline, window, step, add))
  if report is some(found) {
    if Stderr.write(found.text) is :failed(_) { fail LostComparison {} }
    if not found.keeps_promises { fail BrokenPromise {} }
  }
}

fn compare(file: cli.File, original: Path?, selection: Selection) {
  selection.check_comparable()
  (recipe, timeline, window) = select(file, selection)
  report =
    comparisons.report(read_metrics(io.reader_or_stdin(original)), recipe, timeline.unmoved(window))
  io.write_stdout(report.text)
  if not report.keeps_promises { fail BrokenPromise {} }
}

fn pack(input: Path?, options: Pack) {
  var chosen = Choices { gauges: options.gauges, seed: options.seed }
  for error in options.errors {
    if not chosen.add_error(error) {
      fail Invalid {
        message: "--error takes an amount such as 0.5, 2% or latency=0.5, not {error}",
      }
    }
  }

  original = read_metrics(open_apart_from(options.out.path(), input))
  packed = chosen.pack(original)
  bytes = recipe_files.encode(packed.recipe)

  // The user may well delete the original, so the very bytes that are saved are tried first.
  recipe = recipe_files.decode(bytes) catch _ { panic("a new recipe can't be read") }
  if recipe != packed.recipe { panic("a new recipe doesn't read back the same") }
  if not comparisons.passes_audit(original, recipe) { panic("a new recipe breaks its promises") }
  save(options.out.path(), bytes)
  io.print_error("{summaries.overview(recipe)}{bytes.size.with_commas()} bytes")
  notices = summaries.notices(recipe, packed.verdicts)
  if not notices.is_empty() and Stderr.write(notices) is :failed(_) { fail LostNotices {} }
}

fn save(path: Path, bytes: [u8]) { io.save_or_print(path, add => add(bytes)) }

// Opens the metrics, unless they're the file at `out`. A pipe doesn't say where it comes from.
fn open_apart_from(out: Path, input: Path?) -> io.Reader {
  file = if input is some(path) { io.open(path) } else { io.open_stdin() else return io.stdin() }
  if io.stat(out) is some(existing) and existing.is_same_file(file.stat()) {
    fail Invalid { message: "the recipe would overwrite the metrics" }
  }

  file.into_reader()
}

fn read_metrics(take input: io.Reader) -> Metrics {
  var reader = metrics.Reader()
  input.each_line(line => reader.add_line(line))
  reader.finish()
}

// Returns the recipe with just the series that were asked for, where it's shown, and the window.
fn select(file: cli.File, selection: Selection) -> (Recipe, Timeline, Window) {
  window = selection.window(Clock.now())
  until = selection.until.map(text => parse_until(text))
  var recipe = recipe_files.decode(io.read(file.path())) catch recipe_files.Problem(problem) {
    fail Invalid { message: "{file.text()}: {problem.message}" }
  }

  timeline = Timeline(recipe, until, selection.is_loop)
  if not selection.series.is_empty() {
    recipe.series = selection.series.map(name => {
      copy recipe.series.first_where(series => series.name == name)
        else fail Invalid { message: "there's no series called {name}" }
    })
  }

  (recipe, timeline, window)
}

fn Selection.check_comparable(self) {
  if @is_loop {
    fail Invalid { message: "a comparison can't take --loop, since the original doesn't repeat" }
  }
}

fn Selection.window(self, now: Moment) -> Window {
  if @is_loop and (@from is none or @to is none) {
    fail Invalid { message: "--loop needs both --from and --to" }
  }

  var window = Window {}
  if @from is some(text) { window.from = parse_edge("--from", text, now) }
  if @to is some(text) { window.to = parse_edge("--to", text, now) }
  if window.from > window.to { fail Invalid { message: "--from is after --to" } }
  window
}

fn parse_edge(option: Str, text: Str, now: Moment) -> Time {
  if not text.starts_with("now") { return parse_time(option, text) }
  times.parse_relative(text, now) else fail Invalid {
    message: "{option} takes an offset such as now-30d, within the years 0 to 9999, not {text}",
  }
}

fn parse_until(text: Str) -> Time {
  if text.starts_with("now") {
    fail Invalid {
      message: "--until takes a fixed time, not {text}, or the charts would jump as the clock moved on",
    }
  }

  parse_time("--until", text)
}

fn parse_step(text: Str) -> steps.Length {
  seconds = times.parse_length(text) else fail Invalid {
    message: "--step takes a whole number and s, m, h or d, as in 1h, not {text}",
  }

  steps.Length.of(seconds)
    else fail Invalid { message: "--step has to divide a day evenly, and {text} doesn't" }
}

fn parse_time(option: Str, text: Str) -> Time {
  times.parse(text)
    else fail Invalid { message: "{option} takes a time such as 2026-03-01T09:30:00Z, not {text}" }
}

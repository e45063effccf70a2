// seven [FAMILY] [--seed N] [--inches] [--door HEIGHT] [--out FILE]
import cli
import io
import system
import ./family { Height, Person }
import ./family_file
import ./invented
import ./picture
import ./units { Unit }

// Draws a family growing up side by side, as an animated SVG. FAMILY has a line for each person,
// such as "Rosa, 1951, 2:86 7:123.5", with heights in centimeters. Without it, a family is
// invented. A door's HEIGHT is from 30 to 275 cm, like 198, 198.1cm, 78in, 6ft6in or 6'5-1/2". With
// no unit it's in centimeters. The family has to be able to stoop through it.
data Options {
  family: cli.FileOrDash?,
  seed: Int = 7,       // chooses the clothes, and the family if none is given
  inches: Bool,        // show heights in feet and inches
  door: cli.AnyText?,  // draw your own doorway, this high from the floor to the top of the opening
  out: cli.File?,      // save the picture here instead of printing it
}

Options is cli.Cli {
  family as "FAMILY",
  seed as "-s --seed N",
  inches as "--inches",
  door as "--door HEIGHT",
  out as "-o --out FILE"
}

type Failure = bad_input(Text) | not_written(Text)

// Writing to one of these is printing, and replaces no file, wherever the shell has pointed it.
const standard_streams: List<Text> = [
  "/dev/stdout", "/dev/fd/1", "/proc/self/fd/1", "/dev/stderr", "/dev/fd/2", "/proc/self/fd/2",
]

// Nothing is saved over an ordinary file, unless it was seen to be empty or to start with `<svg`.
claim before io.save_or_print(out, _) {
  if out is some(target) {
    standard_streams.has(target.display()) or has_nothing_to_lose(target) or is_picture(target)
  }
}

spec fn has_nothing_to_lose(target: Path) -> Bool {
  any io.stat(path) returned found {
    path == target and if found is some(file) { file.kind is not :file or file.size == 0 }
  }
}

spec fn is_picture(target: Path) -> Bool {
  any io.File.read_exact(file, at, _) returned some(start) {
    file.name == target.display() and at == 0 and start == "<svg".bytes
  }
}

// There's no other way for a file to be changed.
claim never uses files except [
  io.stat,
  io.open,
  io.File.read_exact,
  io.reader_or_stdin,
  io.Reader.read_all,
  io.save_or_print,
]

claim never uses io.save_or_print except [run]
claim never uses Stdout except [io.save_or_print, cli.read, cli.report]

// Either can be a standard stream, as in `seven - -o family < family` or `seven family >> family`.
fn would_overwrite(family_path: Path?, out: Path?) -> Bool {
  source: Path = family_path else "/dev/stdin"
  if out is some(target) { return is_one_file(source, target) }

  // Standard output is already open, so a file that can't be looked up is no reason not to print.
  is_one_file(source, "/dev/stdout") catch _ { false }
}

// A terminal can be both without losing anything, so it doesn't count.
fn is_one_file(source: Path, target: Path) -> Bool {
  output = io.stat(target) catch e { fail Failure.not_written("{e}") }
  saved = output else return false
  input = io.stat(source) catch e { fail Failure.bad_input("{e}") }
  saved.kind is :file and input is some(family) and saved.is_same_file(family)
}

// Only an ordinary file is read, since a pipe or a device might never answer.
fn may_save_to(target: Path) -> Bool {
  if standard_streams.has(target.display()) { return true }
  existing = io.stat(target) else return true
  if existing.kind is not :file or existing.size == 0 { return true }
  io.open(target).read_exact(0, 4) is some(start) and start == "<svg".bytes
}

fn read_family(path: Path?, out: Path?) -> List<Person> {
  if would_overwrite(path, out) {
    fail Failure.bad_input("the picture would overwrite the family's file")
  }

  bytes = io.reader_or_stdin(path).read_all() catch e { fail Failure.bad_input("{e}") }
  text = bytes.utf8() else fail Failure.bad_input("the family isn't UTF-8 text")
  family_file.parse(text) catch e { fail Failure.bad_input(e.message()) }
}

fn bad_door(word: Str, problem: Str) -> Failure { :bad_input("--door \"{word}\": {problem}") }

fn read_door(word: Str) -> Height {
  family_file.parse_door(word)
    else fail bad_door(word, "expected a height from 30 to 275 cm, like 198, 78in or 6ft6in")
}

fn run(options: Options) {
  // If there's a family's file, the picture is only saved or printed where that file was found not
  // to be.
  claim before io.save_or_print(target, _) {
    if options.family is some(file) { would_overwrite(file.path(), target) returned false }
  }

  door: Height? = if options.door is some(word) { read_door(word.text()) } else { none }
  out = options.out?.path()
  people = if options.family is some(file) {
    read_family(file.path(), out)
  } else {
    invented.family_of(options.seed)
  }

  unit: Unit = if options.inches { :inches } else { :centimeters }
  svg = picture.draw(people, options.seed, unit, door) catch e {
    word = options.door else panic("a made-up doorway is never too low")
    fail bad_door(word.text(), e.message())
  }

  // Drawing can take minutes, so the output is looked at afterwards, just before it's replaced.
  if out is some(target) {
    is_allowed = may_save_to(target) catch e { fail Failure.not_written("{e}") }
    if not is_allowed {
      fail Failure.bad_input("\"{target}\" isn't a picture, so it wasn't replaced")
    }
  }

  io.save_or_print(out, add => add(svg)) catch e { fail Failure.not_written("{e}") }
}

fn main() -> u8 {
  options = cli.read<Options>("seven") catch e { return cli.report(e) }
  run(options) catch failure {
    return match failure {
      :bad_input(message) => io.report(2, "seven: {system.unquoted_line(message)}")
      :not_written(message) => io.report(1, "seven: {system.unquoted_line(message)}")
    }
  }

  0
}

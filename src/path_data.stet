// Reads SVG path data, which is the `d` attribute that drawing programs export.
import scan { Scanner }
import vectors { vec2 }
import ./curves { Arc, Curve, Point }
import ./fingerprint { Fingerprint }

// What's drawn without lifting the pen. A closed one ends where it starts.
pub type Subpath = List<Curve>

// The command that drew the last curve, and its last control point, for S and T to mirror.
type LastControl = cubic(Point) | quadratic(Point) | neither

// Relative steps add rounding to `value`, but not to `as_written`.
type Coordinate { value: F64 = 0.0, as_written: Fingerprint = fingerprint.zero }

type Position { x: Coordinate = Coordinate {}, y: Coordinate = Coordinate {} }

fn Position.point(self) -> Point { vec2(@x.value, @y.value) }

fn Position.is_same_as_written(self, other: Position) -> Bool {
  @x.as_written == other.x.as_written and @y.as_written == other.y.as_written
}

type Pen {
  position: Position = Position {},
  subpath_start: Position = Position {},
  last_control: LastControl = :neither,
  current: Subpath = [],
  finished: List<Subpath> = [],
}

const digits = ascii_set("0123456789")
const separators = ascii_set(" \t\r\n,")
const commands = ascii_set("MLHVCSQTAZmlhvcsqtaz")

pub fn parse(text: Str) -> List<Subpath> {
  var scanner = scan.new(text), pen = Pen {}
  if scanner.skip_to_token() is not some('M' | 'm') { fail scanner.error("expected M") }

  while scanner.peek_byte() is some(letter) {
    if not commands.has(letter) { fail scanner.error("expected a path command") }
    _ = scanner.next()
    pen.obey(letter, edit scanner)
    while has_more_numbers(edit scanner) {
      pen.obey(repeated(letter) else fail scanner.error("expected a path command"), edit scanner)
    }
  }

  pen.lift()
  pen.finished
}

// The command that's meant by more numbers with no letter before them.
fn repeated(letter: u8) -> u8? {
  match letter {
    'M' => 'L'
    'm' => 'l'
    'Z' | 'z' => none
    else => letter
  }
}

fn Pen.obey(edit self, letter: u8, edit scanner: Scanner) {
  start = @position.point()
  origin = if letter is 'a'..='z' { @position } else { Position {} }
  match letter.lower_ascii() {
    'm' => {
      @lift()
      @go_to(read_position(origin, edit scanner))
      @subpath_start = @position
    }
    'l' => @line_to(read_position(origin, edit scanner))
    'h' => @line_to(Position { x: read_coordinate(origin.x, edit scanner), y: @position.y })
    'v' => @line_to(Position { x: @position.x, y: read_coordinate(origin.y, edit scanner) })
    'c' => @finish_cubic(origin.point() + read_point(edit scanner), origin, edit scanner)
    's' => {
      control = if @last_control is :cubic(point) { start + (start - point) } else { start }
      @finish_cubic(control, origin, edit scanner)
    }
    'q' => @finish_quadratic(origin.point() + read_point(edit scanner), origin, edit scanner)
    't' => {
      control = if @last_control is :quadratic(point) { start + (start - point) } else { start }
      @finish_quadratic(control, origin, edit scanner)
    }
    'a' => {
      arc = read_arc(edit scanner)
      @arc_to(arc, read_position(origin, edit scanner))
    }
    'z' => {
      if start != @subpath_start.point() { @line_to(@subpath_start) }
      @go_to(@subpath_start)
      @lift()
    }
    else => panic("the caller checks that the letter is a command")
  }
}

fn Pen.line_to(edit self, end: Position) { @draw(Curve.line(@position.point(), end.point()), end) }

// An arc that ends where it starts is as if it weren't there. That goes by the numbers as they're
// written, since floats can set its ends a little apart, which would draw a whole circle.
fn Pen.arc_to(edit self, arc: Arc, end: Position) {
  if end.is_same_as_written(@position) { return }
  @current.append(arc.curves(@position.point(), end.point()))
  @go_to(end)
}

fn Pen.finish_cubic(edit self, first_control: Point, origin: Position, edit scanner: Scanner) {
  second_control = origin.point() + read_point(edit scanner)
  end = read_position(origin, edit scanner)
  curve = Curve { start: @position.point(), first_control, second_control, end: end.point() }
  @draw(curve, end, :cubic(second_control))
}

fn Pen.finish_quadratic(edit self, control: Point, origin: Position, edit scanner: Scanner) {
  end = read_position(origin, edit scanner)
  @draw(Curve.quadratic(@position.point(), control, end.point()), end, :quadratic(control))
}

fn Pen.draw(edit self, curve: Curve, end: Position, last_control: LastControl = :neither) {
  @current.push(curve)
  @go_to(end, last_control)
}

// Every move goes through this, so that a control point is only kept until the pen next moves.
fn Pen.go_to(edit self, end: Position, last_control: LastControl = :neither) {
  @position = end
  @last_control = last_control
}

fn Pen.lift(edit self) {
  if not @current.is_empty() { @finished.push(replace(edit @current, [])) }
}

fn has_more_numbers(edit scanner: Scanner) -> Bool {
  scanner.skip_while(separators)
  scanner.peek_byte() is some('0'..='9' | '.' | '+' | '-')
}

// A number ends as soon as it can't go on, so "1.5.5-2" is three of them.
fn read_number(edit scanner: Scanner) -> F64 {
  scanner.skip_while(separators)
  start = scanner.offset()
  skip_signed_digits(edit scanner)
  if scanner.eat(".") { scanner.skip_while(digits) }
  if scanner.eat("e") or scanner.eat("E") { skip_signed_digits(edit scanner) }
  scanner.text_since(start).to_float() else fail scanner.error_at(start, "expected a number")
}

fn skip_signed_digits(edit scanner: Scanner) {
  _ = scanner.eat("-") or scanner.eat("+")
  scanner.skip_while(digits)
}

fn read_point(edit scanner: Scanner) -> Point {
  x = read_number(edit scanner)
  vec2(x, read_number(edit scanner))
}

fn read_coordinate(origin: Coordinate, edit scanner: Scanner) -> Coordinate {
  scanner.skip_while(separators)
  start = scanner.offset()
  value = origin.value + read_number(edit scanner)
  step = Fingerprint.of_number(scanner.text_since(start))
  Coordinate { value, as_written: origin.as_written.plus(step) }
}

fn read_position(origin: Position, edit scanner: Scanner) -> Position {
  x = read_coordinate(origin.x, edit scanner)
  Position { x, y: read_coordinate(origin.y, edit scanner) }
}

fn read_arc(edit scanner: Scanner) -> Arc {
  radii = read_point(edit scanner)
  degrees = read_number(edit scanner)
  is_large = read_flag(edit scanner)
  Arc { radii, degrees, is_large, is_clockwise: read_flag(edit scanner) }
}

// A flag is one digit, and needs no separator after it.
fn read_flag(edit scanner: Scanner) -> Bool {
  scanner.skip_while(separators)
  if scanner.eat("1") { return true }
  if scanner.eat("0") { return false }
  fail scanner.error("expected an arc's flag, which is 0 or 1")
}

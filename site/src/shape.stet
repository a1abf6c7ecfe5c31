// The pattern of open and black squares in a crossword, and the slots that it leaves for words.
import json { Json }

pub const max_size = 7

// Rows and columns are counted from 0, at the top left.
pub data Square { row: Int, column: Int }

// Reading order goes along each row, from the top row down.
spec fn Square.is_before(self, other: Square) -> Bool {
  @row < other.row or (@row == other.row and @column < other.column)
}

pub table Direction | label: Str {
  across            | "Across"
  down              | "Down"
}

pub type Line = Int where 0 <= it < max_size
pub type Length = Int where 2 <= it <= max_size

// A place for a word, which begins at `row` and `column`.
pub data Slot { row: Line, column: Line, direction: Direction, length: Length }

pub Direction is Json
pub Slot is Json

// The square that is `steps` along from the slot's first.
pub fn Slot.square(self, steps: Int) -> Square {
  match @direction {
    :across => Square { row: @row, column: @column + steps }
    :down => Square { row: @row + steps, column: @column }
  }
}

pub fn Slot.squares(self) -> List<Square> { List.filled_by(@length, steps => @square(steps)) }

pub fn Slot.covers(self, square: Square) -> Bool {
  match @direction {
    :across => square.row == @row and @column <= square.column < @column + @length
    :down => square.column == @column and @row <= square.row < @row + @length
  }
}

// A slot covers the squares that its word is written in, and no others.
pub proof fn covers_its_squares(slot: Slot, square: Square) {
  claim slot.covers(square) == slot.squares().has(square)

  spec steps = square.row - slot.row + square.column - slot.column
  prove if slot.covers(square) { slot.squares()[steps] == square }
}

pub fn Slot.crosses(self, other: Slot) -> Bool {
  claim result
    == (@direction != other.direction
      and any square: Square { @covers(square) and other.covers(square) })

  @direction != other.direction and any steps in 0..@length { other.covers(@square(steps)) }
}

// How far along this slot it meets one that crosses it.
pub fn Slot.steps_to(self, other: Slot) -> Int {
  claim if @crosses(other) { 0 <= result < @length and other.covers(@square(result)) }

  match @direction {
    :across => Int(other.column) - @column
    :down => Int(other.row) - @row
  }
}

pub type Shape {
  pub readonly size: Length,
  pub readonly open_squares: List<Square>,
  pub readonly slots: List<Slot>,
}
  // Every unbroken run of two or more open squares is a slot, and nothing else is.
  claim every slot: Slot { @slots.has(slot) == is_run(@open_squares, slot) }
  claim every square in @open_squares { 0 <= square.row < @size and 0 <= square.column < @size }
  // Each open square is there once, so no letter can be counted twice.
  claim is_in_reading_order(@open_squares)
  // So is each slot, and they're in the order of their numbers.
  claim is_in_numbered_order(@slots)

spec fn is_in_reading_order(squares: [Square]) -> Bool {
  every later in 0..squares.size {
    every earlier in 0..later { squares[earlier].is_before(squares[later]) }
  }
}

spec fn is_in_numbered_order(slots: [Slot]) -> Bool {
  every later in 0..slots.size {
    every earlier in 0..later { slots[earlier].is_before(slots[later]) }
  }
}

// Slots go by their first squares. Of those that begin together, the shorter is first, and then the
// one that goes across.
spec fn Slot.is_before(self, other: Slot) -> Bool {
  if @row != other.row { return @row < other.row }
  if @column != other.column { return @column < other.column }
  if @length != other.length { return @length < other.length }
  @direction == :across and other.direction == :down
}

// Whether the slot is all open, and can't be stretched at either end.
pub fn is_run(open_squares: [Square], slot: Slot) -> Bool {
  not open_squares.has(slot.square(-1))
    and not open_squares.has(slot.square(slot.length))
    and every steps in 0..slot.length { open_squares.has(slot.square(steps)) }
}

// Reads a square picture, in which '#' is a black square and anything else is an open one.
pub fn Shape.of(rows: [Str]) -> Shape? {
  claim (result is not none)
    == (2 <= rows.size <= 7 and every row in rows { row.size == rows.size })
  claim if result is some(shape) {
    shape.size == rows.size
      and every square: Square { shape.open_squares.has(square) == is_open_in(rows, square) }
  }

  size = try Length.of(rows.size)
  if rows.any(row => row.size != size) { return none }

  var open_squares = List<Square>()
  for row, text in rows {
    for column, mark in text.bytes {
      invariant has_open_before(open_squares, rows, Square { row, column })

      if mark != '#' { open_squares.push(Square { row, column }) }
    }
  }

  slots = possible_slots().filter(slot => is_run(open_squares, slot))
  Shape { size, open_squares, slots }
}

spec fn is_open_in(rows: [Str], square: Square) -> Bool {
  0 <= square.row < rows.size
    and 0 <= square.column < rows[square.row].size
    and rows[square.row][square.column] != '#'
}

// Whether these are just the picture's open squares that come before `next`.
spec fn has_open_before(squares: [Square], rows: [Str], next: Square) -> Bool {
  every square: Square {
    squares.has(square) == (is_open_in(rows, square) and square.is_before(next))
  }
}

fn possible_slots() -> List<Slot> {
  claim every slot: Slot { result.has(slot) }
  claim is_in_numbered_order(result)

  var slots = List<Slot>()
  for row in 0..max_size {
    for column in 0..max_size {
      for length in 2..max_size + 1 {
        invariant is_in_numbered_order(slots) and has_all_before(slots, row, column, length)

        slots.push(Slot { row, column, direction: :across, length })
        slots.push(Slot { row, column, direction: :down, length })
      }
    }
  }

  slots
}

// Whether these are just the slots that the loops above have passed.
spec fn has_all_before(slots: [Slot], row: Int, column: Int, length: Int) -> Bool {
  every slot: Slot {
    slots.has(slot)
      == (slot.row < row
        or (slot.row == row
          and (slot.column < column or (slot.column == column and slot.length < length))))
  }
}

// The number that's printed in a square, if a word begins there.
pub fn Shape.number_at(self, square: Square) -> Int? {
  starts = @open_squares.filter(open => @slots.any(slot => slot.square(0) == open))
  1 + (try starts.find(square))
}

// The order of the slots is the order of the numbers that the player sees, and no two slots that go
// the same way share a number.
pub proof fn numbers_count_up(shape: Shape, earlier: Int, later: Int) {
  require 0 <= earlier < later < shape.slots.size

  spec one = shape.slots[earlier]
  spec other = shape.slots[later]
  claim shape.number_at(one.square(0)) is some(low)
    and shape.number_at(other.square(0)) is some(high)
    and (low < high or (low == high and one.direction != other.direction))

  one_run_each_way(shape.open_squares, one, other)
  spec starts = shape.open_squares.filter(open => shape.slots.any(slot => slot.square(0) == open))
  prove is_in_reading_order(starts)
  prove starts.has(one.square(0)) and starts.has(other.square(0))
  prove one.is_before(other)
}

// Only one run goes across from a square, and only one goes down.
proof fn one_run_each_way(open_squares: [Square], one: Slot, other: Slot) {
  require is_run(open_squares, one) and is_run(open_squares, other)
  claim if one.square(0) == other.square(0) and one.direction == other.direction { one == other }

  if one.length < other.length { open_along(open_squares, other, one.length) }
  if other.length < one.length { open_along(open_squares, one, other.length) }
}

proof fn open_along(open_squares: [Square], slot: Slot, steps: Int) {
  require is_run(open_squares, slot) and 0 <= steps < slot.length
  claim open_squares.has(slot.square(steps))
}

// Slots share a square only where they cross.
pub proof fn keep_apart(shape: Shape, one: Slot, other: Slot, square: Square) {
  require shape.slots.has(one) and shape.slots.has(other)
  claim if one.covers(square) and other.covers(square) { one == other or one.crosses(other) }

  if one.covers(square) and other.covers(square) and one.direction == other.direction {
    spec ahead = other.row - one.row + other.column - one.column
    if ahead > 0 { open_along(shape.open_squares, one, ahead - 1) }
    if ahead < 0 { open_along(shape.open_squares, other, -ahead - 1) }
    one_run_each_way(shape.open_squares, one, other)
  }
}

// A name such as "3 Down".
pub fn Shape.name_of(self, slot: Slot) -> Text {
  number = @number_at(slot.square(0)) else panic("the slot isn't in this shape")
  "{number} {slot.direction.label}"
}

pub fn Shape.slot_named(self, name: Str) -> Slot? {
  @slots.first_where(slot => @name_of(slot) == name)
}

// The slots as a newspaper lists them, with those that go across first.
pub fn Shape.slots_in_print_order(self) -> List<Slot> {
  @slots.sorted_by(slot => Int(slot.direction))
}

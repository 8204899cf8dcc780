// A tape as text that fits in a link, such as "blown_on.0e520d80". After the lesson's or the
// day's name, each number is a wait in ticks and each letter is an order.
import ./day_text
import ./exercise { Exercise }
import ./helm { Notch }
import ./lessons { Lesson }
import ./lines { Line, Work }
import ./recording { Entry, Tape }
import ./world { Order, time_limit }

// An order's letter is the one at its position. Links that people have shared rely on these
// positions, so a new order has to go at the end.
const letters = "abcdefghijklmnopqrstuvwxyzABCDEFG"

const orders: List<Order> = List.filled_by(7, i => Order.throttle(Notch(i - 3)))
  + List.filled_by(7, i => Order.wheel(Notch(i - 3)))
  + [Order.fenders(none), Order.fenders(:port), Order.fenders(:starboard)]
  + Line.all.flat_map(line => Work.all.map(work => Order.line(line, work)))

pub fn write(tape: Tape) -> Text {
  var text = "{name_of(tape.exercise)}."
  for entry in tape.entries {
    position = orders.find(entry.order) else panic("an order has no letter")
    text.add("{entry.wait}{Char(letters[position])}")
  }

  "{text}{tape.last_wait}"
}

// This refuses a tape that's longer than an attempt can be, since sailing it would hang the page.
pub fn parse(text: Str) -> Tape? {
  (name, some(body)) = text.cut('.') else return none
  exercise = try from_name(name)
  var entries = List<Entry>(), elapsed = 0, wait: Int? = none
  for byte in body.bytes {
    if byte.to_digit(10) is some(digit) {
      ticks = (wait else 0) * 10 + digit
      if elapsed + ticks > time_limit { return none }
      wait = ticks
    } else {
      ticks = try wait.take()
      entries.push(Entry { wait: ticks, order: orders[try letters.find(byte)] })
      elapsed += ticks
    }
  }

  Tape { exercise, entries, last_wait: try wait }
}

fn name_of(exercise: Exercise) -> Text {
  match exercise {
    :lesson(lesson) => lesson.name
    :day(day) => day_text.write(day)
  }
}

fn from_name(name: Str) -> Exercise? {
  if Lesson.from_name(name) is some(lesson) { return :lesson(lesson) }
  :day(try day_text.parse(name))
}

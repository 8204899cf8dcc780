// A tape as text that fits in a link, such as "blown_on.0e520d80". After the lesson's or the
// day's name, each number is a wait in ticks and each letter is an order. A day's own gusts come
// between the two, as in "day-port-SW15g-E8-20.g52817.0e520d80".
import ./day_text
import ./exercise { Exercise }
import ./helm { Notch }
import ./lessons { Lesson }
import ./lines { Line, Work }
import ./recording { Entry, Tape }
import ./weather { Gusts, usual_gusts }
import ./world { Order, time_limit }

// An order's letter is the one at its position. Links that people have shared rely on these
// positions, so a new order has to go at the end.
const letters = "abcdefghijklmnopqrstuvwxyzABCDEFG"

const orders: List<Order> = List.filled_by(7, i => Order.throttle(Notch(i - 3)))
  + List.filled_by(7, i => Order.wheel(Notch(i - 3)))
  + [Order.fenders(none), Order.fenders(:port), Order.fenders(:starboard)]
  + Line.all.flat_map(line => Work.all.map(work => Order.line(line, work)))

pub fn write(tape: Tape) -> Text {
  var text = "{name_of(tape.exercise)}."
  for entry in tape.entries {
    position = orders.find(entry.order) else panic("an order has no letter")
    text.add("{entry.wait}{Char(letters[position])}")
  }

  "{text}{tape.last_wait}"
}

// This refuses a tape that's longer than an attempt can be, since sailing it would hang the page.
pub fn parse(text: Str) -> Tape? {
  (name, some(body)) = text.cut_last('.') else return none
  exercise = try from_name(name)
  var entries = List<Entry>(), elapsed = 0, wait: Int? = none
  for byte in body.bytes {
    if byte.to_digit(10) is some(digit) {
      ticks = (wait else 0) * 10 + digit
      if elapsed + ticks > time_limit { return none }
      wait = ticks
    } else {
      ticks = try wait.take()
      entries.push(Entry { wait: ticks, order: orders[try letters.find(byte)] })
      elapsed += ticks
    }
  }

  Tape { exercise, entries, last_wait: try wait }
}

fn name_of(exercise: Exercise) -> Text {
  match exercise {
    :lesson(lesson) => lesson.name
    :day(day, gusts) if gusts == usual_gusts => day_text.write(day)
    :day(day, gusts) => "{day_text.write(day)}.g{gusts}"
  }
}

fn from_name(name: Str) -> Exercise? {
  if Lesson.from_name(name) is some(lesson) { return :lesson(lesson) }
  (day, number) = name.cut_text(".g")
  gusts = if number is some(figure) { try Gusts.of(try figure.to_int()) } else { usual_gusts }
  exercise = Exercise.forecast(try day_text.parse(day)).with_gusts(gusts)

  // This refuses a figure such as "05", and gusts on a day that has none.
  if name_of(exercise) == name { exercise } else { none }
}

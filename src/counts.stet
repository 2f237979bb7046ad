// The number that's typed before a command, as in 12k, and what each kind of key does to it.
import ./app { Command }

// This keeps a slip of the fingers from filling the memory. A row can be any length.
pub const most_at_once = 9999

pub const refusal: Text = "A count can't be more than {most_at_once}."

pub type Times = Int where 0 <= it <= most_at_once

// A count that's `too_large` is remembered until a command would use it. It's then `refused`, which
// is no count at all, but keeps the refusal on the screen until the next key.
pub type Count = absent | exactly(Times) | too_large | refused

pub fn Count.shows_refusal(self) -> Bool { self is :too_large | :refused }

// A digit adds to the count, and any other command ends it. Returns how many times the command is
// to be done, or none if it's a digit or is refused.
pub fn Count.spend_on(edit self, command: Command) -> Times? {
  if command is :digit(digit) {
    self = @with_digit(digit)
    return none
  }

  if self is :too_large and uses_count(command) {
    self = :refused
    return none
  }

  usual: Times = if command is :copy_marked { 2 } else { 1 }
  if replace(edit self, :absent) is :exactly(times) { times } else { usual }
}

// The keys for files and the help drop a refusal, and keep any other count for the next command.
pub fn Count.after_shortcut(self) -> Count {
  if @shows_refusal() { :absent } else { self }
}

fn uses_count(command: Command) -> Bool {
  command is :place(_) | :copy_marked | :move(_, _) | :erase_next | :erase_previous
}

fn Count.with_digit(self, digit: Int) -> Count {
  if self is :too_large { return self }
  earlier = if self is :exactly(times) { times } else { 0 }
  :exactly(Times.of(earlier * 10 + digit) else return :too_large)
}

pub spec fn has_digit_added(after: Count, before: Count, digit: Int) -> Bool {
  number = match before {
    :absent | :refused => digit
    :exactly(earlier) => earlier * 10 + digit
    :too_large => return after is :too_large
  }

  if number <= 9999 { after is :exactly(count) and count == number } else { after is :too_large }
}

// One sender's sliding window, which decides whether a number is new.
must not panic

import bytes { Bytes }
import ./bitmap
import ./protocol { Verdict }

// Bit i of `arrived` stands for the number `highest - i`. A new window has no bit set, so every
// number is new to it, including 0.
pub type Window { pub readonly highest: u64 = 0, arrived: bitmap.Bits = bitmap.empty }

pub Window is Bytes

pub fn Window.new() -> Window {
  claim every number: u64 { not result.is_spent(number) }

  Window {}
}

pub spec fn Window.is_too_old(self, number: u64) -> Bool { @highest - number >= 1024 }

pub spec fn Window.remembers(self, number: u64) -> Bool { bitmap.has(@arrived, @highest - number) }

pub spec fn Window.is_spent(self, number: u64) -> Bool { @is_too_old(number) or @remembers(number) }

pub fn Window.judge(self, number: u64) -> Verdict {
  claim (result is :too_old) == @is_too_old(number)
  claim (result is :duplicate) == @remembers(number)
  claim (result is :accepted) == not @is_spent(number)

  if number > @highest { return :accepted }
  age = @highest - number
  if age >= bitmap.width { return :too_old }
  if bitmap.is_set(@arrived, Int(age)) { :duplicate } else { :accepted }
}

// Notes that a number has arrived, and slides the window if it's the highest yet.
pub fn Window.mark(edit self, number: u64) {
  require @judge(number) is :accepted
  claim @highest == max(old @highest, number)

  // **At most once.** This number can't be accepted again, and nor can any that was spent before.
  claim @is_spent(number)
  claim every other: u64 {
    if (old self).is_spent(other) { @is_spent(other) }
  }

  // **No false replays.** The window remembers just the numbers that arrived and aren't too old.
  claim every other: u64 {
    @remembers(other)
      == ((other == number or (old self).remembers(other)) and not @is_too_old(other))
  }

  if number > @highest {
    @arrived = bitmap.shifted(@arrived, number - @highest)
    @highest = number
  }

  bitmap.set(edit @arrived, Int(@highest - number))
}

fn Window.offer(edit self, number: u64) -> Verdict {
  verdict = @judge(number)
  if verdict is :accepted { @mark(number) }
  verdict
}

fn verdicts(numbers: [u64]) -> List<Verdict> {
  var window = Window.new()
  numbers.map(number => window.offer(number))
}

const top = u64.max_value()

test verdicts {
  [0, 0]                        => [:accepted, :duplicate]
  [5, 3, 4, 3, 5]               => [:accepted, :accepted, :accepted, :duplicate, :duplicate]
  [2000, 977, 976]              => [:accepted, :accepted, :too_old]
  [1, 1024, 1, 1025, 1]         => [:accepted, :accepted, :duplicate, :accepted, :too_old]
  [0, top, top, 0]              => [:accepted, :accepted, :duplicate, :too_old]
  [top, top - 1023, top - 1024] => [:accepted, :accepted, :too_old]
}

// The spec's rules, over a list of all that was ever accepted.
fn model_verdict(accepted: [u64], number: u64) -> Verdict {
  if accepted.any(earlier => i128(earlier) - number >= 1024) { return :too_old }
  if accepted.has(number) { :duplicate } else { :accepted }
}

// Each number is close to a word's edge, in a range of a few windows, so that they often collide.
type Word = u64 where it < 40
type Bit = u64 where it < 3

test "a window agrees with a list of every accepted number" (base: u64, steps: List<(Word, Bit)>) {
  var window = Window.new(), accepted = List<u64>()
  for (word, bit) in steps {
    number = base +% word * 64 +% bit
    expected = model_verdict(accepted, number)
    expect window.offer(number) == expected
    if expected is :accepted { accepted.push(number) }
  }
}

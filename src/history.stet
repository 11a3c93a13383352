// What a log's records mean, in the words of the spec. The server never runs this, and it shares no
// code with `State.apply`, so that one slip can't change both.
import ./protocol { Reading, Verdict }
import ./state { Record }

// What a sender has to be told about a number, after these records.
pub spec fn verdict(log: [Record], sender: u64, number: u64) -> Verdict {
  if any record in log { outdates(record, sender, number) } { return :too_old }
  if any record in log { shows_arrival(record, sender, number) } { :duplicate } else { :accepted }
}

pub spec fn outdates(record: Record, sender: u64, number: u64) -> Bool {
  match record {
    :accepted(reading) | :accepted_signed(reading) =>
      reading.sender == sender and reading.number - number >= 1024
    :window(owner, saved) | :signed_window(owner, saved) =>
      owner == sender and saved.is_too_old(number)
    :drafted(_) | :waiting(_) | :batch_count(_) => false
  }
}

pub spec fn shows_arrival(record: Record, sender: u64, number: u64) -> Bool {
  match record {
    :accepted(reading) | :accepted_signed(reading) =>
      reading.sender == sender and reading.number == number
    :window(owner, saved) | :signed_window(owner, saved) =>
      owner == sender and saved.remembers(number)
    :drafted(_) | :waiting(_) | :batch_count(_) => false
  }
}

// The highest number that the sender has had accepted, or none if it has had none.
pub spec fn highest(log: [Record], sender: u64) -> u64? {
  claim if result is some(top) {
    any record in log { highest_in(record, sender) == top }
  }

  claim every record in log {
    if highest_in(record, sender) is some(number) { result is some(top) and number <= top }
  }

  record = log.last() else return none
  earlier = highest(log[..log.size - 1], sender)
  number = highest_in(record, sender) else return earlier
  if earlier is some(other) and other > number { other } else { number }
}

pub spec fn highest_in(record: Record, sender: u64) -> u64? {
  if sender_of(record) != sender { return none }
  match record {
    :accepted(reading) | :accepted_signed(reading) => reading.number
    :window(_, saved) | :signed_window(_, saved) => saved.highest
    :drafted(_) | :waiting(_) | :batch_count(_) => none
  }
}

pub spec fn knows(log: [Record], sender: u64) -> Bool {
  any record in log { sender_of(record) == sender }
}

// Whether the sender has ever had a signed reading accepted.
pub spec fn has_signed(log: [Record], sender: u64) -> Bool {
  any record in log { shows_signing(record, sender) }
}

pub spec fn shows_signing(record: Record, sender: u64) -> Bool {
  match record {
    :accepted_signed(reading) => reading.sender == sender
    :signed_window(owner, _) => owner == sender
    :accepted(_) | :drafted(_) | :window(_, _) | :waiting(_) | :batch_count(_) => false
  }
}

pub spec fn sender_count(log: [Record]) -> Int {
  record = log.last() else return 0
  earlier = log[..log.size - 1]
  is_new = sender_of(record) is some(sender) and not knows(earlier, sender)
  sender_count(earlier) + if is_new { 1 } else { 0 }
}

pub spec fn sender_of(record: Record) -> u64? {
  match record {
    :accepted(reading) | :accepted_signed(reading) => reading.sender
    :window(owner, _) | :signed_window(owner, _) => owner
    :drafted(_) | :waiting(_) | :batch_count(_) => none
  }
}

// The readings that aren't in a batch yet, oldest first.
pub spec fn backlog(log: [Record]) -> [Reading] {
  record = log.last() else return []
  earlier = backlog(log[..log.size - 1])
  match record {
    :accepted(reading) | :accepted_signed(reading) | :waiting(reading) => earlier + [reading]
    :drafted(count) => earlier[min(count, earlier.size)..]
    :window(_, _) | :signed_window(_, _) | :batch_count(_) => earlier
  }
}

pub spec fn batch_count(log: [Record]) -> Int {
  record = log.last() else return 0
  earlier = batch_count(log[..log.size - 1])
  match record {
    :drafted(_) => earlier + 1
    :batch_count(count) => count
    :accepted(_) | :accepted_signed(_) | :window(_, _) | :signed_window(_, _) | :waiting(_) =>
      earlier
  }
}

// A restart takes a log for damaged unless each record can follow those before it.
pub spec fn can_follow(log: [Record], record: Record) -> Bool {
  match record {
    :accepted(reading) => {
      verdict(log, reading.sender, reading.number) is :accepted
        and not has_signed(log, reading.sender)
    }
    :accepted_signed(reading) => verdict(log, reading.sender, reading.number) is :accepted
    :drafted(count) => count <= backlog(log).size and batch_count(log) < 1 << 56
    :window(sender, _) | :signed_window(sender, _) => not knows(log, sender)
    :waiting(_) | :batch_count(_) => true
  }
}

pub spec fn is_valid(log: [Record]) -> Bool {
  every at in 0..log.size { can_follow(log[..at], log[at]) }
}

// Whether a restart from either log has the same senders, verdicts, highest numbers, backlog and
// count of batches, and knows the same senders to have signed.
pub spec fn are_equivalent(a: [Record], b: [Record]) -> Bool {
  (every sender: u64, number: u64 { verdict(a, sender, number) == verdict(b, sender, number) })
    and (every sender: u64 { highest(a, sender) == highest(b, sender) })
    and (every sender: u64 { knows(a, sender) == knows(b, sender) })
    and (every sender: u64 { has_signed(a, sender) == has_signed(b, sender) })
    and backlog(a) == backlog(b)
    and batch_count(a) == batch_count(b)
}

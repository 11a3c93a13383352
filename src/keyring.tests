import codec
import sha256

const a = "11".repeat(32)
const b = "22".repeat(32)

test "a line gives its sender one key or two" (sender: u64, first: [u8; 32], second: [u8; 32]?) {
  var keys: List<Text> = [codec.hex(first)]
  if second is some(key) { keys.push(codec.hex(key)) }
  gap = each(" ", "\t", " \t  ")
  edge = each("", " \t")
  line = "{edge}{sender}{gap}{keys.join(gap)}{edge}"

  var keyring = Keyring.new()
  keyring.add_line(if each(false, true) { line.upper_ascii() } else { line })
  expect keyring.by_sender.size == 1
  found = keyring.by_sender.get(sender) else panic("the sender has no keys")
  expect found.first.sign("x") == sha256.hmac_bytes(first, "x")
  expect found.second?.sign("x") == second.map(key => sha256.hmac_bytes(key, "x"))
}

test "a blank line or a comment gives nobody a key" {
  var keyring = Keyring.new()
  for line in ["", " \t", "#", "#7 {a}", "  # 7 {a}"] { keyring.add_line(line) }
  keyring.add_line(['#', 0xe9])  // A comment needn't be UTF-8.
  expect keyring.by_sender.is_empty()
}

test "any other line is malformed" {
  for line in [
    "7 {a[1..]}",
    "7 {a[2..]}",
    "7 {a}1",
    "7 {a}{b}",
    "7 {a[1..]}g",
    "7 {a} {b[2..]}",
    "7 {a} # a comment",
    "7,{a}",
    "7\r{a}",
    "+7 {a}",
    "-0 {a}",
    "0x7 {a}",
    "{a} {b}",
  ] {
    var keyring = Keyring.new()
    expect keyring.add_line(line) fails :malformed
  }
}

test "a sender can't be listed twice, however its id is written" {
  var keyring = Keyring.new()
  keyring.add_line("7 {a}")
  expect keyring.add_line(each("7 {a}", "007 {b}")) fails :repeated
}

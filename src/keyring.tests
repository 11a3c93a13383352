import codec
import sha256
import system { FakeDisk }

const a = "11".repeat(32)
const b = "22".repeat(32)

test "a line gives its sender one key or two" (sender: u64, first: [u8; 32], second: [u8; 32]?) {
  var keys: List<Text> = [codec.hex(first)]
  if second is some(key) { keys.push(codec.hex(key)) }
  gap = each(" ", "\t", " \t  ")
  edge = each("", " \t")
  line = "{edge}{sender}{gap}{keys.join(gap)}{edge}"

  var keyring = Keyring.new()
  keyring.add_line(if each(false, true) { line.upper_ascii() } else { line })
  expect keyring.by_sender.size == 1
  found = keyring.by_sender.get(sender) else panic("the sender has no keys")
  expect found.first.sign("x") == sha256.hmac_bytes(first, "x")
  expect found.second?.sign("x") == second.map(key => sha256.hmac_bytes(key, "x"))
}

test "a blank line or a comment gives nobody a key" {
  var keyring = Keyring.new()
  for line in ["", " \t", "#", "#7 {a}", "  # 7 {a}"] { keyring.add_line(line) }
  keyring.add_line(['#', 0xe9])  // A comment needn't be UTF-8.
  expect keyring.by_sender.is_empty()
}

test "any other line is malformed" {
  for line in [
    "7 {a[1..]}",
    "7 {a[2..]}",
    "7 {a}1",
    "7 {a}{b}",
    "7 {a[1..]}g",
    "7 {a} {b[2..]}",
    "7 {a} # a comment",
    "7,{a}",
    "+7 {a}",
    "-0 {a}",
    "0x7 {a}",
    "{a} {b}",
  ] {
    var keyring = Keyring.new()
    expect keyring.add_line(line) fails :malformed
  }
}

test "a line can't have a CR inside it" {
  var keyring = Keyring.new()
  expect keyring.add_line(each("7\r{a}", "7 {a}\r8 {b}", "#\r#")) fails :inner_cr
}

test "a sender can't be listed twice, however its id is written" {
  var keyring = Keyring.new()
  keyring.add_line("7 {a}")
  expect keyring.add_line(each("7 {a}", "007 {b}")) fails :repeated
}

// A file as its author sees it, in an editor that ends a line at any of these.
type Line = entry | comment | blank

table Ending | text: Str {
  lf         | "\n"
  crlf       | "\r\n"
  cr         | "\r"
  padded_cr  | " \r\t"
}

test "a file loads with every key that was written in it, or else names its bad line" (
  lines: List<(Line, Ending)>,
) with Fs, Disk, FileInfo, FileControl = FakeDisk.new() {
  // The file is bad if two lines that aren't blank have no LF between them.
  var contents = "", senders = List<u64>(), bad_line: Int? = none, is_line_taken = false
  for at, (line, ending) in lines {
    if line is not :blank {
      if is_line_taken and bad_line is none { bad_line = contents.count("\n") + 1 }
      is_line_taken = true
      contents.add(if line is :entry { "{at} {a}" } else { "# sensors" })
    }

    if line is :entry { senders.push(u64(at)) }
    contents.add(ending.text)
    if ending is :lf | :crlf { is_line_taken = false }
  }

  Fs.files["keys.txt"] = copy contents.bytes
  keyring = load("keys.txt") catch e {
    expect bad_line is some(number) and "{e}".contains("line {number} of")
    return
  }

  expect keyring.by_sender.keys() == senders
  expect bad_line is none
}

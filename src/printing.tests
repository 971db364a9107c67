import sim
import unicode/wrapping

test "a number is aligned as it would be in a Text" (number: Int, small: i16, width: u8) {
  for each in [number, Int(small % 1100)] {
    var out = List<u8>()
    add_right_aligned(edit out, each, width % 12)
    expect out == "{each}".pad_start(width % 12).bytes
  }
}

// The plain version, which makes a Text for each line.
pub fn plain_paragraph(indent: Size, sentence: Str) -> Text {
  lines = wrapping.at_spaces(sentence, F64(78 - indent), word => F64(word.char_count()))
  margin = " ".repeat(indent)
  "{margin}{lines.join("\n{margin}  ")}\n"
}

test "a sentence is wrapped as the plain version does" (words: u8) {
  sentence = List
    .filled_by(1 + words % 60, _ => {
      sim.one_of(["a", "é", "語", "\u{a0}"]).repeat(1 + Sim.below(sim.one_of([3, 12, 12, 90])))
    })
    .join(" ")

  var out = List<u8>()
  indent = sim.one_of([2, 8])
  add_wrapped(edit out, indent, (edit added) => added.extend(sentence))
  expect out.utf8() == plain_paragraph(indent, sentence)

  var written = List<u8>()
  parts = sentence.bytes[1..].chunks(1 + Sim.below(200)).map(part => copy part)
  write_wrapped(indent, sentence.bytes[..1], parts, text => written.extend(text))
  expect written == out
}

test "a sentence that takes several writes is wrapped as the plain version does" {
  names = List.filled_by(6000, number => "Zoë {number}").join(", ")
  var writes = List<List<u8>>()
  write_wrapped(
    2,
    "Likely: ",
    names.bytes.chunks(4096).map(part => copy part),
    text => writes.push(text),
  )
  expect writes.size > 2
  expect writes.flatten().utf8() == plain_paragraph(2, "Likely: {names}")
}

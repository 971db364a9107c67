import system { FakeDisk }

with Fs, Disk, FileInfo, FileControl = FakeDisk.new()

fn points_in(lines: Str) -> List<Text> {
  Fs.files["class.txt"] = copy lines.bytes
  load("class.txt").in_order().map(each => "{each.name.utf8_lossy()}: {each.score.points}")
}

test "a book may have any of mark's lines, and done is skipped" {
  lines = "\u{feff}# Monday\npaper pft4z32q1x Ada\nok\ndone\nok\n\npaper same Bo\na=1\nundo\nok"
  expect points_in(lines.replace("\n", each("\n", "\r\n"))) == ["Ada: 2", "Bo: 1"]
  expect points_in(each("", "done\n")).is_empty()
}

test "a bad line or a nameless paper is named with its book" {
  (line, reason) = each(
    ("z=2", "Z, C and V take 0, 1 or ?"),
    ("undo", "there's no row to take back"),
    ("paper PFT4Z-32Q1Y Bo", "no worksheet has the code PFT4Z-32Q1Y"),
    ("paper same", "a paper in a book needs a name, as in: paper CODE NAME"),
    ("paper PFT4Z-32Q1X  ", "a paper in a book needs a name, as in: paper CODE NAME"),
  )
  expect points_in("paper PFT4Z-32Q1X Ada\n\ndone\n{line}\nok\n") fails BadBook {
    message: "class.txt: line 4: {reason}",
  }
}

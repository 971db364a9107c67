// Collects who likely has each misunderstanding, so that the teacher knows what to go over.
import ./diagnosis { Finding }
import ./misunderstandings { Misunderstanding, correct }

// The students who likely have one misunderstanding. Their names are joined by commas, with one
// space between words.
pub data Group { misunderstanding: Misunderstanding, size: Size = 0, names: List<u8> = [] }

pub type Tally {
  pub readonly papers: Size = 0,
  pub readonly flawless: Size = 0,

  // In the order that they were first found.
  groups: List<Group> = [],
}

pub fn Tally.new() -> Tally { Tally {} }

pub fn Tally.add(edit self, name: [u8], is_flawless: Bool, findings: [Finding]) {
  @papers += 1
  if is_flawless { @flawless += 1 }
  var likely = correct
  for finding in findings {
    if finding.is_likely() { likely = likely.together_with(finding.variant) }
  }

  if likely == correct { return }
  if name.contains("  ") {
    spaced = name.words().list().join(" ")
    likely.for_each(each => @add_names(each, 1, spaced))
  } else {
    likely.for_each(each => @add_names(each, 1, name))
  }
}

// Adds the papers that were marked next.
pub fn Tally.append(edit self, later: Tally) {
  @papers += later.papers
  @flawless += later.flawless
  for group in later.groups { @add_names(group.misunderstanding, group.size, group.names) }
}

fn Tally.add_names(edit self, misunderstanding: Misunderstanding, count: Size, names: [u8]) {
  index = @groups.find_where(group => group.misunderstanding == misunderstanding) else @groups.size
  if index == @groups.size { @groups.push(Group { misunderstanding }) }
  edit group = @groups[index]
  if group.size > 0 { group.names.extend(", ") }
  group.names.extend(names)
  group.size += count
}

pub fn Tally.commonest_first(self) -> List<read Group> {
  var groups = List<read Group>()
  for group in @groups { groups.push(group) }
  groups.sort_by(group => -group.size)
  groups
}

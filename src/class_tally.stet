// Collects who likely has each misunderstanding, so that the teacher knows what to go over.
import ./diagnosis { Finding }
import ./misunderstandings { Misunderstanding, correct }
import ./names { single_spaced }

// The students who likely have one misunderstanding. Their names are joined by commas, with one
// space between words, and then cut into blocks.
pub data Group { misunderstanding: Misunderstanding, size: Size = 0, names: List<List<u8>> = [] }

// One long list would leave its old copies behind as it grew.
const block_size = 4096

pub type Tally {
  pub readonly papers: Size = 0,
  pub readonly flawless: Size = 0,

  // In the order that they were first found.
  groups: List<Group> = [],
}

pub fn Tally.new() -> Tally { Tally {} }

pub fn Tally.add(edit self, name: [u8], is_flawless: Bool, findings: [Finding]) {
  @papers += 1
  if is_flawless { @flawless += 1 }
  var likely = correct
  for finding in findings {
    if finding.is_likely() { likely = likely.together_with(finding.variant) }
  }

  if likely == correct { return }
  spaced = single_spaced(name)
  for each in likely.members() { @add_names(each, 1, spaced) }
}

// Adds the papers that were marked next.
pub fn Tally.append(edit self, later: Tally) {
  @papers += later.papers
  @flawless += later.flawless
  for group in later.groups {
    @add_names(group.misunderstanding, group.size, group.names.flatten())
  }
}

fn Tally.add_names(edit self, misunderstanding: Misunderstanding, count: Size, names: [u8]) {
  index = @groups.find_where(group => group.misunderstanding == misunderstanding) else @groups.size
  if index == @groups.size { @groups.push(Group { misunderstanding }) }
  edit group = @groups[index]
  separator = if group.size > 0 { ", " } else { "" }
  is_full =
    group.names.last() is some(last) and last.size + separator.size + names.size > block_size
  if is_full or group.names.is_empty() { group.names.push([]) }
  edit block = group.names[group.names.size - 1]
  if is_full { block.reserve(block_size) }
  block.extend(separator)
  block.extend(names)
  group.size += count
}

pub fn Tally.commonest_first(self) -> List<read Group> {
  var groups = List<read Group>()
  for group in @groups { groups.push(group) }
  groups.sort_by(group => -group.size)
  groups
}

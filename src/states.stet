// The states that one part of a layer has stored, in groups by what they bought.
import ./agenda { Urgency }
import ./snapshots { Snapshots }
import ./village { Snapshot, Totals }

// What each of these takes in memory.
pub const link_bytes = 8
pub const label_bytes = 12
pub const group_bytes = 120

// How a state was reached: a state's number in the layer before, and what that one bought.
pub data Link { parent: u32, kind: u8 }

// The higher its rank, the likelier a state is to lead to a plan.
pub data Label { link: Link, rank: u32 }

// Its states are those from `start` to `end`, in order of time.
pub data Group { totals: Totals, urgency: Urgency, start: Size, end: Size }

pub type States {
  pub readonly groups: List<Group> = [],
  pub readonly snapshots: Snapshots = Snapshots.new(),
  pub readonly labels: List<Label> = [],
  pub readonly first_number: Size = 0,  // States are numbered across their whole layer.
}

pub fn States.new() -> States { States {} }

pub inline fn States.size(self) -> Size { @labels.size }

pub inline fn States.bytes(self) -> Int {
  @groups.size * group_bytes + @labels.size * label_bytes + @snapshots.bytes()
}

pub fn States.clear(edit self) {
  @groups.clear()
  @snapshots.clear()
  @labels.clear()
}

pub inline fn States.push(edit self, snapshot: Snapshot, label: Label) {
  @snapshots.push(snapshot)
  @labels.push(label)
}

// Takes in any states that were pushed after the group's start.
pub inline fn States.add_group(edit self, group: Group) {
  if @size() > group.start { @groups.push(Group { ..group, end: @size() }) }
}

// Adds each state's link to its layer's, where its position is its number.
pub fn States.number(edit self, edit links: List<Link>) {
  @first_number = links.size
  for label in @labels { links.push(label.link) }
}

// `keep` is asked about each state's rank in turn.
pub fn States.retain(edit self, keep: fn(u32) -> Bool) {
  var kept: Size = 0
  for edit group in @groups {
    start = kept
    for i in group.start..group.end {
      if not keep(@labels[i].rank) { continue }
      @snapshots.overwrite(kept, from: i)
      @labels[kept] = @labels[i]
      kept += 1
    }

    (group.start, group.end) = (start, kept)
  }

  @groups.retain(group => group.start < group.end)
  @snapshots.truncate(kept)
  @labels.truncate(kept)
}

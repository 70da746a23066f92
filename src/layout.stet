// How a summary table is laid out.
import json { Json }
import ./names { Label }

pub data Group is Json { name: Label, areas: List<Label> }

// A way to join areas into larger ones, such as zones. It needn't cover every area.
pub type Groups = List<Group>
  where are_separate(it), "must be 1 to 100 groups with different names, each with areas of its own"

// An area in two groups would be counted twice.
fn are_separate(groups: [Group]) -> Bool {
  1 <= groups.size <= 100
    and groups.all(group => not group.areas.is_empty())
    and not names.has_repeats(groups.map(group => group.name))
    and not names.has_repeats(groups.flat_map(group => group.areas))
}

pub data Grouping { groups: Groups }

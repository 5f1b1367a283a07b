// What the manager is shown about one doubt.
import ../ids { distinct }
import ../line { Line }
import ../review { Review }

pub table Kind     | label: Str         | tone: Literal {
  claimed_twice    | "Claimed twice?"   | "danger"
  refused_before   | "Refused before"   | "warning"
  taken_off_before | "Taken off before" | "warning"
  split_purchase   | "Split purchase?"  | "danger"
  over_limit       | "Over the limit"   | "warning"
  adds_up          | "Adds up"          | "warning"
  same_night       | "Same night"       | "warning"
  same_guests      | "Same guests"      | "warning"
  check_guests     | "Check the guests" | "warning"
}

// `related` has the ids of the other claims that raise the doubt. A split purchase has the ids of
// its `groups` instead, since merging their parts for every claim in the queue would be slow.
pub data Doubt { kind: Kind, detail: Text, related: List<Size> = [], groups: List<Size> = [] }

// The ids of the claims to show beside the one that's in doubt.
pub fn Doubt.others(self, review: Review, line: Line) -> List<Size> {
  claim every other in review.lines {
    result.has(other.id)
      == (@related.has(other.id)
        or (other.id != line.id and any id in @groups {
          review.groups.get(id) is some(group) and group.parts.has(other.id)
        }))
  }

  parts = distinct(@groups.flat_map(id => review.groups[id].parts))
  @related + parts.filter(id => id != line.id)
}

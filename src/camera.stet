// What the notes say about one camera.
import unicode

// The side of the camera that has to face up to get at an item.
pub type Side = top | bottom | front | back | left | right

// A small part is a washer, a shim, a spring or anything else that would get lost on the bench.
pub table Kind | is_tiny: Bool {
  part         | false
  assembly     | false
  screws       | true
  small        | true
}

pub type Count = Int where it >= 1

// A position in `Camera.items`.
pub type Id = Size

// One entry of the notes. A set of screws that come out together is one item.
pub data Item {
  name: Text,
  kind: Kind,
  side: Side,
  count: Count = 1,
  within: List<Id> = [],  // The assemblies around it, innermost first.
  opens_in_place: Bool = false,
  loosens_in_place: Bool = false,
  note: Text = "",  // Its "note" lines, joined.
}

pub type Relation = covers | holds

// The blocker covers or holds the blocked item. Neither of them is inside the other.
pub data Link { blocker: Id, relation: Relation, blocked: Id }

pub data Camera { title: Text?, items: List<Item>, links: List<Link> }

pub fn Camera.find(self, name: Str) -> Id? {
  claim if result is some(id) {
    id < @items.size and name_key(@items[id].name) == name_key(name)
  }

  key = name_key(name)
  @items.find_where(item => name_key(item.name) == key)
}

// Names are the same if they differ only in case or spacing.
pub fn name_key(name: Str) -> Text { unicode.name_key(unicode.words(name).join(" ")) }

// Whether lifting `unit` out whole would take `item` with it. Everything carries itself.
pub fn Camera.carries(self, unit: Id, item: Id) -> Bool {
  unit == item or (@items.get(item) is some(found) and found.within.has(unit))
}

pub fn Camera.held_by(self, fastener: Id) -> List<Id> {
  links = @links.filter(link => link.blocker == fastener and link.relation is :holds)
  Set.of(links.map(link => link.blocked)).keys()
}

// A part that she named. It's uncovered, and if `is_taken` is set, it's taken off too.
pub data Target { item: Id, is_taken: Bool }

// Each target is here once, in the order of the notes.
pub data Job { targets: List<Target> }

pub fn Job.new(camera: Camera, to_reach: [Id], to_take: [Id]) -> Job {
  claim result.targets.map(target => Int(target.item)) == named_ids(camera, to_reach, to_take)
  claim every id in 0..camera.items.size {
    if to_reach.has(id) or to_take.has(id) {
      any target in result.targets { target.item == id }
    }
  }

  claim every target in result.targets {
    (target.is_taken or to_reach.has(target.item)) and target.is_taken == to_take.has(target.item)
  }

  var targets = List<Target>()
  for item in 0..camera.items.size {
    is_taken = to_take.has(item)
    if is_taken or to_reach.has(item) { targets.push(Target { item, is_taken }) }
  }

  Job { targets }
}

spec fn is_named(to_reach: [Id], to_take: [Id], id: Int) -> Bool {
  any named in to_reach + to_take { named == id }
}

spec fn named_ids(camera: Camera, to_reach: [Id], to_take: [Id]) -> [Int] {
  range_list(0, camera.items.size).filter(id => is_named(to_reach, to_take, id))
}

// All else is worked out from the camera and the job, so neither the order of the names nor naming
// a part twice can change the checklist or the chart.
pub proof fn only_the_set_of_names_matters(
  camera: Camera,
  to_reach: [Id],
  to_take: [Id],
  other_to_reach: [Id],
  other_to_take: [Id],
) {
  require every id: Id {
    to_take.has(id) == other_to_take.has(id)
      and (to_take.has(id) or to_reach.has(id) == other_to_reach.has(id))
  }

  claim Job(camera, to_reach, to_take) == Job(camera, other_to_reach, other_to_take)

  filter_same(
    range_list(0, camera.items.size),
    id => is_named(to_reach, to_take, id),
    id => is_named(other_to_reach, other_to_take, id),
  )
}

pub fn Job.has_several_parts(self) -> Bool { @targets.size > 1 }

pub fn Job.takes(self, item: Id) -> Bool { @targets.has(Target { item, is_taken: true }) }

pub fn Job.has_target_in(self, camera: Camera, assembly: Id) -> Bool {
  @targets.any(target => camera.items[target.item].within.has(assembly))
}

// The moment at which she gets at a target.
pub data Stop { target: Target, steps_done: Size }

// How the work lies on the bench. `piece` is an assembly that's been lifted out, or none for the
// body.
pub data Pose { piece: Id?, side: Side }

pub fn Camera.pose_for(self, item: Id) -> Pose {
  piece = @items[item].within.first_where(assembly => not @items[assembly].opens_in_place)
  Pose { piece, side: @items[item].side }
}

// Picking up an assembly that's just been lifted out isn't a turn, since it can go down any way up.
pub fn is_turn(from: Pose, to: Pose) -> Bool { from.piece == to.piece and from.side != to.side }

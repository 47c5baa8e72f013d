// Which links to shorter terms change when a node becomes a term, or stops being one.
import ../mirror { Lists, Marks, Shape }
import ../node { NodeId, root }
import ../rules { is_ending, is_linked, is_right_shorter_term }
import ./endings
import ./reach { Route }

// The news stops at each other term, since that's a longer ending of the nodes below it.
pub spec fn route_for(shape: Shape, lists: Lists, marks: Marks, changed: NodeId) -> Route {
  Route { shape, lists, unlinked: none, top: changed, stops: term_nodes(marks) }
}

pub spec fn term_nodes(marks: Marks) -> SpecSet<NodeId> {
  opaque

  claim every id: NodeId { result.has(id) == marks.is_term(id) }

  SpecSet.of(marks.marks.keys()).filter(id => marks.is_term(id))
}

pub proof fn route_is_valid(shape: Shape, lists: Lists, marks: Marks, changed: NodeId) {
  require is_linked(shape, lists, marks), shape.has(changed), changed != root
  claim route_for(shape, lists, marks, changed).is_valid() and lists.are_sound()
}

pub spec fn are_told(after: Marks, before: Marks, told: SpecSet<NodeId>, term: NodeId?) -> Bool {
  every id: NodeId {
    after.mark(id).shorter_term == if told.has(id) { term } else { before.mark(id).shorter_term }
  }
}

pub proof fn telling_is_enough(
  shape: Shape,
  lists: Lists,
  before: Marks,
  after: Marks,
  changed: NodeId,
  is_term: Bool,
  told: SpecSet<NodeId>,
) {
  spec route = route_for(shape, lists, before, changed)

  require is_linked(shape, lists, before), shape.has(changed), changed != root
  require after.has_set_term(before, changed, is_term),
    every id: NodeId { told.has(id) == route.reaches(id) }
  require are_told(
    after,
    before,
    told,
    if is_term { changed } else { before.mark(changed).shorter_term },
  )

  claim is_linked(shape, lists, after)

  prove every id: NodeId {
    if shape.has(id) {
      is_right_shorter_term(shape, after, id, after.mark(id).shorter_term)
    }
  } by {
    unfold route.reaches(id)
    if is_ending(shape, id, changed) {
      endings.all_node_facts(shape)
      endings.endings_nest(shape, shape.string(id), changed)
      prove every other: NodeId {
        if is_ending(shape, id, other) and shape.depth(other) > shape.depth(changed) {
          is_ending(shape, other, changed)
        }
      }
    }
  }
}

// Why a walk down the reverse links from `top`, which doesn't descend into `stops`, visits just the
// nodes that end with the string of `top` and with no stop that's longer than it.
import ../mirror { Lists, Shape }
import ../node { NodeId, root }
import ../rules { is_ending, reverse_links_are_right }
import ../walks { Walk }
import ./endings

// Every link is right, for the tree without one leaf.
pub spec fn is_linked_without(shape: Shape, lists: Lists, leaf: NodeId?) -> Bool {
  opaque
  shape.is_tree() and reverse_links_are_right(shape, lists, leaf) and every id: NodeId {
    if lists.is_linked(id) {
      is_ending(shape, id, lists.fallback(id))
        and lists.fallback(id) != leaf
        and every other: NodeId {
          if is_ending(shape, id, other) and other != leaf {
            shape.depth(other) <= shape.depth(lists.fallback(id))
          }
        }
    }
  }
}

pub spec data Route {
  shape: Shape,
  lists: Lists,
  unlinked: NodeId?,
  top: NodeId,
  stops: SpecSet<NodeId>,
}

pub spec fn Route.is_valid(self) -> Bool {
  is_linked_without(@shape, @lists, @unlinked)
    and @lists.is_linked(@top)
    and (@unlinked is not some(leaf) or not @stops.has(leaf))
}

pub spec fn Route.reaches(self, id: NodeId) -> Bool {
  opaque
  @lists.is_linked(id) and is_ending(@shape, id, @top) and every between: NodeId {
    if is_ending(@shape, id, between) and is_ending(@shape, between, @top) {
      not @stops.has(between)
    }
  }
}

// It visits no others, and each that it hasn't visited is at or below one that's due.
pub spec fn Route.is_followed(self, walk: Walk, visited: SpecSet<NodeId>) -> Bool {
  opaque
  (every id: NodeId {
    if visited.has(id) or walk.is_due(@lists, id) { @reaches(id) }
  })
    and every id: NodeId {
      if @reaches(id) and not visited.has(id) {
        any due: NodeId {
          walk.is_due(@lists, due) and (due == id or is_ending(@shape, id, due))
        }
      }
    }
}

// The follower of `top` that a node's fallbacks lead through.
spec fn follower_towards(shape: Shape, lists: Lists, top: NodeId, id: NodeId) -> NodeId {
  decreases shape.depth(id)

  fallback = lists.fallback(id)
  if fallback == top or shape.depth(fallback) >= shape.depth(id) {
    id
  } else {
    follower_towards(shape, lists, top, fallback)
  }
}

proof fn fallbacks_lead_to(shape: Shape, lists: Lists, leaf: NodeId?, top: NodeId, id: NodeId) {
  spec follower = follower_towards(shape, lists, top, id)

  require is_linked_without(shape, lists, leaf),
    lists.is_linked(top),
    lists.is_linked(id),
    is_ending(shape, id, top)
  decreases shape.depth(id)

  claim lists.is_in(follower, top, 0) and (follower == id or is_ending(shape, id, follower))

  fallback = lists.fallback(id)
  endings.endings_nest(shape, shape.string(id), fallback)
  if fallback != top { fallbacks_lead_to(shape, lists, leaf, top, fallback) }
}

// The followers of `top`, or of a node that's reached and isn't a stop, are reached.
proof fn followers_are_reached(route: Route, id: NodeId) {
  spec owner = route.lists.fallback(id)

  require route.is_valid(), route.lists.is_linked(id)
  require owner == route.top or (route.reaches(owner) and not route.stops.has(owner))

  claim route.reaches(id)

  endings.endings_nest(route.shape, route.shape.string(id), owner)
}

pub proof fn begins(route: Route, walk: Walk) {
  require route.is_valid(),
    every id: NodeId {
      walk.is_due(route.lists, id) == route.lists.is_in(id, route.top, 0)
    }

  claim route.is_followed(walk, SpecSet())

  prove every id: NodeId {
    if route.reaches(id) {
      any due: NodeId {
        walk.is_due(route.lists, due) and (due == id or is_ending(route.shape, id, due))
      }
    }
  } by {
    fallbacks_lead_to(route.shape, route.lists, route.unlinked, route.top, id)
  }
}

pub proof fn due_is_below(route: Route, walk: Walk, visited: SpecSet<NodeId>, id: NodeId) {
  require route.is_valid(), route.is_followed(walk, visited), walk.is_due(route.lists, id)
  claim route.shape.has(id) and id != root and id != route.top
}

pub proof fn goes_on(
  route: Route,
  before: Walk,
  after: Walk,
  visited: SpecSet<NodeId>,
  at: NodeId,
) {
  spec lists = route.lists

  require route.is_valid(), route.is_followed(before, visited), before.is_due(lists, at)
  require every id: NodeId {
    id == at
      or after.is_due(lists, id)
        == (before.is_due(lists, id) or (not route.stops.has(at) and lists.is_in(id, at, 0)))
  }

  claim route.is_followed(after, visited.with_key(at)) and route.reaches(at)

  prove route.reaches(at)

  prove every id: NodeId {
    if after.is_due(lists, id) { route.reaches(id) }
  } by {
    if id != at and not before.is_due(lists, id) { followers_are_reached(route, id) }
  }

  prove every id: NodeId {
    if route.reaches(id) and is_ending(route.shape, id, at) {
      any due: NodeId {
        after.is_due(lists, due) and (due == id or is_ending(route.shape, id, due))
      }
    }
  } by {
    fallbacks_lead_to(route.shape, lists, route.unlinked, at, id)
  }
}

pub proof fn finishes(route: Route, walk: Walk, visited: SpecSet<NodeId>) {
  require route.is_followed(walk, visited), every id: NodeId { not walk.is_due(route.lists, id) }
  claim every id: NodeId { visited.has(id) == route.reaches(id) }
}

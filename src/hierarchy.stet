// Which topics are narrower than which. Donated catalogs disagree, so a topic may have several
// broader ones, and the links may form loops.
import ./facts { Term }

// A topic's number is its position in `topics` and in `narrower`.
pub type Hierarchy {
  topics: List<Term> = [],
  numbers: Map<Term, Size> = Map(),
  narrower: List<List<Size>> = [],
}
  claim @narrower.size == @topics.size
  claim every number, topic in @topics { @numbers.get(topic) == number }
  claim every topic, number in @numbers { @topics.get(number) == topic }
  claim every links in @narrower {
    every below in links { below < @topics.size }
  }

// A topic that an expansion reached, and the topics that are directly under it.
pub data Reached { topic: Term, narrower: List<Term> }

pub spec fn Hierarchy.has_link(self, narrow: Term, broad: Term) -> Bool {
  @numbers.get(narrow) is some(below)
    and @numbers.get(broad) is some(above)
    and @narrower[above].has(below)
}

pub fn Hierarchy.new() -> Hierarchy {
  claim every a: Term {
    every b: Term { not result.has_link(a, b) }
  }

  Hierarchy {}
}

fn Hierarchy.number_of(edit self, topic: Term) -> Size {
  claim @numbers.get(topic) == result and (old @topics).is_prefix_of(@topics)
  claim every a: Term {
    every b: Term { @has_link(a, b) == (old self).has_link(a, b) }
  }

  if @numbers.get(topic) is some(known) { return known }

  number = @topics.size
  @numbers[topic] = number
  @topics.push(topic)
  @narrower.push([])
  number
}

pub fn Hierarchy.link(edit self, narrow: Term, broad: Term) {
  claim terminates
  claim every a: Term {
    every b: Term {
      @has_link(a, b) == ((old self).has_link(a, b) or (a == narrow and b == broad))
    }
  }

  (below, above) = (@number_of(narrow), @number_of(broad))
  @narrower[above].push(below)
}

// Returns these topics and all that are under them, nearest first. A topic that has no links is
// added, and stands for just itself.
pub fn Hierarchy.expand(edit self, topics: [Term]) -> List<Reached> {
  claim every a: Term {
    every b: Term { @has_link(a, b) == (old self).has_link(a, b) }
  }

  // No topic is given twice.
  claim every later in 0..result.size {
    every at in 0..later { result[at].topic != result[later].topic }
  }

  // Nothing under these topics is missed.
  claim every topic in topics {
    any reached in result { reached.topic == topic }
  }

  claim every reached in result {
    every narrow: Term {
      if @has_link(narrow, reached.topic) {
        any other in result { other.topic == narrow }
      }
    }
  }

  // Nothing else is included.
  claim every at in 0..result.size {
    topics.has(result[at].topic)
      or any earlier in 0..at { @has_link(result[at].topic, result[earlier].topic) }
  }

  // The explanation gets exactly the links that lead to each topic.
  claim every reached in result {
    every narrow: Term {
      reached.narrower.has(narrow) == @has_link(narrow, reached.topic)
    }
  }

  var starts = List<Size>()
  for done, topic in topics {
    invariant starts.size == done
    invariant every at in 0..done { @numbers.get(topics[at]) == starts[at] }

    starts.push(@number_of(topic))
  }

  reachable(@narrower, starts).map(number => @reached(number))
}

fn Hierarchy.reached(self, number: Size) -> Reached {
  claim @numbers.get(result.topic) == number
  claim every narrow: Term {
    result.narrower.has(narrow) == @has_link(narrow, result.topic)
  }

  Reached { topic: @topics[number], narrower: @narrower[number].map(below => copy @topics[below]) }
}

fn reachable(narrower: [List<Size>], starts: [Size]) -> List<Size> {
  // No loop in the links makes this run forever, or repeat a topic.
  claim terminates
  claim every later in 0..result.size {
    every at in 0..later { result[at] != result[later] }
  }

  // Nothing under the starts is missed.
  claim every start in starts { result.has(start) }
  claim every topic in result {
    every below in narrower[topic] { result.has(below) }
  }

  // Nothing else is included.
  claim is_traced(narrower, starts, result)

  var found = List<Size>(), is_found = List.filled(narrower.size, false), done: Size = 0
  add_new(edit found, edit is_found, starts)
  while done < found.size {
    // Everything directly under a finished topic has been found.
    invariant every at in 0..done {
      every below in narrower[found[at]] { found.has(below) }
    }

    // The topics that aren't found yet, and those that are waiting their turn.
    decreases is_found.count(flag => not flag) + found.size - done

    add_new(edit found, edit is_found, narrower[found[done]])
    done += 1
  }

  found
}

// Each topic is a start, or is directly under an earlier topic.
spec fn is_traced(narrower: [List<Size>], starts: [Size], found: [Size]) -> Bool {
  every at in 0..found.size {
    starts.has(found[at]) or any earlier in 0..at {
      found[earlier] < narrower.size and narrower[found[earlier]].has(found[at])
    }
  }
}

// `found` has each marked topic once, and no others.
spec fn marks(is_found: [Bool], found: [Size]) -> Bool {
  (every topic in found { topic < is_found.size and is_found[topic] })
    and (every topic in 0..is_found.size {
      if is_found[topic] {
        any at in 0..found.size { found[at] == topic }
      }
    })
    and (every later in 0..found.size {
      every at in 0..later { found[at] != found[later] }
    })
}

fn add_new(edit found: List<Size>, edit is_found: [Bool], topics: [Size]) {
  proved require marks(is_found, found)
  claim marks(is_found, found)
  claim found.size >= (old found).size and found[..(old found).size] == old found
  claim every topic in topics { found.has(topic) }
  claim every at in (old found).size..found.size { topics.has(found[at]) }
  claim is_found.count(flag => not flag) + found.size
    == (old is_found).count(flag => not flag) + (old found).size

  for topic in topics {
    if not is_found[topic] {
      is_found[topic] = true
      found.push(topic)
    }
  }
}

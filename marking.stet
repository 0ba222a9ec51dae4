// Marks the words of the objects that are reachable.
part marking_rules, proofs/marking

import ./addresses { Address, no_address }
import ./bits { count_before, counts_between, counts_more, is_set, set_bits, test_bit }
import ./block { link_count, object_size, shares_start }
import ./finder { Finder, Window }

// The words of one block, of which those from `first` up to `end` are being collected. The parts'
// words are numbered one after another, and a word's number is `offset` plus its position. If
// nothing before a word is freed, its new address is `base` plus its position.
internal data Part { words: List<Int>, first: Size, end: Size, offset: Int, base: Address }

// The positions of some links that are still to be followed.
internal type Links { part: Int, first: Size, end: Size }

// Marks what the last part's links reach, and returns how many words that is. It gives each link
// the address that its target will have if nothing before that is freed.
internal inline fn mark(
  edit parts: [Part],
  edit marks: [u64],
  edit waiting: List<Links>,
  finder: Finder,
) -> Size {
  spec graph = Graph { parts: old parts, finder }

  proved require parts.size > 1 and waiting.is_empty() and not finder.parts.has(0)
  proved require finder.first <= parts[0].words.size
  proved require every item in marks { item == 0 }
  claim waiting.is_empty() and has_same_shape(parts, old parts)
  claim shares_start(parts[0].words, old parts[0].words, finder.first)

  // It marks exactly the words of the reachable objects, and changes only their links and the
  // roots.
  claim if graph.is_sound() { graph.is_marked(marks) and graph.is_relinked(parts) }
  claim if graph.is_sound() { result == count_before(marks, graph.word_count()) }

  usual = finder.usual()
  var links = Links { part: parts.size - 1, first: 0, end: parts[parts.size - 1].words.size }
  var recent = Window { part: 0, run: usual }, near = Int.max_value(), kept: Size = 0
  proof Search { graph, parts, marks, waiting, links, kept }.starts()
  loop {
    invariant shares_start(parts[0].words, old parts[0].words, finder.first)
    invariant has_same_shape(parts, old parts) and finder.agrees_with(recent)
    invariant recent.part != 0 or recent.run.first >= finder.first
    invariant links.part != 0 or links.first >= finder.first
    invariant every later in waiting { later.part != 0 or later.first >= finder.first }
    invariant Search { graph, parts, marks, waiting, links, kept }.is_valid()

    spec search = Search { graph, parts, marks, waiting, links, kept }
    if links.first == links.end {
      proof search.goes_back()
      links = waiting.pop() else return kept
      continue
    }

    link = links.first
    address = parts[links.part].words[link]
    links.first += 1
    if address == no_address {
      proof search.passes(Search { ..search, links })
      continue
    }

    var part = 0, at = 0
    if usual.has(address) {
      at = usual.position(address)
    } else {
      if not recent.run.has(address) {
        recent = finder.window(address, edit near) else {
          proof search.passes(Search { ..search, links })
          continue
        }
      }

      (part, at) = (recent.part, recent.run.position(address))
    }

    header = parts[part].words[at]
    if header < 0 {
      parts[links.part].words[link] = -header
      links.first = link
      proof search.follows(Search { ..search, parts }, part, at)
      continue
    }

    number = parts[part].offset + at
    parts[links.part].words[link] = parts[part].base + at
    if not test_bit(marks, number) {
      set_bits(edit marks, number, object_size(header))
      kept += object_size(header)
      if link_count(header) > 0 {
        if links.first < links.end { waiting.push(links) }
        links = Links { part, first: at + 1, end: at + 1 + link_count(header) }
      }
    }

    proof search.arrives(Search { graph, parts, marks, waiting, links, kept }, part, at)
  }
}

// Gathers many-to-many links into bundles, so that each can be drawn as one branching line.
import ./breaks { Link }

// Stands for a link from each of its parts to each of its words. Both lists are in order.
pub data Bundle { parts: List<Size>, words: List<Size> }

pub spec fn joins(bundles: [Bundle], link: Link) -> Bool {
  any bundle in bundles { bundle.parts.has(link.part) and bundle.words.has(link.word) }
}

fn words_linked_to(links: [Link], part_index: Size) -> List<Size> {
  claim every word: Size {
    result.has(word) == links.has(Link { part: part_index, word })
  }

  links.filter(link => link.part == part_index).map(link => link.word).sorted()
}

// Parts share a bundle only if they're linked to exactly the same words. Bundling all that's
// connected would show links that the learner never made.
pub fn gather(links: [Link], part_count: Size) -> List<Bundle> {
  claim every link: Link {
    joins(result, link) == (links.has(link) and link.part < part_count)
  }

  var bundles = List<Bundle>()
  for index in 0..part_count {
    words = words_linked_to(links, index)
    if words.is_empty() { continue }
    if bundles.find_where(bundle => bundle.words == words) is some(at) {
      bundles[at].parts.push(index)
    } else {
      bundles.push(Bundle { parts: [index], words })
    }
  }

  bundles
}

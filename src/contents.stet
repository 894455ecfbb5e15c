// How claims talk about the keys in a tree, though its pages are on disk.
//
// A proof can't know that a page reads back as it was written. So a claim about a tree is made for
// every Contents that `fits_every_page`. If pages do read back, then what they really hold is one.
import ./pages { Key, Link, Pages }

// The keys below each link, from left to right, and the links that have no inaccurate child.
pub spec data Contents { keys: SpecMap<Link, List<Key>>, good_parents: SpecSet<Link> }

pub spec fn Contents.below(self, link: Link) -> [Key] { @keys.get(link) else [] }

// The link has the right first key and count, and so do all the links below it.
pub spec fn Contents.is_accurate(self, link: Link) -> Bool {
  @good_parents.has(link) and link.sums_up(@below(link))
}

pub spec fn Contents.below_all(self, links: [Link]) -> [Key] {
  links.flat_map(link => @below(link))
}

pub spec fn Contents.are_accurate(self, links: [Link]) -> Bool {
  every link in links { @is_accurate(link) }
}

pub spec fn Contents.fits_leaf(self, link: Link, keys: [Key]) -> Bool {
  @below(link) == keys and @good_parents.has(link)
}

pub spec fn Contents.fits_branch(self, link: Link, children: [Link]) -> Bool {
  @below(link) == @below_all(children) and @good_parents.has(link) == @are_accurate(children)
}

// Whether this agrees with each page that has been read or written so far.
pub spec fn Contents.fits_every_page(self) -> Bool {
  (every Pages.load(_, link) returned page {
    match page {
      :leaf(keys) => @fits_leaf(link, keys)
      :branch(children) => @fits_branch(link, children)
    }
  })
    and (every Pages.add_leaf(_, keys) returned link { @fits_leaf(link, keys) })
    and (every Pages.add_branch(_, children) returned link { @fits_branch(link, children) })
}

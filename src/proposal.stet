// A change on its way to being saved. First the user is told, a page at a time, of each meeting
// that it loses, adds or doubles.
import ./change { Change }
import ./crossings { Crossing }

// How many warnings there's room for on a screen of 80 by 24.
pub const per_page = 6

// The user has seen the first `told` of `crossed`.
pub type Proposal { pub readonly change: Change, crossed: List<Crossing>, pub readonly told: Size }
  claim @crossed == crossings.find(@change) and @told <= @crossed.size

pub fn Proposal.new(take change: Change) -> Proposal {
  claim identical(result.change, old change) and result.told == 0

  Proposal { crossed: crossings.find(change), change, told: 0 }
}

// The warnings to show now.
pub fn Proposal.page(self) -> [Crossing] { @crossed[@told..].first_items(per_page) }

// How many there are on later pages.
pub fn Proposal.later_count(self) -> Size { @crossed.size - @told - @page().size }

// Goes on to the next page, now that the user has seen this one.
pub fn Proposal.turned(take self) -> Proposal {
  claim identical(result.change, old @change)
  claim result.told == min(old @told + per_page, crossings.find(old @change).size)

  Proposal { told: @told + @page().size, change: take @change, crossed: take @crossed }
}

pub fn Proposal.is_all_told(self) -> Bool { @told == @crossed.size }

// The lemmas for `leaders_of`. They carry what choice.stet claims about a cut of the candidates
// over to the rules about categories.

part of leading

// For claims: the categories that `categories_kept` leaves out.
spec fn categories_left_out<C: Key + Copy + Owned>(order: [C], cut: Int, required: [C]) -> [C] {
  require 0 <= cut <= order.size

  order[cut..].filter(c => not required.has(c))
}

// Cutting the candidates is the same as cutting their categories.
proof fn cut_by_category<C: Key + Copy + Owned>(
  chosen: Choice<C>,
  ranked: [Candidate<C>],
  cut: Int,
  required: [C],
) {
  require 0 <= cut <= ranked.size and chosen.is_cut_at(ranked, cut)
  require every candidate in ranked { candidate.is_required == required.has(candidate.category) }
  claim chosen.shown == categories_kept(ranked.map(candidate => candidate.category), cut, required)
  claim chosen.folded
    == categories_left_out(ranked.map(candidate => candidate.category), cut, required)

  filter_by_category(ranked[cut..], required)
}

proof fn filter_by_category<C: Key + Copy + Owned>(candidates: [Candidate<C>], required: [C]) {
  require every each in candidates { each.is_required == required.has(each.category) }
  claim candidates.filter(each => each.is_required).map(each => each.category)
    == candidates.map(each => each.category).filter(c => required.has(c))
  claim candidates.filter(each => not each.is_required).map(each => each.category)
    == candidates.map(each => each.category).filter(c => not required.has(c))
}

// Wherever a ranked list is cut, what's kept and what's left out follow the ranking.
proof fn cut_follows_ranking<C: Key + Copy + Owned, S: Key + Copy + Owned>(
  tally: Tally<C, S>,
  order: [C],
  cut: Int,
  rank_by: Ranking,
  required: [C],
) {
  require 0 <= cut <= order.size and is_ranked(tally, order, rank_by)
  claim follows_ranking(
    tally,
    categories_kept(order, cut, required),
    categories_left_out(order, cut, required),
    rank_by,
    required,
  )

  prove is_ranked(tally, order[cut..].filter(c => required.has(c)), rank_by)
}

// A cut of the candidates is enough just when the same cut of their categories reaches the limit.
proof fn enough_by_category<C: Key + Copy + Owned, S: Key + Copy + Owned>(
  tally: Tally<C, S>,
  ranked: [Candidate<C>],
  cut: Int,
  limit: Limit,
  required: [C],
) {
  spec order = ranked.map(candidate => candidate.category)

  require 0 <= cut <= ranked.size
  require every candidate in ranked { candidate.is_required == required.has(candidate.category) }
  require every candidate in ranked { candidate.total == tally.category_total(candidate.category) }

  claim choice.is_cut_enough(tally, ranked, cut, limit) == reaches_limit(
    tally,
    categories_kept(order, cut, required),
    category_gains(tally, order),
    limit,
  )

  filter_by_category(ranked[cut..], required)
  shown = choice.candidates_kept(ranked, cut)
  prove every candidate in shown { candidate.total == tally.category_total(candidate.category) }
  prove shown.map(candidate => candidate.category) == categories_kept(order, cut, required)
  prove every s: S {
    choice.size_in(tally, shown, s) == tally.size_of(categories_kept(order, cut, required), s)
  }
}

// The first cut that reaches the limit fits it.
proof fn first_cut_fits_limit<C: Key + Copy + Owned, S: Key + Copy + Owned>(
  tally: Tally<C, S>,
  order: [C],
  cut: Int,
  limit: Limit,
  required: [C],
) {
  require 0 <= cut <= order.size

  spec shown = categories_kept(order, cut, required)
  spec folded = categories_left_out(order, cut, required)
  spec all_gains = category_gains(tally, order)

  require category_gains(tally, shown + folded) == all_gains
  require cut == order.size or reaches_limit(tally, shown, all_gains, limit)
  require every at in 0..cut {
    not reaches_limit(tally, categories_kept(order, at, required), all_gains, limit)
  }

  claim fits_limit(tally, shown, folded, limit, required)

  prove every at in 0..cut {
    categories_kept(shown, at, required) == categories_kept(order, at, required)
  } by {
    cut_again(order, cut, at, required)
  }
}

// Cutting what was kept, higher up, is the same as cutting there to begin with.
proof fn cut_again<C: Key + Copy + Owned>(order: [C], cut: Int, higher: Int, required: [C]) {
  require 0 <= higher <= cut <= order.size
  claim categories_kept(categories_kept(order, cut, required), higher, required)
    == categories_kept(order, higher, required)

  below = order[cut..].filter(c => required.has(c))
  prove categories_kept(order, cut, required)[higher..] == order[higher..cut] + below
}

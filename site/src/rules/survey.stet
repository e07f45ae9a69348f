// The figures that come from the reading order and the author's settings alone.
//
// A payoff whose setup is set aside is found by `stranded_payoffs`, and mustn't be added here. It
// depends on what's set aside, and `aside_counts_for_nothing` proves that no part of a survey does.
import ./book { Book }
import ./pacing {
  Point, Stretch, arc, are_the_stretches, is_arc, same_arc, same_stretches, stretches, word_count,
}
import ./scene { Lead, Scene, SceneId, differ_only_in_links }
import ./setups { Flag, are_the_early_payoffs, early_payoffs }
import ./shares { Viewpoints, are_the_viewpoints, same_shares, viewpoints, words_with }
import ./stage { as_read, number_in, read_earlier, reading_order }

pub data Survey {
  order: List<Scene>,
  words: Int,
  first_arc: List<Point>,
  second_arc: List<Point>,
  apart: List<Stretch>,
  still: List<Stretch>,
  viewpoints: Viewpoints,
  early_payoffs: List<Flag>,
}

pub fn Survey.of(book: Book) -> Survey {
  claim identical(result.order, as_read(book.board.stages))
  claim result.words == as_read(book.board.stages).sum(scene => Int(scene.words))
  claim are_the_viewpoints(result.viewpoints, result.order)
  claim are_the_early_payoffs(result.early_payoffs, result.order)

  // The arcs and the stretches go by the author's own settings.
  claim is_arc(result.first_arc, result.order, :first, book.first.opening_trust)
  claim is_arc(result.second_arc, result.order, :second, book.second.opening_trust)
  claim are_the_stretches(result.apart, result.order, :apart, book.long_stretch)
  claim are_the_stretches(result.still, result.order, :still, book.long_stretch)

  order = reading_order(book.board.stages)
  Survey {
    words: word_count(order),
    first_arc: arc(order, :first, book.first.opening_trust),
    second_arc: arc(order, :second, book.second.opening_trust),
    apart: stretches(order, :apart, book.long_stretch),
    still: stretches(order, :still, book.long_stretch),
    viewpoints: viewpoints(order),
    early_payoffs: early_payoffs(order),
    order,
  }
}

// The rule as the author sees it: a payoff is flagged if its setup is lower in its column, or
// anywhere in a column to its right.
pub proof fn early_payoffs_are_flagged(
  book: Book,
  column: Size,
  row: Size,
  setup_column: Size,
  setup_row: Size,
) {
  spec stages = book.board.stages

  require column < stages.size and row < stages[column].scenes.size
  require setup_column < stages.size and setup_row < stages[setup_column].scenes.size
  require column < setup_column or (column == setup_column and row < setup_row)

  spec payoff = stages[column].scenes[row]
  spec setup = stages[setup_column].scenes[setup_row]
  claim if payoff.setups.has(setup.id) and Survey.of(book) returns survey {
    survey.early_payoffs.has(Flag { payoff: payoff.id, setup: setup.id })
  }

  read_earlier(stages, column, row, setup_column, setup_row)
}

// Two books that differ only in what's set aside have the same figures.
pub proof fn aside_counts_for_nothing(book: Book, other: Book) {
  require identical(other, Book { ..book, board: other.board })
  require identical(other.board.stages, book.board.stages)
  claim if Survey.of(book) returns ours and Survey.of(other) returns theirs {
    identical(ours, theirs)
  }
}

// Emptying Set aside leaves the same scenes in the same order, with the same figures.
pub proof fn emptying_changes_no_figure(book: Book, named: [SceneId], leads: [Lead]) {
  claim if emptied(book, named) returns after
      and Survey.of(book) returns was
      and Survey.of(after) returns now {
    differ_only_in_links(now.order, was.order)
      and now.words == was.words
      and now.first_arc == was.first_arc
      and now.second_arc == was.second_arc
      and now.apart == was.apart
      and now.still == was.still
      and now.viewpoints == was.viewpoints
      and words_with(now.order, leads) == words_with(was.order, leads)
  }

  if emptied(book, named) returns after
      and Survey.of(book) returns was
      and Survey.of(after) returns now {
    same_arc(now.first_arc, was.first_arc, now.order, was.order, :first, book.first.opening_trust)
    same_arc(
      now.second_arc, was.second_arc, now.order, was.order, :second, book.second.opening_trust,
    )
    same_stretches(now.apart, was.apart, now.order, was.order, :apart, book.long_stretch)
    same_stretches(now.still, was.still, now.order, was.order, :still, book.long_stretch)
    same_shares(now.viewpoints, was.viewpoints, now.order, was.order, leads)
  }
}

spec fn emptied(book: Book, named: [SceneId]) -> Book {
  var after = book
  after.board.empty_aside(named)
  after
}

pub fn Survey.arc_of(self, lead: Lead) -> [Point] {
  match lead {
    :first => @first_arc
    :second => @second_arc
  }
}

// How many words are read before the scene at this position.
pub fn Survey.words_before(self, at: Size) -> Int { @first_arc[at].words }

// What the chart and the shares read from a survey belongs to the lead and the scene that they
// name.
pub proof fn figures_are_the_leads_own(book: Book, lead: Lead, at: Size) {
  spec order = as_read(book.board.stages)
  spec person = if lead == :first { book.first } else { book.second }

  require at <= order.size

  claim if Survey.of(book) returns survey {
    is_arc(survey.arc_of(lead), order, lead, person.opening_trust)
      and survey.viewpoints.of(lead)
        == order.filter(it => it.viewpoint == lead).sum(it => Int(it.words))
      and survey.words_before(at) == order[..at].sum(it => Int(it.words))
  }
}

pub fn Survey.number_of(self, id: SceneId) -> Int? {
  claim match result {
    some(number) => 1 <= number <= @order.size and @order[number - 1].id == id
    none => every scene in @order { scene.id != id }
  }

  number_in(@order, id)
}

// The stretches of both kinds, in the order in which they begin.
pub fn Survey.stretches(self) -> List<Stretch> {
  claim is_permutation(result, @apart + @still)
  claim every at in 1..result.size { result[at - 1].from <= result[at].from }

  (@apart + @still).sorted_by(stretch => stretch.from)
}

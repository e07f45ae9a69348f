// Where a scene that has been lifted could be put down.
import ./board { Board, Place }
import ./book { Book }
import ./lemmas { all_but, row_added, with_scene }
import ./scene { Scene, SceneId }
import ./setups { Flag, are_the_early_payoffs }
import ./stage { Stage, as_read, position, reading_order }
import ./survey { Survey }

pub type Fit =
  | fits
  | too_early  // One of its setups would come after it.
  | too_late   // One of its payoffs would come before it.
  | torn       // Both would, since a payoff of its comes before a setup of its.

pub fn Fit.label(self) -> Text {
  match self {
    :fits => "Fits here"
    :too_early => "Before its setup"
    :too_late => "After its payoff"
    :torn => "Too early and too late"
  }
}

// How a scene would fit with `at` of the other scenes before it.
pub fn fit(scene: Scene, others: [Scene], at: Size) -> Fit {
  require at <= others.size
  claim (result is :too_early | :torn)
    == any late in at..others.size { scene.setups.has(others[late].id) }
  claim (result is :too_late | :torn) == any early in 0..at { others[early].setups.has(scene.id) }

  is_early = others[at..].any(other => scene.pays_off(other))
  is_late = others[..at].any(other => other.pays_off(scene))
  match (is_early, is_late) {
    (false, false) => :fits
    (true, false) => :too_early
    (false, true) => :too_late
    (true, true) => :torn
  }
}

// A scene that's in the air, and the stages as they are without it.
pub data Lifted { scene: Scene, stages: List<Stage>, others: List<Scene> }

pub fn lift(board: Board, id: SceneId) -> Lifted? {
  claim result?.scene == board.scene(id)
  claim if result is some(lifted) {
    lifted.stages.size == board.stages.size
      and (every at, stage in lifted.stages {
        stage.name == board.stages[at].name
          and identical(stage.scenes, all_but(board.stages[at].scenes, id))
      })
      and identical(lifted.others, as_read(lifted.stages))
  }

  scene = try board.scene(id)
  stages =
    board.stages.map(stage => Stage { ..stage, scenes: stage.scenes.filter(it => it.id != id) })
  Lifted { scene, others: reading_order(stages), stages }
}

// Rows are counted without the lifted scene, as they are for `Board.move`.
pub fn Lifted.fit_at(self, stage: Size, row: Size) -> Fit {
  fit(@scene, @others, position(@stages, stage, row))
}

// The book as it would be if this scene were put down here.
pub fn with_move(take book: Book, id: SceneId, to: Place) -> Book {
  book.board.move(id, to)
  book
}

// What a gap on the board says is what a move to that stage and row does. It's too early exactly
// when the scene would then be flagged as before its setup, and too late exactly when another
// scene would be flagged as before this one. So it fits exactly when neither flag would be raised.
pub proof fn gaps_foretell_the_flags(book: Book, id: SceneId, stage: Size, row: Size) {
  require stage < book.board.stages.size
  require row <= all_but(book.board.stages[stage].scenes, id).size
  claim if lift(book.board, id) returns some(lifted)
      and lifted.fit_at(stage, row) returns verdict
      and with_move(book, id, Place { stage, row }) returns moved
      and Survey.of(moved) returns survey {
    foretells(verdict, id, survey.early_payoffs)
  }

  if lift(book.board, id) returns some(lifted)
      and with_move(book, id, Place { stage, row }) returns moved
      and Survey.of(moved) returns survey {
    spec at = as_read(lifted.stages[..stage]).size + row

    // The move leaves every other stage as it was while the scene was in the air.
    prove every column in 0..lifted.stages.size {
      if column != stage { identical(moved.board.stages[column], lifted.stages[column]) }
    } by {
      prove identical(moved.board.column(column), all_but(book.board.column(column), id))
    }

    row_added(lifted.stages, moved.board.stages, [], stage, row, lifted.scene)

    // So the new reading order is the other scenes, with this one at the gap's position.
    prove identical(survey.order, with_scene(lifted.others, at, lifted.scene))
    prove every other in lifted.others { other.id != id }
    fit_foretells(lifted.scene, lifted.others, at, survey.order, survey.early_payoffs)
  }
}

spec fn foretells(verdict: Fit, id: SceneId, flags: [Flag]) -> Bool {
  (verdict is :too_early | :torn) == (any flag in flags { flag.payoff == id })
    and (verdict is :too_late | :torn) == (any flag in flags { flag.setup == id })
}

proof fn fit_foretells(scene: Scene, others: [Scene], at: Size, order: [Scene], flags: [Flag]) {
  require at <= others.size and identical(order, with_scene(others, at, scene))
  require every other in others { other.id != scene.id }
  require are_the_early_payoffs(flags, order)
  claim foretells(fit(scene, others, at), scene.id, flags)
}

// A setup or a payoff that's set aside puts no limit on where a scene is offered.
pub proof fn aside_limits_nothing(board: Board, other: Board, id: SceneId) {
  require identical(board.stages, other.stages) and board.scene(id) == other.scene(id)
  claim if lift(board, id) returns ours and lift(other, id) returns theirs { ours == theirs }
}

// The setup that's read last, which the scene has to follow.
pub fn Lifted.last_setup(self) -> Scene? {
  claim result == @others.filter(other => @scene.setups.has(other.id)).last()

  @others.last_where(other => @scene.pays_off(other))
}

// The payoff that's read first, which the scene has to precede.
pub fn Lifted.first_payoff(self) -> Scene? {
  claim result == @others.filter(other => other.setups.has(@scene.id)).first()

  @others.first_where(other => other.pays_off(@scene))
}

pub fn Lifted.fits_somewhere(self) -> Bool {
  claim result == any at in 0..=@others.size { fit(@scene, @others, at) == :fits }

  for at in 0..=@others.size {
    if fit(@scene, @others, at) == :fits { return true }
  }

  false
}

// Where a scene that has been lifted could be put down.
import ./board { Board, Place }
import ./lemmas { with_scene }
import ./scene { Scene, SceneId }
import ./setups { early_payoffs }
import ./stage { Stage, position, reading_order }

pub type Fit =
  | fits
  | too_early  // One of its setups would come after it.
  | too_late   // One of its payoffs would come before it.
  | torn       // Both would, since a payoff of its comes before a setup of its.

// How a scene would fit with `at` of the other scenes before it.
pub fn fit(scene: Scene, others: [Scene], at: Size) -> Fit {
  require at <= others.size
  claim (result is :too_early | :torn)
    == any late in at..others.size { scene.setups.has(others[late].id) }
  claim (result is :too_late | :torn) == any early in 0..at { others[early].setups.has(scene.id) }

  is_early = others[at..].any(other => scene.pays_off(other))
  is_late = others[..at].any(other => other.pays_off(scene))
  match (is_early, is_late) {
    (false, false) => :fits
    (true, false) => :too_early
    (false, true) => :too_late
    (true, true) => :torn
  }
}

// A place is offered exactly when putting the scene there would raise no flag about it.
pub proof fn offered_places_are_safe(scene: Scene, others: [Scene], at: Size, order: [Scene]) {
  require at <= others.size and identical(order, with_scene(others, at, scene))
  require every other in others { other.id != scene.id }
  claim if early_payoffs(order) returns flags {
    (fit(scene, others, at) == :fits)
      == every flag in flags { flag.payoff != scene.id and flag.setup != scene.id }
  }
}

// A scene that's in the air, and the stages as they are without it.
pub data Lifted { scene: Scene, stages: List<Stage>, others: List<Scene> }

pub fn lift(board: Board, id: SceneId) -> Lifted? {
  scene = try board.scene(id)
  stages =
    board.stages.map(stage => Stage { ..stage, scenes: stage.scenes.filter(it => it.id != id) })
  Lifted { scene, others: reading_order(stages), stages }
}

// Rows are counted without the lifted scene, as they are for `Board.move`.
pub fn Lifted.fit_at(self, stage: Size, row: Size) -> Fit {
  fit(@scene, @others, position(@stages, stage, row))
}

// The setup that's read last, which the scene has to follow.
pub fn Lifted.last_setup(self) -> Scene? { @others.last_where(other => @scene.pays_off(other)) }

// The payoff that's read first, which the scene has to precede.
pub fn Lifted.first_payoff(self) -> Scene? { @others.first_where(other => other.pays_off(@scene)) }

pub fn Lifted.fits_somewhere(self) -> Bool {
  for at in 0..=@others.size {
    if fit(@scene, @others, at) == :fits { return true }
  }

  false
}

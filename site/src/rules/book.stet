// All that's saved about a novel.
import json { Json }
import ./board { Board }
import ./names { one_line }
import ./scene { Lead, Scene, SceneId, Words }
import ./stage { Stage }

pub type OpeningTrust = Int where -10 <= it <= 10, "must be from -10 to 10"

pub data Person { name: Text = "", opening_trust: OpeningTrust = 0 }

pub data Book {
  title: Text = "",
  first: Person = Person {},
  second: Person = Person {},
  long_stretch: Words = 6000,  // A lull of this many words is worth pointing out.
  board: Board,
}

pub Book is Json

const usual_stages: List<Text> = ["Meeting", "Growing close", "Rupture", "Reunion"]

pub fn Book.blank() -> Book {
  stages = usual_stages.map(name => Stage { name })
  Book { board: Board.of(stages, []) else panic("a board with no scenes repeats none") }
}

pub fn Book.name(self) -> Text { one_line(@title, "Untitled romance") }

pub fn Book.person(self, lead: Lead) -> edit Person {
  match lead {
    :first => @first
    :second => @second
  }
}

pub fn Book.lead_name(self, lead: Lead) -> Text {
  one_line(@person(lead).name, if lead == :first { "Lead A" } else { "Lead B" })
}

// It's empty if the scene has gone.
pub fn Book.scene_name(self, id: SceneId) -> Text { @board.scene(id)?.name() else "" }

// Who appears in a scene: the leads who are present, and then the others, as they were typed.
pub fn Book.cast_of(self, scene: Scene) -> List<Text> {
  Lead.all.filter(lead => scene.has(lead)).map(lead => @lead_name(lead)) + scene.others
}

// What's saved, or downloaded as a backup, reads back as the same book.
pub proof fn reads_back(book: Book) {
  claim if json.encode(book) returns text and json.try_decode<Book>(text) returns read_back {
    read_back == book
  }
}

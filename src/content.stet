// What a sheet holds, before anything has a place on paper.
import ./grid { Frame, Square }

// What's shown in one square of the grid.
pub data Tile { square: Square, number: Int? = none, letter: Char? = none, is_tinted: Bool = false }

// A clue ends with its answer's lengths, such as "(4, 5)".
pub data Item { label: Text = "", text: Text, lengths: Text? = none }

pub data Section { heading: Text, items: List<Item> }

// Large print keeps an answer on one line if it can, since its halves would look like two answers.
pub type ItemKind = clue | answer

pub data Content {
  title: Text,
  subtitle: Text,
  frame: Frame,
  tiles: List<Tile>,
  sections: List<Section>,
  item_kind: ItemKind,
  least_column_width: F64,
}

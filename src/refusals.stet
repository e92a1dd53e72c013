// Why a device refuses a request or a query, and how it says so.
import ./grid { Cell, max_stitches }

pub type Refusal =
  | no_motif(Text)
  | no_placement(Text)
  | ambiguous(choices: List<Text>)
  | name_taken(Text)
  | outside(Cell, name: Text)
  | covered(Cell, placement: Text)
  | no_repeat_at(Cell, placement: Text)
  | which_repeat(Text)
  | off_the_edge
  | too_large
  | inside_itself(Text)
  | suspended(Text)
  | no_override(Cell)

pub fn Refusal.message(self) -> Text {
  match self {
    :no_motif(name) => "there's no motif called {name} on this device"
    :no_placement(name) => "there's no placement called {name} on this device"
    :ambiguous(choices) => "that name is shared, so write {choices.join(" or ")}"
    :name_taken(name) => "the name {name} is taken"
    :outside(cell, name) => "{cell} is outside {name}"
    :covered(cell, placement) => "{cell} is covered by {placement}, so override it there"
    :no_repeat_at(cell, placement) => "{placement} has no repeat at {cell}"
    :which_repeat(name) => "{name} is repeated, so name one repeat, such as {name}[1,1]"
    :off_the_edge => "none of the placement would be on the chart"
    :too_large => "a placement can span at most {max_stitches} stitches, gaps included"
    :inside_itself(name) => "that would put {name} inside itself"
    :suspended(name) => "{name} is suspended, and shows no stitches"
    :no_override(cell) => "that placement has no override at {cell}"
  }
}

// A lane is one layer on one side of the road. Each has its own cards.
import json { Json }

pub table Side | label: Str {
  left         | "Left"
  right        | "Right"
}

// From the bottom up.
pub table Layer | label: Str {
  subgrade      | "Subgrade"
  base          | "Base"
  paving        | "Paving"
}

// They're in the order of the map, which has the paving on either side of the centerline.
pub table Lane   | side: Side | layer: Layer | label: Str {
  left_subgrade  | :left      | :subgrade    | "Left subgrade"
  left_base      | :left      | :base        | "Left base"
  left_paving    | :left      | :paving      | "Left paving"
  right_paving   | :right     | :paving      | "Right paving"
  right_base     | :right     | :base        | "Right base"
  right_subgrade | :right     | :subgrade    | "Right subgrade"
}

pub Lane is Json

pub fn Lane.at(side: Side, layer: Layer) -> Lane {
  Lane.all.first_where(lane => lane.side == side and lane.layer == layer)
    else panic("each side has every layer")
}

// Whether the board's filters show this lane. One that's none lets everything through.
pub fn Lane.matches(self, side: Side?, layer: Layer?) -> Bool {
  (side is none or side == @side) and (layer is none or layer == @layer)
}

pub fn Lane.beneath(self) -> Lane? {
  claim (result is none) == (@layer == :subgrade)
  claim if result is some(below) {
    below.side == @side and (@layer, below.layer) is (:base, :subgrade) | (:paving, :base)
  }

  Lane.all.first_where(other => other.side == @side and Int(other.layer) == Int(@layer) - 1)
}

expect Lane.right_paving.beneath() == Lane.right_base
expect Lane.left_base.beneath() == Lane.left_subgrade
expect Lane.left_subgrade.beneath() is none

expect Lane.all.all(lane => lane.label == "{lane.side.label} {lane.layer.name}")
